// The score has a card for each scribble, which shows what its taps were tidied into.
import icons { Icon }
import ./bar { bar_ticks, beat_ticks }
import ./dragging
import ./eraser
import ./player
import ./pulse { pulse_parts }
import ./rhythm { Note }
import ./scribble { Part, Scribble }
import ./studio

// The stave is drawn at this many units to a tick.
const tick_width = 7.0

// That's a bar and its margins.
const stave_width = 356.0

pub view Score() {
  <ul class="score" aria-label="Score" tabindex="-1">
    for scribble in dragging.plank.scribbles { <Card scribble={scribble}/> }
  </ul>
}

view Card(scribble: Scribble) {
  live ticks = max(player.playhead else 0.0, 0.0)
  live bar = if player.is_playing {
    (@ticks / F64(bar_ticks)).floor().to_int_clamped(0, 1_000_000_000) % scribble.bars()
  } else {
    scribble.entry / bar_ticks
  }

  <li data-ink={scribble.ink.name} style.--ink={scribble.ink.color}>
    <header>
      <h2>"In {scribble.rhythm.meter.name}"</h2>
      <div class="facts">
        <span class="count">{tap_count(scribble)}</span>
        if scribble.bars() > 1 {
          <span class="bar">"bar {@bar + 1} of {scribble.bars()}"</span>
        }
      </div>
      <button
        class="ghost icon small"
        aria-label="Erase the {scribble.ink.name} scribble"
        on.click={studio.perform(:erase(scribble.ink))}
        on.pointerenter={eraser.aim_at(scribble.ink)}
        on.pointerleave={eraser.aim_at(none)}
        on.focus={eraser.aim_at(scribble.ink)}
        on.blur={eraser.aim_at(none)}
      >
        <Icon name={icons.x}/>
      </button>
    </header>
    <svg
      viewBox="-14 0 {stave_width} 50"
      role="img"
      aria-label={spoken(scribble, @bar)}
      on.pointerdown={dragging.press(event, scribble, event.width / stave_width * tick_width)}
      on.pointermove={dragging.move(event)}
      on.pointerup={dragging.release(event)}
      on.pointercancel={dragging.interrupt(event)}
    >
      <Stave scribble={scribble} bar={@bar}/>
      if player.is_playing {
        x = (@ticks - (@ticks / F64(bar_ticks)).floor() * F64(bar_ticks)) * tick_width
        <path class="playhead" d="M{x.to_fixed(1)} 0v40"/>
      }
    </svg>
    <p class="entry" aria-live="polite">{entry_in_words(scribble)}</p>
    <div class="moves" role="group" aria-label="Move the {scribble.ink.name} scribble">
      <button on.click={studio.perform(:move(scribble.ink, :by_places(-1)))}>"Earlier"</button>
      <button on.click={studio.perform(:move(scribble.ink, :by_places(1)))}>"Later"</button>
      <button on.click={studio.perform(:move(scribble.ink, :to_beat_one))}>"To beat one"</button>
    </div>
    <div class="segmented" role="group" aria-label="When the {scribble.ink.name} scribble plays">
      for part in Part.all {
        <button
          aria-pressed={scribble.part == part}
          on.click={studio.perform(:choose(scribble.ink, part))}
        >
          {part.label}
        </button>
      }
    </div>
    if player.is_resting(scribble) { <span class="resting">"Resting"</span> }
    <details><summary>{verdict(scribble)}</summary><p>{figures(scribble)}</p></details>
  </li>
}

// One bar of the phrase. Each note hangs by a thread from the moment when its tap was drawn.
view Stave(scribble: Scribble, bar: Int) {
  for tick in 0..=bar_ticks by scribble.subdivision_ticks() {
    <path class="step" class.beat={tick % beat_ticks == 0} d="M{F64(tick) * tick_width} 12v27"/>
  }
  for note in notes_in(scribble, bar) key note.tap {
    x = F64(scribble.sounding_tick(note) % bar_ticks) * tick_width
    drawn_x = x + (drawn_tick(scribble, note) - F64(scribble.tick_of(note))) * tick_width
    is_heel = scribble.mark.taps[note.tap].footfall == :heel
    <path class="nudge" d="M{drawn_x.to_fixed(1)} 1v4L{x} 14v6"/>
    <circle
      class.heel={is_heel}
      class.toe={not is_heel}
      cx={x}
      cy={if is_heel { 28 } else { 22 }}
      r={if is_heel { 7 } else { 4 }}
    />
    if note.tap == 0 { <path class="first" d="M{x} 38l6 10h-12z"/> }
  }
}

fn notes_in(scribble: Scribble, bar: Int) -> List<Note> {
  scribble.rhythm.notes
    .filter(note => scribble.sounding_tick(note) / bar_ticks == bar)
    .sorted_by(note => scribble.sounding_tick(note))
}

// How long after the entry a note's tap came, before it was nudged.
fn drawn_tick(scribble: Scribble, note: Note) -> F64 {
  F64(scribble.rhythm.positions[note.tap] * scribble.pace.pulse_ticks) / F64(pulse_parts)
}

fn tap_count(scribble: Scribble) -> Text {
  (kept, drawn) = (scribble.rhythm.notes.size, scribble.mark.taps.size)
  if kept == drawn { kept.with_noun("tap", "taps") } else { "{kept} of {drawn} taps kept" }
}

fn entry_in_words(scribble: Scribble) -> Text {
  beat = scribble.entry % bar_ticks / beat_ticks + 1
  fractions: List<Text> = if scribble.rhythm.meter == :twos { ["", "½"] } else { ["", "⅓", "⅔"] }
  fraction = fractions[scribble.entry % beat_ticks / scribble.place_ticks()]
  of_bar = if scribble.bars() > 1 { " of bar {scribble.entry / bar_ticks + 1}" } else { "" }
  "Comes in on beat {beat}{fraction}{of_bar}"
}

// Why this meter was chosen.
fn verdict(scribble: Scribble) -> Str {
  if scribble.rhythm.meter == :threes { return "Threes fit better than twos" }
  is_tie = scribble.rhythm.average_nudge(:twos) == scribble.rhythm.average_nudge(:threes)
  if is_tie { "Twos and threes fit alike" } else { "Twos fit better than threes" }
}

fn figures(scribble: Scribble) -> Text {
  other = scribble.rhythm.meter.other()
  nudge = scribble.rhythm.average_nudge(scribble.rhythm.meter)
  other_nudge = scribble.rhythm.average_nudge(other)
  rival = if nudge == other_nudge { "as in" } else { "against {other_nudge.to_fixed(1)}% in" }
  "Nudged {nudge.to_fixed(1)}% of a pulse, {rival} {other.name}."
}

// The stave in words, for a screen reader.
fn spoken(scribble: Scribble, bar: Int) -> Text {
  falls = notes_in(scribble, bar).map(note => Text(scribble.mark.taps[note.tap].footfall.name))
  "The {scribble.ink.name} scribble: {if falls.is_empty() { "a rest" } else { falls.join(", ") }}"
}
