// The score has a card for each scribble, which shows what its taps were tidied into.
import icons { Icon }
import ./bar { bar_ticks, beat_ticks }
import ./eraser
import ./player
import ./pulse { pulse_parts }
import ./rhythm { Note }
import ./scribble { Scribble }
import ./studio

// The stave is drawn at this many units to a tick.
const tick_width = 7.0

pub view Score() {
  <ul class="score" aria-label="Score" tabindex="-1">
    for scribble in studio.plank.scribbles { <Card scribble={scribble}/> }
  </ul>
}

view Card(scribble: Scribble) {
  live ticks = max(player.playhead else 0.0, 0.0)
  live bar = (@ticks / F64(bar_ticks)).floor().to_int_clamped(0, 1_000_000_000) % scribble.bars()

  <li data-ink={scribble.ink.name} style.--ink={scribble.ink.color}>
    <header>
      <h2>"In {scribble.rhythm.meter.name}"</h2>
      <div class="facts">
        <span class="count">{tap_count(scribble)}</span>
        if scribble.bars() > 1 {
          <span class="bar">"bar {@bar + 1} of {scribble.bars()}"</span>
        }
      </div>
      <button
        class="ghost icon small"
        aria-label="Erase the {scribble.ink.name} scribble"
        on.click={studio.erase(scribble.ink)}
        on.pointerenter={eraser.aim_at(scribble.ink)}
        on.pointerleave={eraser.aim_at(none)}
        on.focus={eraser.aim_at(scribble.ink)}
        on.blur={eraser.aim_at(none)}
      >
        <Icon name={icons.x}/>
      </button>
    </header>
    <svg viewBox="-14 0 356 40" role="img" aria-label={spoken(scribble, @bar)}>
      <Stave scribble={scribble} bar={@bar}/>
      if player.is_playing {
        x = (@ticks - (@ticks / F64(bar_ticks)).floor() * F64(bar_ticks)) * tick_width
        <path class="playhead" d="M{x.to_fixed(1)} 0v40"/>
      }
    </svg>
    <p>{verdict(scribble)}</p>
  </li>
}

// One bar of the phrase. Each note hangs by a thread from the moment when its tap was drawn.
view Stave(scribble: Scribble, bar: Int) {
  start = bar * bar_ticks

  for tick in 0..=bar_ticks by scribble.step_ticks() {
    <path class="step" class.beat={tick % beat_ticks == 0} d="M{F64(tick) * tick_width} 12v27"/>
  }
  for note in notes_in(scribble, bar) key note.tap {
    x = F64(scribble.tick_of(note) - start) * tick_width
    drawn_x = (drawn_tick(scribble, note) - F64(start)) * tick_width
    is_heel = scribble.mark.taps[note.tap].footfall == :heel
    <path class="nudge" d="M{drawn_x.to_fixed(1)} 1v4L{x} 14v6"/>
    <circle
      class.heel={is_heel}
      class.toe={not is_heel}
      cx={x}
      cy={if is_heel { 28 } else { 22 }}
      r={if is_heel { 7 } else { 4 }}
    />
  }
}

fn notes_in(scribble: Scribble, bar: Int) -> List<Note> {
  scribble.rhythm.notes.filter(note => scribble.tick_of(note) / bar_ticks == bar)
}

// Where a note's tap was before it was nudged.
fn drawn_tick(scribble: Scribble, note: Note) -> F64 {
  F64(scribble.rhythm.positions[note.tap] * scribble.pace.pulse_ticks) / F64(pulse_parts)
}

fn tap_count(scribble: Scribble) -> Text {
  (kept, drawn) = (scribble.rhythm.notes.size, scribble.mark.taps.size)
  if kept == drawn { kept.with_noun("tap", "taps") } else { "{kept} of {drawn} taps kept" }
}

// Why this meter was chosen.
fn verdict(scribble: Scribble) -> Text {
  other = scribble.rhythm.meter.other()
  nudge = scribble.rhythm.average_nudge(scribble.rhythm.meter)
  other_nudge = scribble.rhythm.average_nudge(other)
  rival = if nudge == other_nudge { "as in" } else { "against {other_nudge.to_fixed(1)}% in" }
  "Nudged {nudge.to_fixed(1)}% of a pulse, {rival} {other.name}."
}

// The stave in words, for a screen reader.
fn spoken(scribble: Scribble, bar: Int) -> Text {
  falls = notes_in(scribble, bar).map(note => Text(scribble.mark.taps[note.tap].footfall.name))
  "The {scribble.ink.name} scribble: {if falls.is_empty() { "a rest" } else { falls.join(", ") }}"
}
