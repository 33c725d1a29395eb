// A scribble is a mark whose taps have been set in the bar. It repeats after as many whole bars as
// its taps need, and that stretch is its phrase. Its first tap falls on its entry, and taps that
// pass the phrase's end come round to the start. Each time round runs from one entry to the next.
import ./bar { Pace, bar_ticks }
import ./geometry { Spot }
import ./hearing { find_pulse }
import ./mark { Footfall, Mark }
import ./rhythm { Note, Rhythm, nearest_step }
import ./triangle { is_triangle }

// Each scribble on the plank has an ink of its own, which is also its name.
pub table Ink | color: Literal {
  red         | "#c2301c"
  blue        | "#1d56a8"
  green       | "#22703a"
  purple      | "#76349b"
  black       | "#2a211c"
  teal        | "#00767f"
  pink        | "#c4246f"
  brown       | "#7d4512"
}

// One footfall of the dance. `place` is where the ink turned.
pub data Hit { ink: Ink, tap: Size, footfall: Footfall, place: Spot }

// Whether a hit is this very tap, with the footfall of its own stroke and the place of its own
// turn.
pub spec fn is_hit_of(hit: Hit, mark: Mark, tap: Int, ink: Ink) -> Bool {
  0 <= tap < mark.taps.size
    and hit.tap == tap
    and hit.ink == ink
    and hit.footfall == mark.taps[tap].footfall
    and hit.place == mark.points[mark.taps[tap].corner].spot()
}

pub fn hit_of(mark: Mark, tap: Size, ink: Ink) -> Hit {
  claim is_hit_of(result, mark, tap, ink)

  Hit {
    ink,
    tap,
    footfall: mark.taps[tap].footfall,
    place: mark.points[mark.taps[tap].corner].spot(),
  }
}

// A shift by a number of places is to a later one if that's positive.
pub type Shift = by_places(Int) | to_beat_one

// Which times round a scribble plays.
pub table Part | label: Str {
  always       | "Always"
  call         | "Call"
  answer       | "Answer"
}

pub type Scribble {
  pub readonly key ink: Ink,
  pub readonly mark: Mark,
  pub readonly rhythm: Rhythm,
  pub readonly pace: Pace,
  // In ticks from the start of the phrase.
  pub readonly entry: Size = 0,
  pub readonly part: Part = :always,
}
  claim @rhythm.positions.size == @mark.taps.size and @rhythm.notes.size > 0
  // The rhythm is that of this mark, and of all of it.
  claim @rhythm.positions == find_pulse(@mark).positions
  claim @rhythm.positions == @rhythm.positions.sorted()
  // It enters on a half beat in twos or a third of a beat in threes, within its phrase.
  claim @entry % bar.place_ticks(@rhythm.meter) == 0 and @entry < @phrase_ticks()

pub fn Scribble.new(ink: Ink, take mark: Mark, pace: Pace) -> Scribble {
  require mark.taps.size > 0
  claim result.ink == ink and result.mark == mark and result.pace == pace and result.entry == 0
  claim result.part == :always

  rhythm = rhythm.tidy(find_pulse(mark).positions)
  Scribble { ink, mark, rhythm, pace }
}

// A tap is kept exactly when it's the first to be drawn of those that are nearest to its step.
pub proof fn first_tap_on_each_step_is_kept(scribble: Scribble, tap: Size) {
  require tap < scribble.mark.taps.size

  spec positions = scribble.rhythm.positions
  spec meter = scribble.rhythm.meter
  claim scribble.rhythm.notes.any(note => note.tap == tap) == every earlier in 0..tap {
    nearest_step(positions[earlier], meter) != nearest_step(positions[tap], meter)
  }

  rhythm.first_on_each_step_is_kept(scribble.rhythm, tap)
}

// Tidying only thins out taps that are crowded. One that comes a whole period after the tap before
// it is always kept, however late in the mark that is.
pub proof fn uncrowded_tap_is_kept(scribble: Scribble, tap: Size) {
  require tap < scribble.mark.taps.size
  require tap == 0
    or scribble.mark.taps[tap].ms - scribble.mark.taps[tap - 1].ms
      >= find_pulse(scribble.mark).period_ms
  claim scribble.rhythm.notes.any(note => note.tap == tap)

  spec times = scribble.mark.taps.map(it => it.ms)
  if tap > 0 {
    prove find_pulse(scribble.mark).keeps_pair_apart(times, tap - 1, tap)
  }

  first_tap_on_each_step_is_kept(scribble, tap)
}

// Unless one is a triangle, figures whose taps come at the same times get the same meter and steps.
pub proof fn only_a_triangle_is_danced_by_its_shape(
  figure: Mark,
  other: Mark,
  ink: Ink,
  pace: Pace,
) {
  require figure.taps.size > 0 and not is_triangle(figure) and not is_triangle(other)
  require figure.taps.map(tap => tap.ms) == other.taps.map(tap => tap.ms)
  claim if Scribble(ink, figure, pace) returns one and Scribble(ink, other, pace) returns another {
    one.rhythm == another.rhythm
  }

  hearing.only_a_triangle_is_heard_by_its_shape(figure, other)
}

pub fn Scribble.step_ticks(self) -> Int {
  claim result * @rhythm.meter.steps == @pace.pulse_ticks

  bar.step_ticks(@rhythm.meter, @pace)
}

pub fn Scribble.place_ticks(self) -> Int { bar.place_ticks(@rhythm.meter) }

pub fn Scribble.subdivision_ticks(self) -> Int { bar.subdivision_ticks(@rhythm.meter, @pace) }

// How long after the entry a note comes.
pub fn Scribble.tick_of(self, note: Note) -> Int {
  claim result * @rhythm.meter.steps == note.step * @pace.pulse_ticks

  note.step * @step_ticks()
}

pub fn Scribble.bars(self) -> Int {
  @tick_of(@rhythm.notes[@rhythm.notes.size - 1]) / bar_ticks + 1
}

pub fn Scribble.phrase_ticks(self) -> Int {
  // It's the fewest whole bars that hold every note.
  claim result % bar_ticks == 0 and every note in @rhythm.notes { @tick_of(note) < result }
  claim any note in @rhythm.notes { @tick_of(note) >= result - bar_ticks }

  @bars() * bar_ticks
}

// Where in the phrase a note sounds.
pub fn Scribble.sounding_tick(self, note: Note) -> Int {
  (@entry + @tick_of(note)) % @phrase_ticks()
}

// It's the same scribble in everything but its entry.
pub spec fn Scribble.is_moved_from(self, before: Scribble) -> Bool {
  @ink == before.ink
    and @mark == before.mark
    and @rhythm == before.rhythm
    and @pace == before.pace
    and @part == before.part
}

pub spec fn Scribble.entry_after(self, shift: Shift) -> Int {
  place = if @rhythm.meter == :twos { 6 } else { 4 }
  match shift {
    :by_places(count) => (@entry + count * place).floor_mod(@phrase_ticks())
    :to_beat_one => 0
  }
}

// Whether it enters a whole number of phrases from the place that's nearest to a tick of the dance.
// Of two that are as near, that's the later.
pub spec fn Scribble.enters_near(self, tick: Int) -> Bool {
  reach = if @rhythm.meter == :twos { 3 } else { 2 }
  (tick + reach - @entry).floor_mod(@phrase_ticks()) < 2 * reach
}

pub fn Scribble.enter_near(edit self, tick: Int) {
  claim @is_moved_from(old self) and @enters_near(tick)

  place = (tick + @place_ticks() / 2).floor_div(@place_ticks())
  @entry = (place * @place_ticks()).floor_mod(@phrase_ticks())
}

pub fn Scribble.move(edit self, shift: Shift) {
  claim @is_moved_from(old self) and @entry == (old self).entry_after(shift)

  @enter_near(match shift {
    :by_places(count) => @entry + count * @place_ticks()
    :to_beat_one => 0
  })
}

// It's the same scribble in everything but its part.
pub spec fn Scribble.is_recast_from(self, before: Scribble) -> Bool {
  @ink == before.ink
    and @mark == before.mark
    and @rhythm == before.rhythm
    and @pace == before.pace
    and @entry == before.entry
}

pub fn Scribble.choose(edit self, part: Part) {
  claim @is_recast_from(old self) and @part == part

  @part = part
}

// The first time round is 0. A scribble that's moved after it has come in may be on -1.
pub fn Scribble.rests_in(self, round: Int) -> Bool {
  match @part {
    :always => false
    :call => round.floor_mod(2) == 1
    :answer => round.floor_mod(2) == 0
  }
}

pub fn Scribble.rests_at(self, tick: Int) -> Bool {
  claim if @part == :always { not result }

  @rests_in((tick - @entry).floor_div(@phrase_ticks()))
}

// What this scribble sounds on a tick of the dance, if anything, once it has come in.
pub fn Scribble.hit_at(self, tick: Size) -> Hit? {
  claim if result is some(hit) { is_hit_of(hit, @mark, hit.tap, @ink) }

  // Every kept tap sounds, each time round that it doesn't rest.
  claim if @rests_at(tick) { result is none }
  claim every note in @rhythm.notes {
    if @sounding_tick(note) == tick % @phrase_ticks() and not @rests_at(tick) {
      result?.tap == note.tap
    }
  }

  // It sounds nothing but its kept taps.
  claim if result is some(hit) {
    any note in @rhythm.notes {
      note.tap == hit.tap and @sounding_tick(note) == tick % @phrase_ticks()
    }
  }

  // It only ever sounds on a whole subdivision of the bar.
  claim if result is not none { tick % bar_ticks % @subdivision_ticks() == 0 }

  if @rests_at(tick) { return none }
  in_phrase = tick % @phrase_ticks()
  note = try @rhythm.notes.first_where(it => @sounding_tick(it) == in_phrase)
  hit_of(@mark, note.tap, @ink)
}

// Each time round that it plays, every kept tap is sounded at its own distance from the entry, and
// after those that were drawn before.
pub proof fn kept_taps_sound_in_order(scribble: Scribble, index: Size, round: Size, tick: Size) {
  require index < scribble.rhythm.notes.size and not scribble.rests_in(round)
  require tick
    == round * scribble.phrase_ticks()
      + scribble.entry
      + scribble.tick_of(scribble.rhythm.notes[index])

  spec note = scribble.rhythm.notes[index]
  claim scribble.tick_of(note) < scribble.phrase_ticks()
  claim scribble.hit_at(tick)?.tap == note.tap
  claim every earlier in scribble.rhythm.notes[..index] {
    earlier.tap < note.tap and scribble.tick_of(earlier) < scribble.tick_of(note)
  }
}

// In each time round, counted from 1, a scribble sounds just as it would on Always or not at all.
// A call plays the odd ones, and an answer the even ones.
pub proof fn calls_and_answers_play_every_other_time_round(
  scribble: Scribble,
  on_always: Scribble,
  time: Size,
  tick: Size,
) {
  require scribble.is_recast_from(on_always) and on_always.part == :always

  spec phrase = on_always.phrase_ticks()

  require (time - 1) * phrase <= tick - scribble.entry < time * phrase

  spec is_its_turn = scribble.part != (if time % 2 == 1 { Part.answer } else { Part.call })
  claim scribble.hit_at(tick) == if is_its_turn { on_always.hit_at(tick) } else { none }

  prove scribble.phrase_ticks() == phrase
  prove (tick - scribble.entry).floor_div(phrase) == time - 1
  prove scribble.rests_at(tick) == not is_its_turn
}

// No choice makes up a tap, and none is lost or doubled between a call and its answer.
pub proof fn a_call_and_an_answer_share_out_the_taps(
  on_always: Scribble,
  call: Scribble,
  answer: Scribble,
  tick: Size,
) {
  require on_always.part == :always and call.part == :call and answer.part == :answer
  require call.is_recast_from(on_always) and answer.is_recast_from(on_always)
  claim call.hit_at(tick) is none or answer.hit_at(tick) is none
  claim on_always.hit_at(tick)
    == if call.hit_at(tick) is none { answer.hit_at(tick) } else { call.hit_at(tick) }
}

// Wherever it's moved to, a scribble sounds just the same at each distance from its entry.
pub proof fn a_move_shifts_all_taps_alike(
  before: Scribble,
  after: Scribble,
  distance: Size,
  then: Size,
  now: Size,
) {
  require after.is_moved_from(before)
  require then == before.entry + distance and now == after.entry + distance
  claim after.phrase_ticks() == before.phrase_ticks()
  claim after.hit_at(now) == before.hit_at(then)

  hit_follows_from_distance(before, distance, then)
  hit_follows_from_distance(after, distance, now)
}

proof fn hit_follows_from_distance(scribble: Scribble, distance: Size, tick: Size) {
  require tick == scribble.entry + distance

  spec phrase = scribble.phrase_ticks()
  claim every note in scribble.rhythm.notes {
    (scribble.sounding_tick(note) == tick % phrase) == (scribble.tick_of(note) == distance % phrase)
  }
}
