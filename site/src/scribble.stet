// A scribble is a mark whose taps have been set in the bar. It repeats after as many whole bars as
// its taps need, and that stretch is its phrase.
import ./bar { Pace, bar_ticks }
import ./mark { Footfall, Mark, Point }
import ./pulse
import ./rhythm { Note, Rhythm, nearest_step }

// Each scribble on the plank has an ink of its own, which is also its name.
pub table Ink | color: Literal {
  red         | "#c2301c"
  blue        | "#1d56a8"
  green       | "#22703a"
  purple      | "#76349b"
  black       | "#2a211c"
  teal        | "#00767f"
  pink        | "#c4246f"
  brown       | "#7d4512"
}

// One footfall of the dance. `place` is where on the plank the pen turned.
pub data Hit { ink: Ink, tap: Size, footfall: Footfall, place: Point }

pub fn hit_of(mark: Mark, tap: Size, ink: Ink) -> Hit {
  Hit { ink, tap, footfall: mark.taps[tap].footfall, place: mark.points[mark.taps[tap].corner] }
}

pub type Scribble {
  pub readonly key ink: Ink,
  pub readonly mark: Mark,
  pub readonly rhythm: Rhythm,
  pub readonly pace: Pace,
}
  claim @rhythm.positions.size == @mark.taps.size and @rhythm.notes.size > 0
  // The rhythm is that of this mark, and of all of it.
  claim @rhythm.positions == pulse.find(@mark).positions

pub fn Scribble.new(ink: Ink, take mark: Mark, pace: Pace) -> Scribble {
  require mark.taps.size > 0
  claim result.ink == ink and result.mark == mark and result.pace == pace

  rhythm = rhythm.tidy(pulse.find(mark).positions)
  Scribble { ink, mark, rhythm, pace }
}

// A tap is kept exactly when it's the first to be drawn of those that are nearest to its step.
pub proof fn first_tap_on_each_step_is_kept(scribble: Scribble, tap: Size) {
  require tap < scribble.mark.taps.size

  spec positions = pulse.find(scribble.mark).positions
  spec meter = scribble.rhythm.meter
  claim scribble.rhythm.notes.any(note => note.tap == tap) == every earlier in 0..tap {
    nearest_step(positions[earlier], meter) != nearest_step(positions[tap], meter)
  }
}

// Tidying only thins out taps that are crowded. One that comes a whole period after the tap before
// it is always kept, however late in the mark that is.
pub proof fn uncrowded_tap_is_kept(scribble: Scribble, tap: Size) {
  require tap < scribble.mark.taps.size
  require tap == 0
    or scribble.mark.taps[tap].ms - scribble.mark.taps[tap - 1].ms
      >= pulse.find(scribble.mark).period_ms
  claim scribble.rhythm.notes.any(note => note.tap == tap)

  first_tap_on_each_step_is_kept(scribble, tap)
}

pub fn Scribble.step_ticks(self) -> Int { bar.step_ticks(@rhythm.meter, @pace) }

// When a note comes, from the start of the phrase.
pub fn Scribble.tick_of(self, note: Note) -> Int { note.step * @step_ticks() }

pub fn Scribble.bars(self) -> Int {
  @tick_of(@rhythm.notes[@rhythm.notes.size - 1]) / bar_ticks + 1
}

pub fn Scribble.phrase_ticks(self) -> Int { @bars() * bar_ticks }

// What this scribble sounds on a tick of the dance, if anything.
pub fn Scribble.hit_at(self, tick: Size) -> Hit? {
  claim if result is some(hit) { hit.ink == @ink }

  // It sounds nothing but its kept taps.
  claim if result is some(hit) {
    any note in @rhythm.notes {
      note.tap == hit.tap and @tick_of(note) == tick % @phrase_ticks()
    }
  }

  // It only ever sounds on a whole subdivision of the bar.
  claim if result is not none { tick % bar_ticks % @step_ticks() == 0 }

  in_phrase = tick % @phrase_ticks()
  note = try @rhythm.notes.first_where(it => @tick_of(it) == in_phrase)
  hit_of(@mark, note.tap, @ink)
}

// Every kept tap is sounded on its own tick of the phrase, and after those that were drawn before.
pub proof fn kept_taps_sound_in_order(scribble: Scribble, index: Size) {
  require index < scribble.rhythm.notes.size

  spec note = scribble.rhythm.notes[index]
  claim scribble.tick_of(note) < scribble.phrase_ticks()
  claim scribble.hit_at(scribble.tick_of(note))?.tap == note.tap
  claim every earlier in scribble.rhythm.notes[..index] {
    earlier.tap < note.tap and scribble.tick_of(earlier) < scribble.tick_of(note)
  }
}
