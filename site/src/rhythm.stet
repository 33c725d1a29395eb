// Decides whether taps fall in twos or threes, and nudges each to the nearest step of that meter.
import ./pulse { Position, pulse_parts }

pub table Meter | steps: Int {
  twos          | 2
  threes        | 3
}

// How many of a pulse's parts lie between one step and the next.
pub fn Meter.spacing(self) -> Int { pulse_parts / @steps }

pub fn Meter.other(self) -> Meter {
  if self == :twos { :threes } else { :twos }
}

// How far a tap has to move to land on a step.
spec fn distance(position: Int, meter: Meter, step: Int) -> Int {
  (position - step * pulse_parts / meter.steps).abs()
}

pub fn nearest_step(position: Position, meter: Meter) -> Size {
  claim every step: Int {
    distance(position, meter, result) <= distance(position, meter, step)
  }

  (position + meter.spacing() / 2) / meter.spacing()
}

// How far this meter moves the taps in all, in parts of a pulse.
pub fn total_nudge(positions: [Position], meter: Meter) -> Int {
  claim never panics
  claim terminates
  claim result == positions.sum(it => distance(it, meter, nearest_step(it, meter)))

  positions.sum(it => (it - nearest_step(it, meter) * meter.spacing()).abs())
}

// A tie goes to twos, which is the plainer reading.
pub fn choose_meter(positions: [Position]) -> Meter {
  claim never panics
  claim terminates
  claim every meter: Meter {
    total_nudge(positions, result) <= total_nudge(positions, meter)
  }

  claim if every position in positions { position % (pulse_parts / 2) == 0 } { result == :twos }

  if total_nudge(positions, :threes) < total_nudge(positions, :twos) { :threes } else { :twos }
}

// A tap that was kept. `tap` is its index among all those that were drawn.
pub data Note { tap: Size, step: Size }

pub type Rhythm {
  pub readonly positions: List<Position>,
  pub readonly meter: Meter,
  pub readonly notes: List<Note>,
}
  // The meter is the one that moves the taps least.
  claim every meter: Meter {
    total_nudge(@positions, @meter) <= total_nudge(@positions, meter)
  }
  // A tie goes to twos.
  claim @meter == :twos or total_nudge(@positions, :threes) < total_nudge(@positions, :twos)
  // Each note is a tap that was drawn, on the step that's nearest to it.
  claim every note in @notes {
    note.tap < @positions.size and note.step == nearest_step(@positions[note.tap], @meter)
  }
  // The notes come in the order that they were drawn, and no two share a step.
  claim every later in 0..@notes.size {
    every earlier in 0..later {
      @notes[earlier].tap < @notes[later].tap and @notes[earlier].step < @notes[later].step
    }
  }
  // A tap is only left out if an earlier one has already reached its step.
  claim every tap, position in @positions {
    any note in @notes {
      note.tap <= tap and note.step >= nearest_step(position, @meter)
    }
  }

pub proof fn first_on_each_step_is_kept(rhythm: Rhythm, tap: Size) {
  require tap < rhythm.positions.size
  require every earlier in 0..tap { rhythm.positions[earlier] <= rhythm.positions[tap] }
  claim rhythm.notes.any(note => note.tap == tap) == every earlier in 0..tap {
    nearest_step(rhythm.positions[earlier], rhythm.meter)
      != nearest_step(rhythm.positions[tap], rhythm.meter)
  }
}

pub fn tidy(take positions: List<Position>) -> Rhythm {
  claim result.positions == positions and result.meter == choose_meter(positions)
  claim result.notes.is_empty() == positions.is_empty()

  meter = choose_meter(positions)
  var notes = List<Note>()
  for tap, position in positions {
    step = nearest_step(position, meter)
    if notes.is_empty() or notes[notes.size - 1].step < step { notes.push(Note { tap, step }) }
  }

  Rhythm { positions, meter, notes }
}

// How far a meter moves the average tap, as a percentage of a pulse.
pub fn Rhythm.average_nudge(self, meter: Meter) -> F64 {
  100.0 * F64(total_nudge(@positions, meter)) / F64(pulse_parts * max(@positions.size, 1))
}
