// The steps for Undo and Redo. Each holds both jigs, so a friend's is still theirs when you come
// back to it.
import extra/undo { History }
import ./jigs { Jigs }
import ./plank { Plank }

var steps = History<Jigs>.new(max_steps: 60)

pub live can_undo = @steps.can_undo()
pub live can_redo = @steps.can_redo()

// A slide of the tempo is a single step to undo, however many values it passes through.
pub var is_sliding_tempo = false

pub fn record(before: Jigs) { @steps.record(before) }

pub fn record_slide(before: Jigs) {
  if not @is_sliding_tempo { record(before) }
  @is_sliding_tempo = true
}

pub fn end_slide() { @is_sliding_tempo = false }

// These two give the jigs to go to, or none if there's no such step.
pub fn step_back(take now: Jigs) -> Jigs? {
  if @steps.undo(edit now) { now } else { none }
}

pub fn step_forward(take now: Jigs) -> Jigs? {
  if @steps.redo(edit now) { now } else { none }
}

// Undo mustn't throw away what was drawn in another tab. So it keeps only the steps to, from and
// within a friend's jig, and wherever those had your own jig, they now have this one.
pub fn forget_older_than(own: Plank, now: Jigs) {
  var step = copy now, kept = List<Jigs>()
  loop {
    ends_at_friends = step.is_showing_friends()
    if not @steps.undo(edit step) { break }
    if step.is_showing_friends() {
      kept.push(Jigs { shown: step.shown, set_aside: own })
    } else if ends_at_friends {
      kept.push(Jigs { shown: own })
    }
  }

  @steps.clear()
  for earlier in reverse kept { record(earlier) }
}
