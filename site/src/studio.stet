// The plank that's being worked on, and every change that can be made to it.
import widgets/toasts
import ./address
import ./bar { Tempo }
import ./dragging
import ./eraser
import ./history
import ./jigs { Jigs }
import ./mark { Mark }
import ./pen
import ./plank { Plank, Refusal }
import ./player
import ./saving
import ./scribble { Ink, Part, Shift }
import ./speaker { Speaker }

pub var jigs = Jigs { shown: Plank() }

// Takes in your own jig as it's now saved. If a friend's is showing, that stays.
pub fn take_in_own(take own: Plank) {
  claim Storage.set never called
  claim if old @jigs.set_aside is not none { show never called }

  is_showing_own = @jigs.set_aside is none
  history.forget_older_than(own, @jigs)
  if is_showing_own { show(own) } else { @jigs.set_aside = own }
}

pub fn open_friends(take shared: Plank) {
  saving.catch_up()
  turn_to(Jigs { shown: shared, set_aside: @jigs.own() })
}

pub fn back_to_own() {
  saving.catch_up()
  finish_friends_scribble()
  own = @jigs.set_aside else return
  turn_to(Jigs { shown: own })
  address.update()
}

pub fn replace_own() {
  saving.catch_up()
  history.record(@jigs)
  keep(Jigs { shown: @jigs.shown })
}

// A scribble that's being drawn on a friend's jig mustn't be carried over to your own.
fn finish_friends_scribble() {
  if @jigs.are_two() { pen.finish() }
}

// Switches to another jig, and saves nothing.
fn turn_to(take next: Jigs) {
  // The jig that's left falls silent, and the other is shown just as it is.
  claim every ink: Ink { Speaker.hush(ink) called }
  claim @jigs.shown == next.shown

  player.stop()
  history.record(@jigs)
  @jigs.set_aside = next.set_aside
  show(next.shown)
}

pub fn add(take mark: Mark, first_tick: Size = 0) {
  saving.catch_up()
  var next = @jigs.shown
  _ = next.add(mark, first_tick: first_tick) catch refusal { return explain(refusal) }
  change_to(next)
  player.play()
}

pub fn erase(ink: Ink) {
  claim take_off(ink) called

  saving.catch_up()
  take_off(ink)
}

fn take_off(ink: Ink) {
  claim change_to called
  claim before change_to(next) {
    next.scribbles == (old @jigs.shown).scribbles.filter(it => it.ink != ink)
  }

  var next = @jigs.shown
  next.erase(ink)
  change_to(next)
}

pub fn move(ink: Ink, shift: Shift) {
  // A move never starts the dance.
  claim never uses player.play

  saving.catch_up()
  var next = @jigs.shown
  next.move(ink, shift)
  change_to(next)
}

pub fn choose(ink: Ink, part: Part) {
  // A choice never starts the dance.
  claim never uses player.play

  saving.catch_up()
  var next = @jigs.shown
  next.choose(ink, part)
  change_to(next)
}

pub fn clear() {
  saving.catch_up()
  change_to(Plank())
}

pub fn set_tempo(tempo: Tempo) {
  saving.catch_up()
  history.record_slide(@jigs)
  @jigs.shown.tempo = tempo
  keep_change()
}

pub fn undo() {
  saving.catch_up()
  finish_friends_scribble()
  if history.step_back(@jigs) is some(earlier) { keep(earlier) }
}

pub fn redo() {
  saving.catch_up()
  finish_friends_scribble()
  if history.step_forward(@jigs) is some(later) { keep(later) }
}

fn change_to(take next: Plank) {
  claim next == old @jigs.shown or show called
  claim before show(shown) { shown == next }

  if next == @jigs.shown { return }
  history.record(@jigs)
  show(next)
  keep_change()
}

// Keeps what has just been done to the plank, in whichever jig that belongs to.
fn keep_change() {
  // Changing a friend's jig leaves your own as it was, unless yours is bare.
  claim if old @jigs.set_aside is some(own) and own.scribbles.size > 0 { Storage.set never called }
  claim before address.update() {
    if old @jigs.set_aside is some(own) and own.scribbles.size > 0 { @jigs.set_aside == own }
  }

  // Every change to your own is saved, even one that leaves it bare.
  claim if old @jigs.set_aside is none { saving.save(old @jigs.shown) called }

  if not @jigs.are_two() {
    @jigs.set_aside = none
    saving.save(@jigs.shown)
  }

  address.update()
}

// Goes to a step, and only saves if that changes your own jig.
fn keep(take next: Jigs) {
  if next.own() != @jigs.own() { saving.save(next.own()) }
  @jigs.set_aside = next.set_aside
  show(next.shown)
  address.update()
}

// Every change to the scribbles comes through here, so whatever leaves the plank falls silent.
fn show(take next: Plank) {
  // The speaker is hushed for just the scribbles that have gone, unless the whole dance stops.
  // One that has only been moved, or given another part, plays on.
  claim if next.scribbles.is_empty() {
    every ink: Ink { Speaker.hush(ink) called }
  } else {
    Speaker.hush.calls.map(call => call.args.ink)
      == (old @jigs.shown).scribbles.filter(it => not next.holds(it)).map(it => it.ink)
  }

  claim @jigs.shown == next

  // It ends any slide of the tempo, so that undoing the next one can't take this change with it.
  claim not history.is_sliding_tempo

  // A drag that began on one jig mustn't end on another.
  claim dragging.abandon called

  is_bare = next.scribbles.is_empty()
  gone = @jigs.shown.scribbles.filter(it => not next.holds(it))
  for done, scribble in gone {
    invariant Speaker.hush.calls.map(call => call.args.ink) == gone[..done].map(it => it.ink)

    player.silence(scribble.ink)
  }

  eraser.aim_at(none)
  if is_bare {
    player.stop()
    eraser.put_down()
  }

  history.end_slide()
  dragging.abandon()
  @jigs.shown = next
}

pub fn explain(refusal: Refusal) {
  toasts.show(match refusal {
    :no_taps => "That never turned back, so it has no taps. Try going to and fro."
    :full => "The plank is full. Erase a scribble to make room."
  })
}
