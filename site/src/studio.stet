// The jigs that are being worked on, and every change that can be made to them.
//
// `perform` hands each request to a function of the same name. Those share the helpers below them,
// whose names say whether they record a step for Undo, save, or only show.
import widgets/toasts
import ./address
import ./bar { Tempo }
import ./dragging
import ./eraser
import ./history
import ./jigs { Jigs }
import ./mark { Mark }
import ./pen
import ./plank { Plank, Refusal }
import ./player
import ./saving
import ./scribble { Ink, Part, Shift }
import ./speaker { Speaker }

pub var jigs = Jigs { shown: Plank() }

pub type Request =
  | add(mark: Mark, first_tick: Size)
  | erase(Ink)
  | move(Ink, Shift)
  | choose(Ink, Part)
  | clear
  | set_tempo(Tempo)
  | open_friends(Plank)
  | back_to_own
  | replace_own
  | undo
  | redo

// Every request comes through here, so none can act on a jig that another tab has since changed.
// Catching up may itself show another plank, so the claims about what a request shows are on its
// own function, which starts after that.
pub fn perform(take request: Request) {
  claim if request is :erase(ink) { erase(ink) called }
  claim if request is :move(ink, shift) { move(ink, shift) called }
  claim if request is :choose(ink, part) { choose(ink, part) called }

  // Only adding a scribble starts the dance.
  claim never uses player.play except [add]

  saving.catch_up()
  match take request {
    :add(mark, first_tick) => add(mark, first_tick)
    :erase(ink) => erase(ink)
    :move(ink, shift) => move(ink, shift)
    :choose(ink, part) => choose(ink, part)
    :clear => clear()
    :set_tempo(tempo) => set_tempo(tempo)
    :open_friends(shared) => open_friends(shared)
    :back_to_own => back_to_own()
    :replace_own => replace_own()
    :undo => undo()
    :redo => redo()
  }
}

// Takes in your own jig as it's now saved. If a friend's is showing, that stays.
pub fn take_in_own(take own: Plank) {
  claim Storage.set never called
  claim if old @jigs.set_aside is not none { show_only never called }

  is_showing_own = @jigs.set_aside is none
  history.forget_older_than(own, @jigs)
  if is_showing_own { show_only(own) } else { @jigs.set_aside = own }
}

pub fn explain(refusal: Refusal) {
  toasts.show(match refusal {
    :no_taps => "That never turned back, so it has no taps. Try going to and fro."
    :full => "The plank is full. Erase a scribble to make room."
  })
}

fn add(take mark: Mark, first_tick: Size) {
  var next = @jigs.shown
  _ = next.add(mark, first_tick: first_tick) catch refusal { return explain(refusal) }
  record_and_save_edit(next)
  player.play()
}

fn erase(ink: Ink) {
  claim record_and_save_edit called
  claim before record_and_save_edit(next) {
    next.scribbles == (old @jigs.shown).scribbles.filter(it => it.ink != ink)
  }

  var next = @jigs.shown
  next.erase(ink)
  record_and_save_edit(next)
}

fn move(ink: Ink, shift: Shift) {
  // A move never starts the dance.
  claim never uses player.play

  var next = @jigs.shown
  next.move(ink, shift)
  record_and_save_edit(next)
}

fn choose(ink: Ink, part: Part) {
  // A choice never starts the dance.
  claim never uses player.play

  var next = @jigs.shown
  next.choose(ink, part)
  record_and_save_edit(next)
}

fn clear() { record_and_save_edit(Plank()) }

fn set_tempo(tempo: Tempo) {
  history.record_slide(@jigs)
  @jigs.shown.tempo = tempo
  save_edit()
}

fn open_friends(take shared: Plank) {
  record_and_switch_to(Jigs { shown: shared, set_aside: @jigs.own() })
}

fn back_to_own() {
  finish_friends_scribble()
  own = @jigs.set_aside else return
  record_and_switch_to(Jigs { shown: own })
  address.update()
}

fn replace_own() {
  history.record(@jigs)
  save_and_go_to(Jigs { shown: @jigs.shown })
}

fn undo() {
  finish_friends_scribble()
  if history.step_back(@jigs) is some(earlier) { save_and_go_to(earlier) }
}

fn redo() {
  finish_friends_scribble()
  if history.step_forward(@jigs) is some(later) { save_and_go_to(later) }
}

// A scribble that's being drawn on a friend's jig mustn't be carried over to your own.
fn finish_friends_scribble() {
  if @jigs.are_two() { pen.finish() }
}

// Shows an edited plank, unless the edit has changed nothing.
fn record_and_save_edit(take next: Plank) {
  claim next == old @jigs.shown or show_only called
  claim before show_only(shown) { shown == next }

  if next == @jigs.shown { return }
  history.record(@jigs)
  show_only(next)
  save_edit()
}

// Keeps what has just been done to the plank. Your own jig is saved, and a friend's only goes in
// the address.
fn save_edit() {
  // Changing a friend's jig leaves your own as it was, unless yours is bare.
  claim if old @jigs.set_aside is some(own) and own.scribbles.size > 0 { Storage.set never called }
  claim before address.update() {
    if old @jigs.set_aside is some(own) and own.scribbles.size > 0 { @jigs.set_aside == own }
  }

  // Every change to your own is saved, even one that leaves it bare.
  claim if old @jigs.set_aside is none { saving.save(old @jigs.shown) called }

  if not @jigs.are_two() {
    @jigs.set_aside = none
    saving.save(@jigs.shown)
  }

  address.update()
}

// Switches to another jig, and saves nothing.
fn record_and_switch_to(take next: Jigs) {
  // The jig that's left falls silent, and the other is shown just as it is.
  claim every ink: Ink { Speaker.hush(ink) called }
  claim @jigs.shown == next.shown

  player.stop()
  history.record(@jigs)
  @jigs.set_aside = next.set_aside
  show_only(next.shown)
}

// The dance goes on, and your own jig is only saved if this changes it.
fn save_and_go_to(take next: Jigs) {
  if next.own() != @jigs.own() { saving.save(next.own()) }
  @jigs.set_aside = next.set_aside
  show_only(next.shown)
  address.update()
}

// Every change to the scribbles comes through here, so whatever leaves the plank falls silent.
fn show_only(take next: Plank) {
  // The speaker is hushed for just the scribbles that have gone, unless the whole dance stops.
  // One that has only been moved, or given another part, plays on.
  claim if next.scribbles.is_empty() {
    every ink: Ink { Speaker.hush(ink) called }
  } else {
    Speaker.hush.calls.map(call => call.args.ink)
      == (old @jigs.shown).scribbles.filter(it => not next.holds(it)).map(it => it.ink)
  }

  claim @jigs.shown == next

  // It ends any slide of the tempo, so that undoing the next one can't take this change with it.
  claim not history.is_sliding_tempo

  // A drag that began on one jig mustn't end on another.
  claim dragging.abandon called

  is_bare = next.scribbles.is_empty()
  gone = @jigs.shown.scribbles.filter(it => not next.holds(it))
  for done, scribble in gone {
    invariant Speaker.hush.calls.map(call => call.args.ink) == gone[..done].map(it => it.ink)

    player.silence(scribble.ink)
  }

  eraser.aim_at(none)
  if is_bare {
    player.stop()
    eraser.put_down()
  }

  history.end_slide()
  dragging.abandon()
  @jigs.shown = next
}
