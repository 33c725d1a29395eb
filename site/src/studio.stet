// The plank that's being worked on, and every change that can be made to it.
import json
import router
import storage
import widgets/toasts
import ./bar { Tempo }
import ./dragging
import ./eraser
import ./history
import ./jigs { Jigs }
import ./mark { Mark }
import ./packing
import ./pen
import ./plank { Plank, Refusal }
import ./player
import ./scribble { Ink, Part, Shift }
import ./speaker { Speaker }

pub var jigs = Jigs { shown: Plank() }

live saved = storage.slot("plank", "", from_text: readable, on.outside_change: load())

// If this refuses what's saved, the slot copies it to "plank.unread" before saving over it.
fn readable(text: Str) -> Text? {
  packed = try json.try_decode<Text>(text)
  if packing.unpack(packed) is none { none } else { packed }
}

task report_unreadable {
  run while @saved.is_unreadable

  toasts.show("Your saved jig couldn't be opened.", kind: :error)
}

task open { load() }

// Takes in your own jig as it's now saved. If a friend's is showing, that stays.
fn load() {
  claim Storage.set never called
  claim if old @jigs.set_aside is not none { show never called }

  is_showing_own = @jigs.set_aside is none
  own = packing.unpack(@saved.value) else Plank()
  history.forget_older_than(own, @jigs)
  if is_showing_own { show(own) } else { @jigs.set_aside = own }
}

// A tab that was frozen can miss another's save, so each change first looks for one, and loads it.
fn catch_up() { @saved.read_again() }

// Any link opens as a friend's jig, even one that's just like your own.
task open_link {
  restart on router.fragment()

  if router.fragment().is_empty() { return back_to_own() }
  if @jigs.is_showing_friends() and router.fragment() == packing.pack(@jigs.shown) { return }
  shared = packing.unpack(router.fragment())
    else return toasts.show("That link is damaged, so its jig couldn't be opened.", kind: :error)

  catch_up()
  turn_to(Jigs { shown: shared, set_aside: @jigs.own() })
}

pub fn back_to_own() {
  catch_up()
  finish_friends_scribble()
  own = @jigs.set_aside else return
  turn_to(Jigs { shown: own })
  update_address()
}

pub fn replace_own() {
  catch_up()
  history.record(@jigs)
  keep(Jigs { shown: @jigs.shown })
}

// A scribble that's being drawn on a friend's jig mustn't be carried over to your own.
fn finish_friends_scribble() {
  if @jigs.are_two() { pen.finish() }
}

// Switches to another jig, and saves nothing.
fn turn_to(take next: Jigs) {
  // The jig that's left falls silent, and the other is shown just as it is.
  claim every ink: Ink { Speaker.hush(ink) called }
  claim @jigs.shown == next.shown

  player.stop()
  history.record(@jigs)
  @jigs.set_aside = next.set_aside
  show(next.shown)
}

fn save(own: Plank) { @saved.set(packing.pack(own)) }

// The address has to agree with the plank, or a reload would show another jig.
fn update_address() {
  if @jigs.is_showing_friends() {
    router.replace("/#{packing.pack(@jigs.shown)}")
  } else if not router.fragment().is_empty() {
    router.replace("/")
  }
}

pub fn add(take mark: Mark, first_tick: Size = 0) {
  catch_up()
  var next = @jigs.shown
  _ = next.add(mark, first_tick: first_tick) catch refusal { return explain(refusal) }
  change_to(next)
  player.play()
}

pub fn erase(ink: Ink) {
  claim take_off(ink) called

  catch_up()
  take_off(ink)
}

fn take_off(ink: Ink) {
  claim change_to called
  claim before change_to(next) {
    next.scribbles == (old @jigs.shown).scribbles.filter(it => it.ink != ink)
  }

  var next = @jigs.shown
  next.erase(ink)
  change_to(next)
}

pub fn move(ink: Ink, shift: Shift) {
  // A move never starts the dance.
  claim never uses player.play

  catch_up()
  var next = @jigs.shown
  next.move(ink, shift)
  change_to(next)
}

pub fn choose(ink: Ink, part: Part) {
  // A choice never starts the dance.
  claim never uses player.play

  catch_up()
  var next = @jigs.shown
  next.choose(ink, part)
  change_to(next)
}

pub fn clear() {
  catch_up()
  change_to(Plank())
}

pub fn set_tempo(tempo: Tempo) {
  catch_up()
  history.record_slide(@jigs)
  @jigs.shown.tempo = tempo
  keep_change()
}

pub fn undo() {
  catch_up()
  finish_friends_scribble()
  if history.step_back(@jigs) is some(earlier) { keep(earlier) }
}

pub fn redo() {
  catch_up()
  finish_friends_scribble()
  if history.step_forward(@jigs) is some(later) { keep(later) }
}

fn change_to(take next: Plank) {
  claim next == old @jigs.shown or show called
  claim before show(shown) { shown == next }

  if next == @jigs.shown { return }
  history.record(@jigs)
  show(next)
  keep_change()
}

// Keeps what has just been done to the plank, in whichever jig that belongs to.
fn keep_change() {
  // Changing a friend's jig leaves your own as it was, unless yours is bare.
  claim if old @jigs.set_aside is some(own) and own.scribbles.size > 0 { Storage.set never called }
  claim before update_address() {
    if old @jigs.set_aside is some(own) and own.scribbles.size > 0 { @jigs.set_aside == own }
  }

  // Every change to your own is saved, even one that leaves it bare.
  claim if old @jigs.set_aside is none { save(old @jigs.shown) called }

  if not @jigs.are_two() {
    @jigs.set_aside = none
    save(@jigs.shown)
  }

  update_address()
}

// Goes to a step, and only saves if that changes your own jig.
fn keep(take next: Jigs) {
  if next.own() != @jigs.own() { save(next.own()) }
  @jigs.set_aside = next.set_aside
  show(next.shown)
  update_address()
}

// Every change to the scribbles comes through here, so whatever leaves the plank falls silent.
fn show(take next: Plank) {
  // The speaker is hushed for just the scribbles that have gone, unless the whole dance stops.
  // One that has only been moved, or given another part, plays on.
  claim if next.scribbles.is_empty() {
    every ink: Ink { Speaker.hush(ink) called }
  } else {
    Speaker.hush.calls.map(call => call.args.ink)
      == (old @jigs.shown).scribbles.filter(it => not next.holds(it)).map(it => it.ink)
  }

  claim @jigs.shown == next

  // It ends any slide of the tempo, so that undoing the next one can't take this change with it.
  claim not history.is_sliding_tempo

  // A drag that began on one jig mustn't end on another.
  claim dragging.abandon called

  is_bare = next.scribbles.is_empty()
  gone = @jigs.shown.scribbles.filter(it => not next.holds(it))
  for done, scribble in gone {
    invariant Speaker.hush.calls.map(call => call.args.ink) == gone[..done].map(it => it.ink)

    player.silence(scribble.ink)
  }

  eraser.aim_at(none)
  if is_bare {
    player.stop()
    eraser.put_down()
  }

  history.end_slide()
  dragging.abandon()
  @jigs.shown = next
}

pub fn explain(refusal: Refusal) {
  toasts.show(match refusal {
    :no_taps => "That never turned back, so it has no taps. Try going to and fro."
    :full => "The plank is full. Erase a scribble to make room."
  })
}
