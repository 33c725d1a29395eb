// The plank that's being worked on, and every change that can be made to it.
import json
import router
import storage
import extra/undo { History }
import widgets/toasts
import ./bar { Tempo }
import ./dragging
import ./eraser
import ./mark { Mark }
import ./packing
import ./pen
import ./plank { Plank, Refusal }
import ./player
import ./scribble { Ink, Part, Shift }
import ./speaker { Speaker }

pub var plank = Plank()

// Your own jig, while the plank shows a friend's. Yours is saved in the browser, and theirs is only
// kept in the address.
var set_aside: Plank? = none

pub live is_friends = @set_aside is not none

// If your own jig is bare, there's nothing to lose, so a friend's isn't kept apart from it.
pub live has_two_jigs = @set_aside is some(own) and own.scribbles.size > 0

// Undo and Redo bring back both, so a friend's jig is still theirs when you come back to it.
pub data Step { plank: Plank, set_aside: Plank? = none }

fn Step.own(self) -> Plank { @set_aside else @plank }

pub var history = History<Step>.new(max_steps: 60)

fn this_step() -> Step { Step { plank: @plank, set_aside: @set_aside } }

// A slide of the tempo is a single step to undo, however many values it passes through.
var is_sliding_tempo = false

live saved = storage.slot("plank", "", from_text: readable, on.outside_change: load())

// If this refuses what's saved, the slot copies it to "plank.unread" before saving over it.
fn readable(text: Str) -> Text? {
  packed = try json.try_decode<Text>(text)
  if packing.unpack(packed) is none { none } else { packed }
}

task report_unreadable {
  run while @saved.is_unreadable

  toasts.show("Your saved jig couldn't be opened.", kind: :error)
}

task open { load() }

// Takes in your own jig as it's now saved. If a friend's is showing, that stays.
fn load() {
  claim Storage.set never called
  claim if old @set_aside is not none { show never called }

  is_showing_own = @set_aside is none
  own = packing.unpack(@saved.value) else Plank()
  forget_older_than(own)
  if is_showing_own { show(own) } else { @set_aside = own }
}

// Undo mustn't throw away what was drawn in another tab. So it keeps only the steps to, from and
// within a friend's jig, and wherever those had your own jig, they now have this one.
fn forget_older_than(own: Plank) {
  var step = this_step(), kept = List<Step>()
  loop {
    ends_at_friends = step.set_aside is not none
    if not @history.undo(edit step) { break }
    if step.set_aside is not none {
      kept.push(Step { plank: step.plank, set_aside: own })
    } else if ends_at_friends {
      kept.push(Step { plank: own })
    }
  }

  @history.clear()
  for earlier in reverse kept { @history.record(earlier) }
}

// A tab that was frozen can miss another's save, so each change first looks for one, and loads it.
fn catch_up() { @saved.read_again() }

// Any link opens as a friend's jig, even one that's just like your own.
task open_link {
  restart on router.fragment()

  if router.fragment().is_empty() { return back_to_own() }
  if @is_friends and router.fragment() == packing.pack(@plank) { return }
  shared = packing.unpack(router.fragment())
    else return toasts.show("That link is damaged, so its jig couldn't be opened.", kind: :error)

  catch_up()
  turn_to(Step { plank: shared, set_aside: this_step().own() })
}

pub fn back_to_own() {
  catch_up()
  finish_friends_scribble()
  own = @set_aside else return
  turn_to(Step { plank: own })
  update_address()
}

pub fn replace_own() {
  catch_up()
  @history.record(this_step())
  keep(Step { plank: @plank })
}

// A scribble that's being drawn on a friend's jig mustn't be carried over to your own.
fn finish_friends_scribble() {
  if @has_two_jigs { pen.finish() }
}

// Switches to another jig, and saves nothing.
fn turn_to(take step: Step) {
  // The jig that's left falls silent, and the other is shown just as it is.
  claim every ink: Ink { Speaker.hush(ink) called }
  claim @plank == step.plank

  player.stop()
  @history.record(this_step())
  @set_aside = step.set_aside
  show(step.plank)
}

fn save(own: Plank) { @saved.set(packing.pack(own)) }

// The address has to agree with the plank, or a reload would show another jig.
fn update_address() {
  if @is_friends {
    router.replace("/#{packing.pack(@plank)}")
  } else if not router.fragment().is_empty() {
    router.replace("/")
  }
}

pub fn add(take mark: Mark, first_tick: Size = 0) {
  catch_up()
  var next = @plank
  _ = next.add(mark, first_tick: first_tick) catch refusal { return explain(refusal) }
  change_to(next)
  player.play()
}

pub fn erase(ink: Ink) {
  claim take_off(ink) called

  catch_up()
  take_off(ink)
}

fn take_off(ink: Ink) {
  claim change_to called
  claim before change_to(next) {
    next.scribbles == (old @plank).scribbles.filter(it => it.ink != ink)
  }

  var next = @plank
  next.erase(ink)
  change_to(next)
}

pub fn move(ink: Ink, shift: Shift) {
  // A move never starts the dance.
  claim never uses player.play

  catch_up()
  var next = @plank
  next.move(ink, shift)
  change_to(next)
}

pub fn choose(ink: Ink, part: Part) {
  // A choice never starts the dance.
  claim never uses player.play

  catch_up()
  var next = @plank
  next.choose(ink, part)
  change_to(next)
}

pub fn clear() {
  catch_up()
  change_to(Plank())
}

pub fn set_tempo(tempo: Tempo) {
  catch_up()
  if not @is_sliding_tempo { @history.record(this_step()) }
  @is_sliding_tempo = true
  @plank.tempo = tempo
  keep_change()
}

pub fn end_slide() { @is_sliding_tempo = false }

pub fn undo() {
  catch_up()
  finish_friends_scribble()
  var earlier = this_step()
  if @history.undo(edit earlier) { keep(earlier) }
}

pub fn redo() {
  catch_up()
  finish_friends_scribble()
  var later = this_step()
  if @history.redo(edit later) { keep(later) }
}

fn change_to(take next: Plank) {
  claim next == old @plank or show called
  claim before show(shown) { shown == next }

  if next == @plank { return }
  @history.record(this_step())
  show(next)
  keep_change()
}

// Keeps what has just been done to the plank, in whichever jig that belongs to.
fn keep_change() {
  // Changing a friend's jig leaves your own as it was, unless yours is bare.
  claim if old @set_aside is some(own) and own.scribbles.size > 0 { Storage.set never called }
  claim before update_address() {
    if old @set_aside is some(own) and own.scribbles.size > 0 { @set_aside == own }
  }

  // Every change to your own is saved, even one that leaves it bare.
  claim if old @set_aside is none { save(old @plank) called }

  if not @has_two_jigs {
    @set_aside = none
    save(@plank)
  }

  update_address()
}

// Goes to a step, and only saves if that changes your own jig.
fn keep(take step: Step) {
  if step.own() != this_step().own() { save(step.own()) }
  @set_aside = step.set_aside
  show(step.plank)
  update_address()
}

// Every change to the scribbles comes through here, so whatever leaves the plank falls silent.
fn show(take next: Plank) {
  // The speaker is hushed for just the scribbles that have gone, unless the whole dance stops.
  // One that has only been moved, or given another part, plays on.
  claim if next.scribbles.is_empty() {
    every ink: Ink { Speaker.hush(ink) called }
  } else {
    Speaker.hush.calls.map(call => call.args.ink)
      == (old @plank).scribbles.filter(it => not next.holds(it)).map(it => it.ink)
  }

  claim @plank == next

  // It ends any slide of the tempo, so that undoing the next one can't take this change with it.
  claim not @is_sliding_tempo

  // A drag that began on one jig mustn't end on another.
  claim dragging.abandon called

  is_bare = next.scribbles.is_empty()
  gone = @plank.scribbles.filter(it => not next.holds(it))
  for done, scribble in gone {
    invariant Speaker.hush.calls.map(call => call.args.ink) == gone[..done].map(it => it.ink)

    player.silence(scribble.ink)
  }

  eraser.aim_at(none)
  if is_bare {
    player.stop()
    eraser.put_down()
  }

  end_slide()
  dragging.abandon()
  @plank = next
}

pub fn explain(refusal: Refusal) {
  toasts.show(match refusal {
    :no_taps => "That never turned back, so it has no taps. Try going to and fro."
    :full => "The plank is full. Erase a scribble to make room."
  })
}
