// Uses the page at random, and compares it after each move with a plain model of README.md's rules
// for your own jig and a friend's.
import random
import test_tabs { BrowserTab, css }
import ./bar { Tempo }
import ./packing
import ./plank { Plank }
import ./sample { Sample }
import ./scribble { Part }
import ./speaker { Speaker }
import ./helpers/listening { QuietSpeaker }
import ./helpers/planks { with_sample }
import ./helpers/tabs { has_stored, open_saved, press, share_jig, store_jig }

with test_tabs, Speaker = QuietSpeaker {}

data Pair { own: Plank, friends: Plank? = none }

data Model {
  now: Pair,
  earlier: List<Pair> = [],
  later: List<Pair> = [],
  // The friend's jig, if any, at each address that the browser's Back leads to.
  pages_behind: List<Plank?> = [],
}

fn Model.shown(self) -> Plank { @now.friends else @now.own }

fn Model.has_two_jigs(self) -> Bool { @now.friends is not none and @now.own.scribbles.size > 0 }

fn Model.step_to(edit self, take next: Pair) {
  @earlier.push(@now)
  @later.clear()
  @now = next
}

fn Model.change_to(edit self, take next: Plank) {
  @step_to(if @has_two_jigs() { Pair { own: @now.own, friends: next } } else { Pair { own: next } })
}

fn Model.turn_to(edit self, take friends: Plank?) {
  if friends != @now.friends { @step_to(Pair { own: @now.own, friends }) }
}

// Undo keeps the friends' jigs and the ways between them and yours, but no older jig of your own.
fn Model.saved_elsewhere(edit self, own: Plank) {
  steps = @earlier + [@now]
  @earlier.clear()
  for i in 1..steps.size {
    friends = steps[i - 1].friends
    if friends is not none or steps[i].friends is not none { @earlier.push(Pair { own, friends }) }
  }

  @later.clear()
  @now.own = own
}

type Move =
  | open_link
  | borrow
  | erase
  | clear
  | slide
  | later
  | to_beat_one
  | choose
  | back_to_mine
  | replace_mine
  | undo
  | redo
  | back
  | reload
  | other_tab

// Makes the move on both, unless the page wouldn't offer it.
fn make(move: Move, sample: Sample, tab: BrowserTab, edit model: Model) {
  var jig = model.shown()
  match move {
    :open_link => {
      linked = with_sample(Plank(), sample)
      if linked == model.now.friends { return }
      tab.visit("/#{packing.pack(linked)}")
      model.pages_behind.push(model.now.friends)
      model.turn_to(linked)
    }
    :borrow => {
      if jig.scribbles.any(it => it.mark == sample.mark()) { return }
      tab.click("Borrow {sample.title}")
      model.change_to(with_sample(jig, sample))
    }
    :erase => {
      ink = jig.scribbles.first()?.ink else return
      tab.click("Erase the {ink.name} scribble")
      jig.erase(ink)
      model.change_to(jig)
    }
    :clear => {
      if jig.scribbles.is_empty() { return }
      tab.click("Clear")
      model.change_to(Plank())
    }
    :slide => {
      if jig.scribbles.is_empty() { return }
      jig.tempo = Tempo.of(jig.tempo + 7) else 60
      tab.type("Tempo", "{jig.tempo}")
      tab.focus("Share")
      model.change_to(jig)
    }
    :later | :to_beat_one => {
      ink = jig.scribbles.first()?.ink else return
      press(tab, ink.name, if move == :later { "Later" } else { "To beat one" })
      if move == :to_beat_one and jig.scribbles[0].entry == 0 { return }
      jig.move(ink, if move == :later { :by_places(1) } else { :to_beat_one })
      model.change_to(jig)
    }
    :choose => {
      ink = jig.scribbles.first()?.ink else return
      part = Part.all[Int(sample) % Part.all.size]
      press(tab, ink.name, part.label)
      if jig.scribbles[0].part == part { return }
      jig.choose(ink, part)
      model.change_to(jig)
    }
    :back_to_mine => if model.has_two_jigs() {
      tab.click("Back to mine")
      model.turn_to(none)
    }
    :replace_mine => if model.has_two_jigs() {
      tab.click("Replace mine with this")
      model.step_to(Pair { own: jig })
    }
    :undo => {
      tab.press("ctrl+z")
      earlier = model.earlier.pop() else return
      model.later.push(replace(edit model.now, earlier))
    }
    :redo => {
      tab.press("ctrl+shift+z")
      later = model.later.pop() else return
      model.earlier.push(replace(edit model.now, later))
    }
    :back => {
      friends = model.pages_behind.pop() else return
      tab.back()
      model.turn_to(friends)
    }
    :reload => {
      tab.reload()
      model.earlier = if model.now.friends is none { [] } else { [Pair { own: model.now.own }] }
      model.later.clear()
    }
    :other_tab => {
      own = if sample == :triangles { Plank() } else { with_sample(Plank(), sample) }
      if own == model.now.own { return }
      store_jig(tab, packing.pack(own))
      model.saved_elsewhere(own)
    }
  }
}

fn expect_agreement(tab: BrowserTab, model: Model) {
  expect has_stored(tab, packing.pack(model.now.own))
  expect tab.address() == (model.now.friends.map(jig => "/#{packing.pack(jig)}") else "/")
  expect tab.is_visible("A friend's jig") == (model.now.friends is not none)
  expect tab.is_visible("Back to mine") == model.has_two_jigs()
  expect tab.is_visible("Replace mine with this") == model.has_two_jigs()
  expect tab.is_enabled("Undo") == (model.earlier.size > 0)
  expect tab.is_enabled("Redo") == (model.later.size > 0)
  expect tab.count(css(".count")) == model.shown().scribbles.size
  if model.shown().scribbles.is_empty() { return }
  expect share_jig(tab) == packing.pack(model.shown())
}

fn open_with_model(own: Plank) -> (BrowserTab, Model) {
  tab = open_saved(packing.pack(own))
  tab.set_frame_rate(2)
  (tab, Model { now: Pair { own } })
}

test "whatever you do, each change goes to the jig that it was made to, and no other" {
  set_time_limit(3m)
  var rng = random.new(each(0..12))
  var (tab, model) = open_with_model(with_sample(Plank(), :stomp))
  for _ in 0..40 {
    (move, sample) = (Move.all[rng.below(Move.all.size)], Sample.all[rng.below(Sample.all.size)])
    make(move, sample, tab, edit model)
    expect_agreement(tab, model)
  }
}

test "a tab that missed another's save acts on the newer jig all the same" {
  set_time_limit(3m)
  var (tab, model) = open_with_model(with_sample(Plank(), :stomp))
  make(:open_link, :stomp, tab, edit model)
  make(each(Move.slide, :back_to_mine, :replace_mine), :stomp, tab, edit model)

  newer = with_sample(model.now.own, :skip)
  store_jig(tab, packing.pack(newer), is_heard: false)
  model.saved_elsewhere(newer)
  for move in [each(Move.all), :undo] {
    make(move, :shading, tab, edit model)
    expect has_stored(tab, packing.pack(model.now.own))
  }

  expect_agreement(tab, model)
}
