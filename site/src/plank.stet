// The plank holds the scribbles, and the tempo that they're all danced to.
import ./bar { Pace, Tempo }
import ./geometry { Point }
import ./hearing { find_pulse }
import ./mark { Mark }
import ./scribble { Hit, Ink, Part, Scribble, Shift }

// How far from a line the eraser can be and still catch it.
const eraser_reach = 28.0

pub type Refusal = no_taps | full

pub type Plank { pub readonly scribbles: List<Scribble> = [], pub tempo: Tempo = 112 }
  // No two scribbles share an ink, so erasing one can't take another with it.
  claim every later in 0..@scribbles.size {
    every earlier in 0..later { @scribbles[earlier].ink != @scribbles[later].ink }
  }

pub fn Plank.new() -> Plank { Plank {} }

pub fn Plank.has(self, ink: Ink) -> Bool {
  claim result == any scribble in @scribbles { scribble.ink == ink }

  @scribbles.any(it => it.ink == ink)
}

// Whether this scribble is here, even if it has been moved or given another part.
pub fn Plank.holds(self, scribble: Scribble) -> Bool {
  claim result == any it in @scribbles {
    it.ink == scribble.ink and it.mark == scribble.mark and it.pace == scribble.pace
  }

  @scribbles.any(
    it => it.ink == scribble.ink and it.mark == scribble.mark and it.pace == scribble.pace
  )
}

// The ink for the next scribble, or none if the plank is full.
pub fn Plank.free_ink(self) -> Ink? {
  claim if result is some(ink) {
    not @has(ink)
  } else {
    every ink: Ink { @has(ink) }
  }

  Ink.all.first_where(ink => not @has(ink))
}

// The scribble that's nearest to a point, if any is in reach. A tie goes to the one on top.
pub fn Plank.ink_near(self, point: Point) -> Ink? {
  var found: Ink? = none, nearest = eraser_reach
  for scribble in @scribbles {
    distance = scribble.mark.distance_to(point)
    if distance <= nearest {
      found = scribble.ink
      nearest = distance
    }
  }

  found
}

// Adds a mark whose first tap was made on this tick of the dance. The first on a bare plank sets
// the tempo, and has no dance to join.
pub fn Plank.add(edit self, take mark: Mark, first_tick: Size = 0) -> ignorable Ink {
  claim succeeds == (mark.taps.size > 0 and (old self).free_ink() is not none)
  claim if fails { identical(self, old self) }
  claim if succeeds { @scribbles[..@scribbles.size - 1] == old @scribbles }
  claim if succeeds {
    @scribbles.last() is some(added) and added.mark == mark and added.ink == result
  }

  claim if succeeds { @scribbles.last()?.part == :always }

  // The scribbles that are there already go on at the same speed.
  claim (old @scribbles).is_empty() or @tempo == old @tempo

  // The new one's speed depends on nothing about it but its pulse.
  claim if succeeds {
    @scribbles.last()?.pace == bar.pace_for(find_pulse(mark).period_ms, @tempo)
      and (not (old @scribbles).is_empty() or @tempo == bar.tempo_for(find_pulse(mark).period_ms))
  }

  // It comes round a whole number of phrases after its first tap was made.
  claim if succeeds {
    @scribbles.last() is some(added)
      and if (old @scribbles).is_empty() { added.entry == 0 } else { added.enters_near(first_tick) }
  }

  if mark.taps.is_empty() { fail Refusal.no_taps }
  ink = @free_ink() else fail Refusal.full
  period_ms = find_pulse(mark).period_ms
  if @scribbles.is_empty() { @tempo = bar.tempo_for(period_ms) }
  var scribble = Scribble(ink, mark, bar.pace_for(period_ms, @tempo))
  if not @scribbles.is_empty() { scribble.enter_near(first_tick) }
  @scribbles.push(scribble)
  ink
}

// Puts back a scribble that was saved. Returns false if its ink is already in use.
pub fn Plank.restore(edit self, take scribble: Scribble) -> Bool {
  claim result == not (old self).has(scribble.ink)
  claim @scribbles == old @scribbles + (if result { [scribble] } else { [] })
    and @tempo == old @tempo

  if @has(scribble.ink) { return false }
  @scribbles.push(scribble)
  true
}

pub fn Plank.move(edit self, ink: Ink, shift: Shift) {
  claim @tempo == old @tempo and @scribbles.size == (old @scribbles).size

  // That scribble has a new entry and nothing else, and no other scribble changes.
  claim every i, before in old @scribbles {
    if before.ink == ink {
      @scribbles[i].is_moved_from(before) and @scribbles[i].entry == before.entry_after(shift)
    } else {
      @scribbles[i] == before
    }
  }

  index = @scribbles.find_where(it => it.ink == ink) else return
  @scribbles[index].move(shift)
}

pub fn Plank.choose(edit self, ink: Ink, part: Part) {
  claim @tempo == old @tempo and @scribbles.size == (old @scribbles).size

  // That scribble has a new part and nothing else, and no other scribble changes.
  claim every i, before in old @scribbles {
    if before.ink == ink {
      @scribbles[i].is_recast_from(before) and @scribbles[i].part == part
    } else {
      @scribbles[i] == before
    }
  }

  index = @scribbles.find_where(it => it.ink == ink) else return
  @scribbles[index].choose(part)
}

// Whether the dance has yet to reach a scribble's entry on this tick.
pub fn Plank.is_before_entry(self, ink: Ink, tick: Size) -> Bool {
  claim result == any scribble in @scribbles { scribble.ink == ink and tick < scribble.entry }

  @scribbles.any(it => it.ink == ink and tick < it.entry)
}

// Everything that sounds on a tick of the dance, once every scribble has come in.
pub fn Plank.hits_at(self, tick: Size) -> List<Hit> {
  claim result == hits_of(@scribbles, tick)

  // Each scribble's hit is heard once, and nothing else is.
  claim every scribble in @scribbles {
    if scribble.hit_at(tick) is some(hit) { result.has(hit) }
  }

  claim result.size == @scribbles.count(it => it.hit_at(tick) is not none)
  claim every hit in result {
    any scribble in @scribbles { scribble.hit_at(tick) == hit }
  }

  @scribbles.filter_map(it => it.hit_at(tick))
}

// Takes a scribble off the plank. The tempo stays, even if that scribble set it.
pub fn Plank.erase(edit self, ink: Ink) {
  // On every tick, the erased scribble's taps are gone and all the others are as they were.
  claim every tick: Size {
    @hits_at(tick) == (old self).hits_at(tick).filter(hit => hit.ink != ink)
  }

  claim @scribbles == (old @scribbles).filter(it => it.ink != ink) and @tempo == old @tempo

  prove every tick: Size {
    hits_of((old @scribbles).filter(it => it.ink != ink), tick)
      == hits_of(old @scribbles, tick).filter(hit => hit.ink != ink)
  } by {
    hits_go_with_their_scribble(@scribbles, ink, tick)
  }

  @scribbles.retain(it => it.ink != ink)
}

spec fn hits_of(scribbles: [Scribble], tick: Size) -> [Hit] {
  scribbles.filter_map(it => it.hit_at(tick))
}

// Each hit carries its scribble's ink, so the induction only has to add one scribble at a time.
proof fn hits_go_with_their_scribble(scribbles: [Scribble], ink: Ink, tick: Size) {
  claim hits_of(scribbles.filter(it => it.ink != ink), tick)
    == hits_of(scribbles, tick).filter(hit => hit.ink != ink)

  if scribbles.size > 0 {
    hits_go_with_their_scribble(scribbles[..scribbles.size - 1], ink, tick)
  }
}
