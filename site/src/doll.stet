// A jig doll. Its feet are placed so as to land on time, and the rest of it just dangles.
//
// Lengths are in the stage's units and angles in radians. Each limb is worked out as if it were on
// the right, so "out" is away from the body, and the view mirrors the left one.
import math { pi }
import ./conductor { Cue, look_ahead_ms }
import ./mark { Footfall }
import ./scribble { Hit }

// A joint that's pulled back toward where it should be, and overshoots.
pub data Spring { value: F64 = 0.0, speed: F64 = 0.0 }

fn Spring.push(edit self, force: F64, damping: F64, seconds: F64) {
  @speed += (force - damping * @speed) * seconds
  @value += @speed * seconds
}

fn Spring.chase(edit self, goal: F64, stiffness: F64, damping: F64, seconds: F64) {
  @push(stiffness * (goal - @value), damping, seconds)
}

// A joint only goes so far either way, however fast the taps come.
fn Spring.stop_at(edit self, limit: F64) {
  if @value.abs() > limit { self = Spring { value: @value.clamp(-limit, limit) } }
}

// `tilt` is positive when the toe points down.
pub data Foot { lift: F64 = 0.0, out: Spring = Spring {}, tilt: Spring = Spring {} }

pub data Limbs { foot: Foot = Foot {}, arm: Spring = Spring {}, forearm: Spring = Spring {} }

pub data Doll {
  // The right side and then the left.
  sides: List<Limbs> = [Limbs {}, Limbs {}],
  crouch: Spring = Spring {},
  sway: Spring = Spring {},
  nod: Spring = Spring {},
  hat: Spring = Spring {},
  // How far the board under its feet has bent.
  board: Spring = Spring {},
  quiet_seconds: F64 = settling_seconds,
}

const settling_seconds = 5.0

// The springs are stiff, and would fly apart in longer steps than this.
const longest_step_seconds = 0.004

// How the foot comes down, and how hard that shakes the rest of the doll.
data Style { lift: F64, out: F64, tilt: F64, force: F64 }

fn style_of(footfall: Footfall) -> Style {
  match footfall {
    :heel => Style { lift: 62.0, out: 34.0, tilt: -0.6, force: 1.0 }
    :toe => Style { lift: 26.0, out: -4.0, tilt: 0.75, force: 0.4 }
  }
}

// The feet take turns, and each scribble starts on the other foot from the one before.
pub fn side_of(hit: Hit) -> Size { (hit.tap + Int(hit.ink)) % 2 }

pub fn Doll.is_still(self) -> Bool { @quiet_seconds >= settling_seconds }

pub fn Doll.strike(edit self, hit: Hit) {
  style = style_of(hit.footfall)
  side = side_of(hit)
  toward = if side == 0 { style.force } else { -style.force }
  @sides[side].foot.lift = 0.0
  @sides[side].foot.tilt = Spring { value: style.tilt }
  @sides[side].foot.out.speed = 5.0 * style.out
  @sides[side].forearm.speed += 9.0 * style.force
  @sides[1 - side].arm.speed += 8.0 * style.force

  // These are set and not added to, so that eight stamps at once don't fold the doll up.
  @crouch.speed = max(@crouch.speed, 380.0 * style.force)
  @board.speed = max(@board.speed, 330.0 * style.force)
  @hat.speed = max(@hat.speed, 200.0 * style.force)
  @sway.speed = -150.0 * toward
  @nod.speed = 4.0 * toward
  @quiet_seconds = 0.0
}

// Lets time pass. `coming` has the hits that are about to be due, with the soonest first.
pub fn Doll.advance(edit self, seconds: F64, now_ms: F64, coming: [Cue]) {
  steps = (seconds / longest_step_seconds).ceil().to_int_clamped(1, 100)
  step = min(seconds / F64(steps), longest_step_seconds)
  for side, edit limbs in @sides {
    next = coming.first_where(cue => side_of(cue.hit) == side)
    for _ in 0..steps {
      limbs.foot.prepare(next, now_ms, step)
      limbs.dangle(step)
    }
  }

  for _ in 0..steps { @wobble(step) }
  @quiet_seconds = if coming.is_empty() { @quiet_seconds + seconds } else { 0.0 }
}

// The foot rises gently for its next hit, and drops sharply onto it.
fn Foot.prepare(edit self, next: Cue?, now_ms: F64, seconds: F64) {
  var goal = Style { lift: 0.0, out: 0.0, tilt: 0.0, force: 0.0 }
  if next is some(cue) {
    goal = style_of(cue.hit.footfall)
    remaining = ((cue.due_ms - now_ms) / look_ahead_ms).clamp(0.0, 1.0)
    goal.lift *= (pi * remaining.sqrt()).sin()
  }

  @lift = goal.lift.clamp(@lift - 1800.0 * seconds, @lift + 700.0 * seconds)
  @out.chase(goal.out, 260.0, 20.0, seconds)
  @tilt.chase(goal.tilt, 200.0, 22.0, seconds)
}

// The arm is a pendulum, so a run of stamps can send it right round.
fn Limbs.dangle(edit self, seconds: F64) {
  @arm.push(-42.0 * @arm.value.sin(), 2.6, seconds)
  @forearm.chase(0.0, 60.0, 4.0, seconds)
  @forearm.stop_at(2.4)
}

fn Doll.wobble(edit self, seconds: F64) {
  @crouch.chase(0.0, 300.0, 13.0, seconds)
  @board.chase(0.0, 1500.0, 14.0, seconds)
  @sway.chase(0.0, 70.0, 7.0, seconds)
  @nod.chase(0.0, 130.0, 6.0, seconds)
  @crouch.stop_at(30.0)
  @board.stop_at(9.0)
  @sway.stop_at(24.0)
  @nod.stop_at(0.5)

  // The hat hops off the head, and falls back.
  @hat.push(-2200.0, 0.0, seconds)
  @hat.stop_at(20.0)
  if @hat.value < 0.0 { @hat = Spring {} }
}
