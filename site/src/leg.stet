// Bends a leg so that its clog is where the dance wants it.
import ./doll { Foot }

// The thigh and the shin are each this long.
pub const bone_length = 61.0

// From the ankle to the underside of the clog, and along that to its two ends.
const sole_depth = 16.0
const heel_reach = -10.0
const toe_reach = 33.0

// The angles are from straight down, and the ankle's place is from the hip.
pub data Leg { thigh: F64, shin: F64, ankle_out: F64, ankle_down: F64 }

// `hip_out` is how far the hip has swayed toward this side.
pub fn bend(foot: Foot, hip_out: F64, hip_height: F64) -> Leg {
  tilt = foot.tilt.value
  lowest = max(depth_at(heel_reach, tilt), depth_at(toe_reach, tilt))
  out = 6.0 + foot.out.value - hip_out
  down = hip_height - foot.lift - lowest
  reach = min(out.hypot(down), 2.0 * bone_length)
  aim = out.atan2(down)
  knee = (reach / (2.0 * bone_length)).acos()
  Leg {
    thigh: aim + knee,
    shin: aim - knee,
    ankle_out: reach * aim.sin(),
    ankle_down: reach * aim.cos(),
  }
}

// How far below the ankle a point of the sole is.
fn depth_at(reach: F64, tilt: F64) -> F64 { reach * tilt.sin() + sole_depth * tilt.cos() }
