import ./doll { Doll }
import ./geometry { Point }
import ./scribble { Hit }

// How high the heel and the toe are above the board, found by following the bones down.
fn clearance(foot: Foot) -> (Int, Int) {
  leg = bend(foot, 0.0, 130.0)
  ankle = 130.0 - bone_length * (leg.thigh.cos() + leg.shin.cos())
  heights = [heel_reach, toe_reach].map(reach => {
    (ankle - depth_at(reach, foot.tilt.value)).round().to_int_clamped(-99, 99)
  })

  (heights[0], heights[1])
}

test "a doll at rest stands flat" { expect clearance(Foot {}) == (0, 0) }

test "a stamp lands on the heel alone, and a tap on the toe alone" {
  var doll = Doll {}
  place = Point { x: 0, y: 0, ms: 0 }
  doll.strike(Hit { ink: :red, tap: 0, footfall: :heel, place })
  doll.strike(Hit { ink: :red, tap: 1, footfall: :toe, place })
  expect clearance(doll.sides[0].foot) == (0, 24)
  expect clearance(doll.sides[1].foot) == (29, 0)
}
