import ./geometry { Point }

fn hit(tap: Size, footfall: Footfall) -> Hit {
  Hit { ink: :red, tap, footfall, place: Point { x: 0, y: 0, ms: 0 } }
}

// The highest that each foot gets in the run-up to a hit, and where they are when it's due.
fn run_up(coming: Hit) -> (List<F64>, List<F64>) {
  var doll = Doll {}, highest: List<F64> = [0.0, 0.0]
  for frame in 1..=20 {
    doll.advance(0.01, F64(frame) * 10.0, [Cue { hit: coming, due_ms: 200.0 }])
    for side in 0..2 {
      highest[side] = max(highest[side], doll.sides[side].foot.lift)
    }
  }

  (highest, doll.sides.map(it => it.foot.lift))
}

test "one foot rises before a hit, higher for a stamp, and is coming down when it's due" {
  (stamp, at_stamp) = run_up(hit(0, :heel))
  expect stamp[0] > 55.0 and stamp[1] == 0.0 and at_stamp[0] < stamp[0] / 2.0
  (tap, _) = run_up(hit(1, :toe))
  expect tap[0] == 0.0 and 20.0 < tap[1] < 30.0
}

test "however it's shaken, the doll stays on its stage and then settles" (frames: List<(u8, u8)>) {
  var doll = Doll {}
  for (ms, taps) in frames {
    for tap in 0..taps % 9 { doll.strike(hit(tap + ms, :heel)) }
    doll.advance(F64(ms) / 1000.0, 0.0, [])
    expect doll.crouch.value.abs() < 80.0 and doll.sway.value.abs() < 70.0
  }

  for _ in 0..101 { doll.advance(0.05, 0.0, []) }
  expect doll.is_still()
  expect doll.crouch.value.abs() < 0.1 and doll.sides.all(it => it.arm.value.sin().abs() < 0.05)
}

test "a flurry of stamps doesn't drive the doll into the board" {
  var doll = Doll {}
  for tap in 0..100 {
    doll.strike(hit(tap, :heel))
    doll.advance(0.006, 0.0, [])
  }

  expect doll.crouch.value <= 30.0
}
