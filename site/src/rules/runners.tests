const bar = Runner { shape: :bar, radius: 30, color: :red, start: 10, speed: 3, spin: -4, tilt: 2 }

test "a runner waits on its mark, and then keeps its speed and spin" {
  // It starts at tick 50, and goes 2 rows and turns back 1 degree in each tick.
  expect bar.pose(0) == bar.pose(50)
  expect bar.pose(50) == Pose { past_slit: -400 * row_height, angle: 230 * degree }
  expect bar.pose(51) == Pose { past_slit: -398 * row_height, angle: 229 * degree }
  expect bar.pose(250) == Pose { past_slit: 0, angle: 30 * degree }
  expect bar.pose(260) == Pose { past_slit: 20 * row_height, angle: 20 * degree }
}

test "each notch is faster than the one before, and spins further clockwise" {
  for speed in -6..=6 {
    expect Runner { ..bar, speed }.pace() > Runner { ..bar, speed: speed - 1 }.pace()
  }

  for spin in -11..=12 {
    expect Runner { ..bar, spin }.turn() > Runner { ..bar, spin: spin - 1 }.turn()
  }
}

test "a setting stops at the ends of its slider" {
  var runner = bar
  runner.set(:lane, 1000)
  runner.set(:start, -1)
  expect runner == Runner { ..bar, lane: 47, start: 0 }
}
