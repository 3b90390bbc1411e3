// Only the speed of the saucer's disc is changed, and the lowest notch is the right one.
fn saucer_at(speed: Int) -> List<Runner> {
  var lineup = solution(:saucer)
  lineup[1].set(:speed, speed)
  lineup
}

test "the best of three races is kept, in whatever order they're run" {
  var best = Best()
  speeds = [each(-7, -6, 0), each(-7, -6, 0), each(-7, -6, 0)]
  for speed in speeds { best.enter(:saucer, saucer_at(speed)) }
  expect best.lineup(:saucer) == speeds.min().map(saucer_at) and best.lineup(:horse) is none
}

test "a tie leaves the earlier photograph hanging" {
  var best = Best(), twin = solution(:saucer)
  twin[1].set(:tilt, 3)
  best.enter(:saucer, solution(:saucer))
  best.enter(:saucer, twin)
  expect best.lineup(:saucer) == solution(:saucer)
}

test "a better likeness from other shapes doesn't wipe out a record" {
  var best = Best()
  best.enter(:saucer, saucer_at(-6))
  best.enter(:saucer, solution(:saucer).reversed())
  expect best.lineup(:saucer) == saucer_at(-6)
}

test "a damaged record gives way to any race" {
  var best = Best { codes: Map.of(["saucer"], name => ("{name}", "nonsense")) }
  best.enter(:saucer, saucer_at(6))
  expect best.lineup(:saucer) == saucer_at(6)
}
