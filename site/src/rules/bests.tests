// Only the speed of the saucer's disc is changed, and the lowest notch is the right one.
fn saucer_at(speed: Int) -> List<Runner> {
  var lineup = solution(:saucer)
  lineup[1].set(:speed, speed)
  lineup
}

test "the best of three races is kept, in whatever order they're run" {
  var best = Best()
  speeds = [each(-7, -6, 0), each(-7, -6, 0), each(-7, -6, 0)]
  for speed in speeds { best.enter(:saucer, saucer_at(speed)) }
  expect best.lineup(:saucer) == speeds.min().map(saucer_at) and best.lineup(:horse) is none
}

test "a tie leaves the earlier photograph hanging" {
  var best = Best(), twin = solution(:saucer)
  twin[1].set(:tilt, 3)
  best.enter(:saucer, solution(:saucer))
  best.enter(:saucer, twin)
  expect best.lineup(:saucer) == solution(:saucer)
}

test "a better likeness from other shapes doesn't wipe out a record" {
  var best = Best()
  best.enter(:saucer, saucer_at(-6))
  best.enter(:saucer, solution(:saucer).reversed())
  expect best.lineup(:saucer) == saucer_at(-6)
}

test "a damaged record gives way to any race" {
  var best = Best { codes: Map.of(["saucer"], name => ("{name}", "nonsense")) }
  best.enter(:saucer, saucer_at(6))
  expect best.lineup(:saucer) == saucer_at(6)
}

fn with_red_dome(take lineup: List<Runner>) -> List<Runner> {
  lineup[0].color = :red
  lineup
}

test "a race in new colors paints the record, which keeps the better settings" {
  var best = Best()
  speed = each(-7, -6, 0)
  best.enter(:saucer, saucer_at(-6))
  best.enter(:saucer, with_red_dome(saucer_at(speed)))
  expected = with_red_dome(saucer_at(min(speed, -6)))
  expect best.lineup(:saucer) == expected
  expect record_after(encode(saucer_at(-6)), with_red_dome(saucer_at(speed)), solution(:saucer))
    == encode(expected)
}

test "a tie in new colors hangs as it was raced, though the legs have swapped places" {
  var best = Best(), raced = solution(:dinosaur)
  best.enter(:dinosaur, raced)
  raced.swap(0, 1)
  raced[0].color = :red
  best.enter(:dinosaur, raced)
  expect best.lineup(:dinosaur) == raced
}

test "a race with other shapes doesn't paint the record" {
  var best = Best()
  best.enter(:saucer, saucer_at(-6))
  best.enter(:saucer, each(solution(:saucer).reversed(), solution(:horse), List<Runner>()))
  expect best.lineup(:saucer) == saucer_at(-6)
}
