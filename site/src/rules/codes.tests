test "a code reads back as its lineup" (first: Runner, second: Runner) {
  expect decode(encode([first, second])) == [first, second]
}

test "a code that has been shared keeps its meaning" {
  bar = Runner(:bar, 36, :red, lane: 10, start: 79, speed: -7, spin: 1, tilt: -2)
  expect decode("5A2a790da") == [bar]
}

test "every shape, color and digit keeps its place in codes that have been shared" {
  shapes = List.filled_by(6, digit => decode("{digit}A2a790da")?.first()?.shape.name else "?")
  expect shapes.join(" ") == "disc ring dome square triangle bar"

  colors = List.filled_by(10, digit => decode("5A{digit}a790da")?.first()?.color.name else "?")
  expect colors.join(" ") == "coal brown red orange yellow green teal blue purple pink"

  radii = List.filled_by(53, step => encode([Runner(:disc, step + 8, :coal)])[1])
  expect radii == "89abcdefghijklmnopqrstuvwxyzABCDEFGHIJKLMNOPQRSTUVWXY".bytes
}

test "each setting keeps its lowest notch and its highest in codes that have been shared" {
  expect decode("080100000" + "5Y9L79doo") == [
    Runner(:disc, 8, :coal, lane: 1, start: 0, speed: -7, spin: -12, tilt: -12),
    Runner(:bar, 60, :pink, lane: 47, start: 79, speed: 6, spin: 12, tilt: 12),
  ]
}

test "a code that's empty, cut short, mistyped or out of range is refused" {
  expect decode(
    each(
      "",
      "5A2a790d",
      "5A2a790da5",
      "5A2a7!0da",
      "5A2a790é",
      "6A2a790da",
      "5Z2a790da",
      "5A2a800da",
      "5A2a0z0da",
    )
  ) is none
}

expect decode("5A2a790da".repeat(12))?.size == 12 and decode("5A2a790da".repeat(13)) is none
