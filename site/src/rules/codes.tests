test "a code reads back as its lineup" (first: Runner, second: Runner) {
  expect decode(encode([first, second])) == [first, second]
}

test "a code that has been shared keeps its meaning" {
  bar = Runner(:bar, 36, :red, lane: 10, start: 79, speed: -7, spin: 1, tilt: -2)
  expect decode("5A2a790da") == [bar]
}

test "a code that's empty, cut short, mistyped or out of range is refused" {
  expect decode(
    each(
      "",
      "5A2a790d",
      "5A2a790da5",
      "5A2a7!0da",
      "5A2a790é",
      "6A2a790da",
      "5Z2a790da",
      "5A2a800da",
    )
  ) is none
}

expect decode("5A2a790da".repeat(12))?.size == 12 and decode("5A2a790da".repeat(13)) is none
