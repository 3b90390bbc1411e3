const teapot_parts: List<Runner> = [
  Runner(:ring, 40, :orange, lane: 26, start: 56),
  Runner(:bar, 52, :teal, lane: 29, start: 22, speed: -2, spin: -2, tilt: 4),
]

test "a ticket that has been shared keeps its meaning, with a checksum or without" {
  expect ticket_for(teapot_parts) == "12827-1E3q567cc5Q6t225ag"
  expect read_ticket(each("12827-1E3q567cc5Q6t225ag", "1E3q567cc5Q6t225ag")) == teapot_parts
}

test "a ticket that's lost its capitals or its checksum's digits, or has two swapped, is refused" {
  expect read_ticket(
    each("12827-1e3q567cc5q6t225ag", "-1E3q567cc5Q6t225ag", "12827-1E3q657cc5Q6t225ag", "-", "")
  ) is none
}
