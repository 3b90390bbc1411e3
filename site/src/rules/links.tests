import ../helpers/samples { egg }

const teapot_parts: List<Runner> = [
  Runner(:ring, 40, :orange, lane: 26, start: 56),
  Runner(:bar, 52, :teal, lane: 29, start: 22, speed: -2, spin: -2, tilt: 4),
]

test "a ticket that has been shared keeps its meaning, with a checksum or without" {
  expect ticket_for(Challenge { lineup: teapot_parts }) == "12827-1E3q567cc5Q6t225ag"
  expect read_ticket(each("12827-1E3q567cc5Q6t225ag", "1E3q567cc5Q6t225ag"))
    == Challenge { lineup: teapot_parts }
}

test "a ticket that's lost its capitals or its checksum's digits, or has two swapped, is refused" {
  expect read_ticket(
    each("12827-1e3q567cc5q6t225ag", "-1E3q567cc5Q6t225ag", "12827-1E3q657cc5Q6t225ag", "-", "")
  ) is none
}

test "a named ticket that has been shared keeps its meaning" {
  sent = Challenge { lineup: egg, name: "Egg" }
  expect ticket_for(sent) == "n8195-0E2o404cc-456767"
  expect read_ticket("n8195-0E2o404cc-456767") == sent
}

test "a name arrives whole, and its ticket is refused if it's cut anywhere" {
  set_time_limit(120s)
  name = Name.of(each("Œuf <b>卵</b> 🥚 100%-#1", "🥚".repeat(40), "👩‍👩‍👧‍👦".repeat(40)))
  sent = Challenge { lineup: egg, name: name else panic("these are names") }
  ticket = ticket_for(sent)
  expect read_ticket(ticket) == sent
  for size in 0..ticket.size { expect read_ticket(ticket[..size]) is none }
}

test "a named ticket is refused if any character is changed to another letter or digit" {
  set_time_limit(120s)
  ticket = ticket_for(Challenge { lineup: egg, name: "Œuf <b>卵</b> 🥚 100%-#1" })
  for at in 0..ticket.size {
    for typed in "0123456789abcdefghijklmnopqrstuvwxyzABCDEFGHIJKLMNOPQRSTUVWXYZ".chars {
      received = "{ticket[..at]}{typed}{ticket[at + 1..]}"
      expect (read_ticket(received) is none) == (received != ticket)
    }
  }
}

test "a ticket is refused if the studio couldn't have given its name" {
  written = each("ff", "456", "2045", "78".repeat(41))
  expect read_ticket("n{seal("0E2o404cc-{written}")}") is none
}

test "the longest ticket opens, with twelve shapes and a name of 2,000 bytes" {
  name = Name.of("aa{"\u{301}".repeat(999)}") else panic("it has 2,000 bytes")
  sent = Challenge { lineup: List.filled(12, egg[0]), name }
  expect read_ticket(ticket_for(sent)) == sent
}
