// A challenge's link has this prefix after its "#", and then a ticket, which holds the lineup.
import ./codes { decode, encode, longest_code, most_runners }
import ./runners { Runner }

pub const challenge_prefix = "challenge/"

// The checksum comes first, so that a ticket which is cut short never looks like a bare code.
pub fn ticket_for(lineup: [Runner]) -> Text {
  require 1 <= lineup.size <= most_runners

  code = encode(lineup)
  "{checksum(code.bytes)}-{code}"
}

// The first version's tickets were bare codes, and people still have them.
pub fn read_ticket(ticket: Str) -> List<Runner>? {
  claim never panics

  (check, some(code)) = ticket.cut('-') else return decode(ticket)
  lineup = try decode(code)
  if check == "{checksum(code.bytes)}" { lineup } else { none }
}

spec fn weight(code: [u8], at: Int) -> Int { (at + 1) * code[at] }

// Later places weigh more, so it also notices two characters that are swapped.
fn checksum(code: [u8]) -> Int {
  require code.size <= longest_code
  claim result == range_list(0, code.size).sum(at => weight(code, at))
  claim 0 <= result < 10_000_000

  var sum = 0
  for at, byte in code { sum += (at + 1) * Int(byte) }

  sum
}

pub proof fn opens_as_sent(lineup: [Runner]) {
  require 1 <= lineup.size <= most_runners
  claim read_ticket(ticket_for(lineup)) == some(lineup)
  claim read_ticket(encode(lineup)) == some(lineup)

  codes.has_only_digits(encode(lineup))
}

proof fn cut_lowers_checksum(code: [u8], part: [u8]) {
  require part.size < code.size <= longest_code and part == code[..part.size]
  require every byte in code { byte > 0 }
  claim checksum(part) < checksum(code)

  sum_bounds(range_list(part.size, code.size), at => weight(code, at), 1, longest_code * 255)
}

spec fn differs_only_at(sent: [u8], received: [u8], at: Int) -> Bool {
  0 <= at < sent.size
    and received.size == sent.size
    and every place in 0..sent.size { (received[place] != sent[place]) == (place == at) }
}

proof fn slip_changes_checksum(code: [u8], other: [u8], at: Int) {
  require code.size <= longest_code and differs_only_at(code, other, at)
  claim checksum(other) != checksum(code)

  sum_differs_at(range_list(0, code.size), at, i => weight(code, i), i => weight(other, i))
}

pub proof fn refuses_any_cut(lineup: [Runner], received: Str) {
  require 1 <= lineup.size <= most_runners
  require received.size < ticket_for(lineup).size and ticket_for(lineup).starts_with(received)
  claim read_ticket(received) is none

  spec code = encode(lineup)
  spec check = "{checksum(code.bytes)}"
  codes.has_only_digits(code)
  prove check.size <= 7
  if received.cut('-') is (before, some(part)) {
    prove before == check
    cut_lowers_checksum(code.bytes, part.bytes)
  } else {
    prove received.size <= check.size
  }
}

pub proof fn refuses_any_slip(lineup: [Runner], received: Str, at: Int) {
  require 1 <= lineup.size <= most_runners
  require differs_only_at(ticket_for(lineup).bytes, received.bytes, at)
  claim read_ticket(received) is none

  spec code = encode(lineup)
  spec check = "{checksum(code.bytes)}"
  codes.has_only_digits(code)

  // With so short a checksum, a lost or early dash leaves a code that has part of a shape.
  prove 1 <= check.size <= 7
  if received.cut('-') is (before, some(rest)) and before.size == check.size {
    if at < check.size {
      prove rest == code and before != check
    } else {
      slip_changes_checksum(code.bytes, rest.bytes, at - check.size - 1)
    }
  }
}
