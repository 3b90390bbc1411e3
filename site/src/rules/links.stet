// A challenge's link ends with a ticket, which holds the lineup and its name. People have three
// kinds of ticket: "CODE", "CHECKSUM-CODE" and "nCHECKSUM-CODE-NAME".
import codec
import ./codes { decode, encode, longest_code, most_runners }
import ./names { Name }
import ./runners { Runner }

// No code begins with this, so a long name's checksum can't be taken for one when it's cut short.
const named_mark = "n"

pub data Challenge { lineup: List<Runner>, name: Name = "" }

pub fn ticket_for(sent: Challenge) -> Text {
  require 1 <= sent.lineup.size <= most_runners

  if sent.name.is_empty() { return seal(encode(sent.lineup)) }
  "{named_mark}{seal(named_body(sent))}"
}

fn named_body(sent: Challenge) -> Text { "{encode(sent.lineup)}-{codec.hex(sent.name)}" }

pub fn read_ticket(ticket: Str) -> Challenge? {
  claim never panics

  if ticket.strip_prefix(named_mark) is some(sealed) { return read_named(try unseal(sealed)) }
  code = if ticket.has('-') { try unseal(ticket) } else { ticket }
  Challenge { lineup: try decode(code) }
}

fn read_named(body: Str) -> Challenge? {
  (code, some(written)) = body.cut('-') else return none
  name = try codec.from_hex(written)
  Challenge { lineup: try decode(code), name: try Name.of(try name.utf8()) }
}

// The checksum comes first, so that a ticket which is cut short never looks like a bare code.
fn seal(body: Str) -> Text { "{checksum(body.bytes)}-{body}" }

fn unseal(sealed: Str) -> Str? {
  (check, some(body)) = sealed.cut('-') else return none
  if check == "{checksum(body.bytes)}" { body } else { none }
}

spec fn weight(body: [u8], at: Int) -> Int { (at + 1) * body[at] }

// Later places weigh more, so it also notices two characters that are swapped. It's wide enough
// for any text, since a link can be of any length.
fn checksum(body: [u8]) -> i128 {
  claim result == range_list(0, body.size).sum(at => weight(body, at))
  claim 0 <= result <= 255 * body.size * body.size
  claim if body.size <= longest_code { result < 10_000_000 }

  var sum: i128 = 0
  for at, byte in body { sum += i128(at + 1) * byte }

  sum
}

pub proof fn opens_as_sent(sent: Challenge) {
  require 1 <= sent.lineup.size <= most_runners
  claim read_ticket(ticket_for(sent)) == some(sent)
  claim read_ticket(encode(sent.lineup)) == some(Challenge { lineup: sent.lineup })

  codes.has_only_digits(encode(sent.lineup))
}

// Chat programs leave such a link whole.
pub proof fn has_plain_characters(sent: Challenge) {
  require 1 <= sent.lineup.size <= most_runners
  claim every byte in ticket_for(sent).bytes { codes.is_alphanumeric(byte) or byte == '-' }

  codes.has_only_digits(encode(sent.lineup))
}

proof fn cut_lowers_checksum(body: [u8], part: [u8]) {
  require part.size < body.size and part == body[..part.size]
  require every byte in body { byte > 0 }
  claim checksum(part) < checksum(body)

  sum_bounds(range_list(part.size, body.size), at => weight(body, at), 1, body.size * 255)
}

spec fn differs_only_at(sent: [u8], received: [u8], at: Int) -> Bool {
  0 <= at < sent.size
    and received.size == sent.size
    and every place in 0..sent.size { (received[place] != sent[place]) == (place == at) }
}

proof fn slip_changes_checksum(body: [u8], other: [u8], at: Int) {
  require differs_only_at(body, other, at)
  claim checksum(other) != checksum(body)

  sum_differs_at(range_list(0, body.size), at, i => weight(body, i), i => weight(other, i))
}

proof fn cut_breaks_seal(body: Str, received: Str) {
  require every byte in body.bytes { byte > 0 }
  require received.size < seal(body).size and seal(body).starts_with(received)
  claim unseal(received) is none

  if received.cut('-') is (before, some(part)) {
    prove before == "{checksum(body.bytes)}"
    cut_lowers_checksum(body.bytes, part.bytes)
  }
}

// Only a slip that moves the first dash can get past the checksum.
proof fn slip_breaks_seal(body: Str, received: Str, at: Int) {
  require differs_only_at(seal(body).bytes, received.bytes, at)

  spec dash = "{checksum(body.bytes)}".size
  claim unseal(received) is none or at == dash or (at < dash and received.bytes[at] == '-')

  if received.cut('-') is (before, some(rest)) and before.size == dash {
    if at > dash { slip_changes_checksum(body.bytes, rest.bytes, at - dash - 1) }
  }
}

pub proof fn refuses_any_cut(sent: Challenge, received: Str) {
  require 1 <= sent.lineup.size <= most_runners
  require received.size < ticket_for(sent).size and ticket_for(sent).starts_with(received)
  claim read_ticket(received) is none

  spec code = encode(sent.lineup)
  codes.has_only_digits(code)
  if sent.name.is_empty() {
    prove "{checksum(code.bytes)}".size <= 7
    cut_breaks_seal(code, received)
  } else if received.strip_prefix(named_mark) is some(sealed) {
    cut_breaks_seal(named_body(sent), sealed)
  }
}

proof fn needs_mark(received: Str, first: Int, second: Int) {
  require 0 <= first < second < received.size and not received.starts_with(named_mark)
  require received.bytes[first] == '-' and received.bytes[second] == '-'
  claim read_ticket(received) is none

  if received.cut('-') is (before, some(rest)) { codes.has_only_digits(rest) }
}

proof fn refuses_unnamed_slip(code: Str, received: Str, at: Int) {
  require decode(code) is not none and differs_only_at(seal(code).bytes, received.bytes, at)
  claim read_ticket(received) is none

  spec dash = "{checksum(code.bytes)}".size
  codes.has_only_digits(code)
  slip_breaks_seal(code, received, at)

  // With so short a checksum, a lost dash leaves a code that has part of a shape.
  prove code.size <= longest_code
  prove 1 <= dash <= 7
}

proof fn refuses_named_slip(sent: Challenge, sealed: Str, at: Int) {
  require 1 <= sent.lineup.size <= most_runners
  require differs_only_at(seal(named_body(sent)).bytes, sealed.bytes, at)
  claim if unseal(sealed) is some(body) { read_named(body) is none }

  codes.has_only_digits(encode(sent.lineup))
  slip_breaks_seal(named_body(sent), sealed, at)

  // A lost dash leaves a body with no name, and an early one leaves a dash in the name.
  if unseal(sealed) is some(body) and body.cut('-') is (_, some(written)) { prove written.has('-') }
}

pub proof fn refuses_any_slip(sent: Challenge, received: Str, at: Int) {
  require 1 <= sent.lineup.size <= most_runners
  require differs_only_at(ticket_for(sent).bytes, received.bytes, at)
  claim read_ticket(received) is none

  spec code = encode(sent.lineup)
  if sent.name.is_empty() {
    refuses_unnamed_slip(code, received, at)
  } else if received.strip_prefix(named_mark) is some(sealed) {
    refuses_named_slip(sent, sealed, at - 1)
  } else {
    spec dash = 1 + "{checksum(named_body(sent).bytes)}".size
    needs_mark(received, dash, dash + 1 + code.size)
  }
}
