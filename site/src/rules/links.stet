// A challenge's link has this prefix after its "#", and then a ticket, which holds the lineup.
import ./codes { decode, encode, most_runners }
import ./runners { Runner }

pub const challenge_prefix = "challenge/"

pub fn ticket_for(lineup: [Runner]) -> Text {
  require 1 <= lineup.size <= most_runners

  encode(lineup)
}

pub fn read_ticket(ticket: Str) -> List<Runner>? {
  claim never panics

  decode(ticket)
}

pub proof fn opens_as_sent(lineup: [Runner]) {
  require 1 <= lineup.size <= most_runners
  claim read_ticket(ticket_for(lineup)) == some(lineup)

  // The first version's tickets were bare codes, and people still have them.
  claim read_ticket(encode(lineup)) == some(lineup)
}

pub proof fn refuses_any_cut(lineup: [Runner], received: Str) {
  require 1 <= lineup.size <= most_runners
  require received.size < ticket_for(lineup).size and ticket_for(lineup).starts_with(received)
  claim read_ticket(received) is none
}

spec fn differs_only_at(sent: [u8], received: [u8], at: Int) -> Bool {
  0 <= at < sent.size
    and received.size == sent.size
    and every place in 0..sent.size { (received[place] != sent[place]) == (place == at) }
}

pub proof fn refuses_any_slip(lineup: [Runner], received: Str, at: Int) {
  require 1 <= lineup.size <= most_runners
  require differs_only_at(ticket_for(lineup).bytes, received.bytes, at)
  claim read_ticket(received) is none
}
