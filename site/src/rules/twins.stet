// Twins are shapes of one kind and size. They can take each other's places, so a twin's number
// doesn't say which part of the picture it made.
import ./colors { differs_only_in_color }
import ./runners { Runner }

// The player chooses the colors and the settings, so a puzzle fixes only each shape's kind and
// size. Two of a lineup's shapes are twins if this is true of them.
pub fn is_same_shape(a: Runner, b: Runner) -> Bool { a.shape == b.shape and a.radius == b.radius }

pub fn has_same_shapes(lineup: [Runner], other: [Runner]) -> Bool {
  if lineup.size != other.size { return false }
  for position, runner in lineup {
    if not is_same_shape(runner, other[position]) { return false }
  }

  true
}

// The colors that a worse race must leave on a card, however it pairs the twins.
pub spec fn has_right_colors(
  kept: [Runner],
  was: [Runner],
  raced: [Runner],
  has_medal: Bool,
) -> Bool {
  every at, shape in was {
    if not has_twin(was, at) {
      kept[at].color == raced[at].color
    } else if not has_medal {
      kept[at].color == shape.color
    } else {
      every other in 0..raced.size {
        if stand_alone_together(was, at, raced, other) { kept[at].color == raced[other].color }
      }
    }
  }
}

spec fn has_twin(lineup: [Runner], at: Int) -> Bool {
  any other, twin in lineup { other != at and is_same_shape(twin, lineup[at]) }
}

// Whether two twins have one lane and start, and no other of their twins is there in either lineup.
spec fn stand_alone_together(card: [Runner], hung: Int, raced: [Runner], other: Int) -> Bool {
  (every at, shape in card { stands_in_for(shape, raced[other]) == (at == hung) })
    and (every at, shape in raced { stands_in_for(shape, card[hung]) == (at == other) })
}

spec fn stands_in_for(a: Runner, b: Runner) -> Bool {
  is_same_shape(a, b) and a.lane == b.lane and a.start == b.start
}

// A card, painted by a race that scored less.
pub fn repainted(card: [Runner], raced: [Runner], has_medal: Bool) -> List<Runner> {
  require has_same_shapes(card, raced)
  claim differs_only_in_color(result, card) and has_right_colors(result, card, raced, has_medal)

  partners = pair_nearest(card, raced)
  List.filled_by(card.size, at => {
    shape = card[at]
    is_alone = card.count(other => is_same_shape(other, shape)) == 1
    if is_alone or has_medal { Runner { ..shape, color: raced[partners[at]].color } } else { shape }
  })
}

// The nearer pair comes first, and ties go by the card's shape and then by the race's.
fn rank(card: [Runner], hung: Int, raced: [Runner], partner: Int) -> (Int, Int, Int) {
  (a, b) = (card[hung], raced[partner])
  ((a.lane - b.lane).abs() + (a.start - b.start).abs(), hung, partner)
}

// Whether a shape and its rival's partner were kept apart by an earlier pair, which took one of
// them.
spec fn was_fair(card: [Runner], raced: [Runner], partners: [Int], hung: Int, rival: Int) -> Bool {
  passed_over = rank(card, hung, raced, partners[rival])
  rank(card, hung, raced, partners[hung]) <= passed_over
    or rank(card, rival, raced, partners[rival]) <= passed_over
}

// Gives each of the card's shapes the position of its partner in the race.
fn pair_nearest(card: [Runner], raced: [Runner]) -> List<Int> {
  require has_same_shapes(card, raced)
  claim is_permutation(result, range_list(0, card.size))
  claim every hung, partner in result { is_same_shape(card[hung], raced[partner]) }
  claim every hung, shape in card {
    every rival, twin in card {
      if is_same_shape(shape, twin) { was_fair(card, raced, result, hung, rival) }
    }
  }

  // Until they're paired, shapes have the partners that are left, so that there's one for each.
  var partners = List.filled_by(card.size, at => at), is_paired = List.filled(card.size, false)
  loop {
    invariant every hung, shape in card {
      every rival, twin in card {
        if is_same_shape(shape, twin) and is_paired[hung] {
          if is_paired[rival] {
            was_fair(card, raced, partners, hung, rival)
          } else {
            rank(card, hung, raced, partners[hung]) <= rank(card, hung, raced, partners[rival])
              and rank(card, hung, raced, partners[hung])
                <= rank(card, rival, raced, partners[hung])
          }
        }
      }
    }

    pairs = open_pairs(card, is_paired)
    (next, giver) = pairs.min_by(((a, b)) => rank(card, a, raced, partners[b])) else return partners

    partners.swap(next, giver)
    is_paired[next] = true
  }
}

// The position of each unpaired shape, with that of each unpaired one that could give it a partner,
// which may be itself.
fn open_pairs(card: [Runner], is_paired: [Bool]) -> List<(Int, Int)> {
  require is_paired.size == card.size
  claim every (hung, giver) in result { can_pair(card, is_paired, hung, giver) }
  claim every hung in 0..card.size {
    every giver in 0..card.size {
      if can_pair(card, is_paired, hung, giver) { result.has((hung, giver)) }
    }
  }

  left = List.filled_by(card.size, at => at).filter(at => not is_paired[at])
  all_pairs = left.flat_map(hung => left.map(giver => (hung, giver)))
  prove every hung in left {
    every giver in left { all_pairs.has((hung, giver)) }
  }

  all_pairs.filter(((hung, giver)) => is_same_shape(card[hung], card[giver]))
}

spec fn can_pair(card: [Runner], is_paired: [Bool], hung: Int, giver: Int) -> Bool {
  0 <= hung < card.size
    and 0 <= giver < card.size
    and not is_paired[hung]
    and not is_paired[giver]
    and is_same_shape(card[hung], card[giver])
}
