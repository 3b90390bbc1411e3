import ./runners { Color }
import ./shapes { Shape }

// Only the speed of the saucer's disc is changed, and the lowest notch is the right one.
fn saucer_at(speed: Int) -> List<Runner> {
  var lineup = solution(:saucer)
  lineup[1].set(:speed, speed)
  lineup
}

test "the best of three races is kept, in whatever order they're run" {
  var best = Best()
  speeds = [each(-7, -6, 0), each(-7, -6, 0), each(-7, -6, 0)]
  for speed in speeds { best.enter(:saucer, saucer_at(speed)) }
  expect best.lineup(:saucer) == speeds.min().map(saucer_at) and best.lineup(:horse) is none
}

test "a tie hangs as it was raced, even in the same colors" {
  var best = Best(), twin = solution(:saucer)
  twin[1].set(:tilt, 3)
  best.enter(:saucer, solution(:saucer))
  best.enter(:saucer, twin)
  expect best.lineup(:saucer) == twin
}

test "a better likeness from other shapes doesn't wipe out a record" {
  var best = Best()
  best.enter(:saucer, saucer_at(-6))
  best.enter(:saucer, solution(:saucer).reversed())
  expect best.lineup(:saucer) == saucer_at(-6)
}

test "a damaged record gives way to any race" {
  var best = Best { codes: Map.of(["saucer"], name => ("{name}", "nonsense")) }
  best.enter(:saucer, saucer_at(6))
  expect best.lineup(:saucer) == saucer_at(6)
}

fn with_red_dome(take lineup: List<Runner>) -> List<Runner> {
  lineup[0].color = :red
  lineup
}

test "a race in new colors paints the record, which keeps the better settings" {
  var best = Best()
  speed = each(-7, -6, 0)
  best.enter(:saucer, saucer_at(-6))
  best.enter(:saucer, with_red_dome(saucer_at(speed)))
  expected = with_red_dome(saucer_at(min(speed, -6)))
  expect best.lineup(:saucer) == expected
  expect record_after(encode(saucer_at(-6)), with_red_dome(saucer_at(speed)), solution(:saucer))
    == encode(expected)
}

test "a tie in new colors hangs as it was raced, though the legs have swapped places" {
  var best = Best(), raced = solution(:dinosaur)
  best.enter(:dinosaur, raced)
  raced.swap(0, 1)
  raced[0].color = :red
  best.enter(:dinosaur, raced)
  expect best.lineup(:dinosaur) == raced
}

test "a race with other shapes doesn't paint the record" {
  var best = Best()
  best.enter(:saucer, saucer_at(-6))
  best.enter(:saucer, each(solution(:saucer).reversed(), solution(:horse), List<Runner>()))
  expect best.lineup(:saucer) == saucer_at(-6)
}

type Notch = Int where 0 <= it <= 3

// A small shape, where a card has it and where a race has it. With so few kinds, sizes and places,
// most have twins, and many pairs are equally near.
data Speck { is_ring: Bool, is_large: Bool, hung: (Notch, Notch), raced: (Notch, Notch) }

fn Speck.at(self, place: (Notch, Notch), color: Color) -> Runner {
  shape: Shape = if @is_ring { :ring } else { :disc }
  Runner(shape, if @is_large { 9 } else { 8 }, color, lane: 2 + place.0, start: 5 + place.1)
}

// The rule for a worse race, as README.md gives it.
fn repainted_by_hand(card: List<Runner>, raced: [Runner], has_medal: Bool) -> List<Runner> {
  var repainted = copy card, paired_hung = Set<Int>(), paired_raced = Set<Int>()
  for notches in 0..=46 + 79 {
    for hung, shape in card {
      kin = card.count(other => (other.shape, other.radius) == (shape.shape, shape.radius))
      if kin > 1 and not has_medal { continue }
      for at, other in raced {
        if (other.shape, other.radius) != (shape.shape, shape.radius) { continue }
        if (other.lane - shape.lane).abs() + (other.start - shape.start).abs() != notches {
          continue
        }

        if paired_hung.has(hung) or paired_raced.has(at) { continue }
        repainted[hung].color = other.color
        paired_hung.add(hung)
        paired_raced.add(at)
      }
    }
  }

  repainted
}

test "a card is painted by the rule, wherever its twins and the race's are" (
  specks: [Speck; 5],
  is_repainted: Bool,
) {
  set_time_limit(120s)

  // The body is most of the picture, so its lane decides the medal.
  body = Runner(:square, 60, :pink, speed: -7)
  (lane, has_medal) = each((24, true), (25, true), (40, false))
  card = List.filled_by(5, at => specks[at].at(specks[at].hung, Color.all[at])) + [body]
  first_color = if is_repainted { 5 } else { 0 }
  raced = List.filled_by(5, at => specks[at].at(specks[at].raced, Color.all[first_color + at]))
    + [Runner { ..body, lane, color: :teal }]

  score = score_of(raced, card)
  expect (score >= 700) == has_medal
  expect holder_after(card, raced, card)
    == if score == 1000 { raced } else { repainted_by_hand(card, raced, has_medal) }
}
