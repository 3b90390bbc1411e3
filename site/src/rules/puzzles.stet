// A target is always the photograph of some lineup, and the player gets that lineup's shapes. That
// is why every target can be made.
import ./camera { preview }
import ./codes { decode }
import ./judge { Score, Silhouette, compare, perfect, silhouette }
import ./runners { Runner, Setting, rows_per_lane }

// Neighbors get different lanes, so that bars of one color don't run together.
const dealt_lanes = [13, 35, 7, 41]
const first_dealt_start = 13
const dealt_spread = 54

pub fn silhouette_of(lineup: [Runner]) -> Silhouette { silhouette(preview(lineup)) }

pub fn score_of(lineup: [Runner], solution: [Runner]) -> Score {
  compare(silhouette_of(lineup), silhouette_of(solution)).score()
}

// The solution's shapes with none of its settings, spread along the top and the bottom in turn.
pub fn deal(solution: [Runner]) -> List<Runner> {
  claim has_same_shapes(result, solution)

  List.filled_by(solution.size, position => {
    model = solution[position]
    var runner = Runner(model.shape, model.radius, model.color)
    margin = model.radius / rows_per_lane
    lane = dealt_lanes[position % dealt_lanes.size]
    runner.set(:lane, lane.clamp(Setting.lane.least + margin, Setting.lane.most - margin))
    runner.set(:start, first_dealt_start + position * dealt_spread / max(solution.size - 1, 1))
    runner
  })
}

// A saved attempt is no use if it's damaged, or was made with other shapes.
pub fn restore(code: Str, solution: [Runner]) -> List<Runner>? {
  claim if result is some(lineup) { has_same_shapes(lineup, solution) }

  saved = try decode(code)
  if has_same_shapes(saved, solution) { saved } else { none }
}

pub fn has_same_shapes(lineup: [Runner], other: [Runner]) -> Bool {
  if lineup.size != other.size { return false }
  for position, runner in lineup {
    if not is_same_shape(runner, other[position]) { return false }
  }

  true
}

pub fn is_same_shape(a: Runner, b: Runner) -> Bool {
  a.shape == b.shape and a.radius == b.radius and a.color == b.color
}

// The runner after each of its five sliders has been moved to where the model has it.
spec fn set_like(runner: Runner, model: Runner) -> Runner {
  var moved = runner
  moved.set(:speed, model.speed)
  moved.set(:spin, model.spin)
  moved.set(:tilt, model.tilt)
  moved.set(:lane, model.lane)
  moved.set(:start, model.start)
  moved
}

// From the deal, or wherever the player has got to since, the sliders can reach a perfect score.
pub proof fn can_be_made(solution: [Runner], lineup: [Runner]) {
  require has_same_shapes(lineup, solution)
  claim every position, model in solution { set_like(lineup[position], model) == model }
  claim compare(silhouette_of(solution), silhouette_of(solution)).score() == perfect

  judge.only_a_match_is_perfect(silhouette_of(solution), silhouette_of(solution))
}
