// A target is always the photograph of some lineup, and the player gets that lineup's shapes. That
// is why every target can be made.
import ./camera { columns, first_tick, preview, rows }
import ./codes { decode }
import ./colors { has_same_colors }
import ./judge { Score, Silhouette, is_overlap, perfect, score_photo, silhouette }
import ./runners { Runner, Setting, rows_per_lane }
import ./solutions
import ./twins { has_same_shapes }

// Neighbors get different lanes, so that bars of one color don't run together.
const dealt_lanes = [13, 35, 7, 41]

// The horse has too many brown shapes for those lanes to keep apart.
const horse_lanes = [13, 30, 7, 38, 13, 20, 7, 35, 13, 41]

const first_dealt_start = 13
const dealt_spread = 54

// Whether the runner is over the slit at one of a silhouette's points.
spec fn marks(runner: Runner, point: Int) -> Bool {
  runner.covers(runner.pose(first_tick + point / rows), point % rows)
}

pub fn silhouette_of(lineup: [Runner]) -> Silhouette {
  claim every point in 0..columns * rows {
    result[point] == any runner in lineup { marks(runner, point) }
  }

  silhouette(preview(lineup))
}

pub fn score_of(lineup: [Runner], solution: [Runner]) -> Score {
  claim is_overlap(result, silhouette_of(lineup), silhouette_of(solution))
  claim (result == perfect) == (silhouette_of(lineup) == silhouette_of(solution))
  claim never panics
  claim terminates

  score_photo(preview(lineup), silhouette_of(solution))
}

// Whether each runner is among the others with all of its settings, in any color.
spec fn is_among(lineup: [Runner], others: [Runner]) -> Bool {
  every runner in lineup {
    any other in others { runner == Runner { ..other, color: runner.color } }
  }
}

// Nobody gains or loses by how a silhouette was made, such as by its colors or which is in front.
pub proof fn only_silhouettes_count(lineup: [Runner], other: [Runner], solution: [Runner]) {
  claim if silhouette_of(lineup) == silhouette_of(other) {
    score_of(lineup, solution) == score_of(other, solution)
  }

  claim if is_among(lineup, other) and is_among(other, lineup) {
    silhouette_of(lineup) == silhouette_of(other)
  }
}

// The solution's shapes with none of its settings, spread along the top and the bottom in turn.
pub fn deal(solution: [Runner]) -> List<Runner> {
  claim has_same_shapes(result, solution) and has_same_colors(result, solution)
  claim never panics

  lanes = if solution == solutions.horse { horse_lanes[..] } else { dealt_lanes[..] }
  List.filled_by(solution.size, position => {
    model = solution[position]
    var runner = Runner(model.shape, model.radius, model.color)
    margin = model.radius / rows_per_lane
    lane = lanes[position % lanes.size]
    runner.set(:lane, lane.clamp(Setting.lane.least + margin, Setting.lane.most - margin))
    runner.set(:start, first_dealt_start + position * dealt_spread / max(solution.size - 1, 1))
    runner
  })
}

// A saved attempt is no use if it's damaged, or was made with other shapes.
pub fn restore(code: Str, solution: [Runner]) -> List<Runner>? {
  claim if result is some(lineup) { has_same_shapes(lineup, solution) and decode(code) == lineup }
  claim if decode(code) is some(lineup) and has_same_shapes(lineup, solution) { result == lineup }

  saved = try decode(code)
  if has_same_shapes(saved, solution) { saved } else { none }
}

spec fn with_notch(runner: Runner, setting: Setting, notch: Int) -> Runner {
  var moved = runner
  moved.set(setting, notch)
  moved
}

// The page disables a slider that doesn't affect the runner.
spec fn slid(runner: Runner, setting: Setting, notch: Int) -> Runner {
  if runner.is_affected_by(setting) { with_notch(runner, setting, notch) } else { runner }
}

spec fn set_like(runner: Runner, model: Runner) -> Runner {
  var moved = slid(runner, :speed, model.speed)
  moved = slid(moved, :spin, model.spin)
  moved = slid(moved, :tilt, model.tilt)
  moved = slid(moved, :lane, model.lane)
  slid(moved, :start, model.start)
}

// Start from the deal, or from wherever the player has got to since, and move each slider that the
// page offers to where the solution has it. The lineup that's reached has the target's photograph.
pub proof fn can_be_made(solution: [Runner], lineup: [Runner]) {
  require has_same_shapes(lineup, solution)

  spec reached = range_list(0, lineup.size).map(at => set_like(lineup[at], solution[at]))
  claim preview(reached) == preview(solution)
  claim score_of(reached, solution) == perfect

  camera.depends_only_on_images(reached, solution)
}

// A slider that the page withholds couldn't have changed the photograph.
pub proof fn withholds_nothing(lineup: [Runner], position: Int, setting: Setting, notch: Int) {
  require 0 <= position < lineup.size and not lineup[position].is_affected_by(setting)

  spec changed = lineup.with_item_at(position, with_notch(lineup[position], setting, notch))
  claim preview(changed) == preview(lineup)

  camera.depends_only_on_images(changed, lineup)
}
