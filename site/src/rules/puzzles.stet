// The proof that every target can be made. A target is always the photograph of some lineup, and
// the player gets that lineup's shapes.
import ./camera { preview }
import ./judge { perfect }
import ./runners { Runner, Setting }
import ./scoring { score_of }
import ./twins { has_same_shapes }

spec fn with_notch(runner: Runner, setting: Setting, notch: Int) -> Runner {
  var moved = runner
  moved.set(setting, notch)
  moved
}

// The page disables a slider that doesn't affect the runner.
spec fn slid(runner: Runner, setting: Setting, notch: Int) -> Runner {
  if runner.is_affected_by(setting) { with_notch(runner, setting, notch) } else { runner }
}

spec fn set_like(runner: Runner, model: Runner) -> Runner {
  var moved = slid(runner, :speed, model.speed)
  moved = slid(moved, :spin, model.spin)
  moved = slid(moved, :tilt, model.tilt)
  moved = slid(moved, :lane, model.lane)
  slid(moved, :start, model.start)
}

// Start from the deal, or from wherever the player has got to since, and move each slider that the
// page offers to where the solution has it. The lineup that's reached has the target's photograph.
pub proof fn can_be_made(solution: [Runner], lineup: [Runner]) {
  require has_same_shapes(lineup, solution)

  spec reached = range_list(0, lineup.size).map(at => set_like(lineup[at], solution[at]))
  claim preview(reached) == preview(solution)
  claim score_of(reached, solution) == perfect

  camera.depends_only_on_images(reached, solution)
}

// A slider that the page withholds couldn't have changed the photograph.
pub proof fn withholds_nothing(lineup: [Runner], position: Int, setting: Setting, notch: Int) {
  require 0 <= position < lineup.size and not lineup[position].is_affected_by(setting)

  spec changed = lineup.with_item_at(position, with_notch(lineup[position], setting, notch))
  claim preview(changed) == preview(lineup)

  camera.depends_only_on_images(changed, lineup)
}
