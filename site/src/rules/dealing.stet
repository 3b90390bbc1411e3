// The lineup that a puzzle starts with.
import ./colors { has_same_colors }
import ./pictures { Picture, picture_of }
import ./runners { Runner, Setting, rows_per_lane }
import ./twins { has_same_shapes }

// The lanes that shapes are dealt in, in turn. Neighbors get different ones, so that bars of one
// color don't run together. The horse has too many brown shapes for four lanes to keep apart.
table dealt_lanes(picture: Picture?) -> List<Int> {
  some(:horse) => [13, 30, 7, 38, 13, 20, 7, 35, 13, 41]
  else         => [13, 35, 7, 41]
}

const first_dealt_start = 13
const dealt_spread = 54

// The solution's shapes with none of its settings, spread along the top and the bottom in turn.
pub fn deal(solution: [Runner]) -> List<Runner> {
  claim has_same_shapes(result, solution) and has_same_colors(result, solution)
  claim never panics

  // A challenge with a gallery picture's very lineup is dealt as that picture is.
  lanes = dealt_lanes(picture_of(solution))
  List.filled_by(solution.size, position => {
    model = solution[position]
    var runner = Runner(model.shape, model.radius, model.color)
    margin = model.radius / rows_per_lane
    lane = lanes[position % lanes.size]
    runner.set(:lane, lane.clamp(Setting.lane.least + margin, Setting.lane.most - margin))
    runner.set(:start, first_dealt_start + position * dealt_spread / max(solution.size - 1, 1))
    runner
  })
}
