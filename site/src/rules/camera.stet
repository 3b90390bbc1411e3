// The finish-line camera. It takes one slice of the slit at each tick, and lays them side by side.
import ./runners { Runner, run_up }

pub const columns = 400
pub const rows = 240

// The camera starts as the earliest possible runner has its center on the slit.
pub const first_tick = run_up
pub const last_tick = first_tick + columns - 1

// What's seen at each row of the slit. That's a position in the lineup, or else `nobody`.
pub type Slice = List<Int>
pub const nobody = -1

pub type Photo = List<Slice>

// Whether `seen` is the truth about this row of the slit at this tick. Where runners overlap, the
// one that's later in the lineup is in front.
pub spec fn is_seen(lineup: [Runner], tick: Int, row: Int, seen: Int) -> Bool {
  nobody <= seen < lineup.size
    and (seen == nobody or lineup[seen].covers(lineup[seen].pose(tick), row))
    and every front in seen + 1..lineup.size {
      not lineup[front].covers(lineup[front].pose(tick), row)
    }
}

pub fn expose(lineup: [Runner], tick: Int) -> Slice {
  claim result.size == rows
  claim every row in 0..rows { is_seen(lineup, tick, row, result[row]) }

  var slice = List.filled(rows, nobody)
  for position, runner in lineup {
    invariant every row in 0..rows { is_seen(lineup[..position], tick, row, slice[row]) }

    expose_runner(edit slice, runner, position, tick)
  }

  slice
}

// This looks only at the rows that the runner can reach, which keeps dragging smooth.
fn expose_runner(edit slice: Slice, runner: Runner, position: Int, tick: Int) {
  claim slice.size == old slice.size
  claim every row in 0..slice.size {
    slice[row] == if runner.covers(runner.pose(tick), row) { position } else { (old slice)[row] }
  }

  require slice.size == rows

  pose = runner.pose(tick)
  if not runner.is_near_slit(pose) { return }
  for row in max(runner.row() - runner.radius, 0)..min(runner.row() + runner.radius, rows) {
    if runner.covers(pose, row) { slice[row] = position }
  }
}

// The whole photograph at once, without running the race.
pub fn preview(lineup: [Runner]) -> Photo {
  claim result.size == columns
  claim every column in 0..columns { result[column] == expose(lineup, first_tick + column) }
  claim never panics
  claim terminates

  List.filled_by(columns, column => expose(lineup, first_tick + column))
}

// Nothing that crosses the slit goes unrecorded, and an empty slit leaves no mark.
pub proof fn misses_and_invents_nothing(lineup: [Runner], column: Int, row: Int) {
  require 0 <= column < columns and 0 <= row < rows
  claim (preview(lineup)[column][row] != nobody)
    == any runner in lineup { runner.covers(runner.pose(first_tick + column), row) }
}

// Whether two runners cover the same rows of the slit at each tick that's photographed.
spec fn has_same_image(runner: Runner, other: Runner) -> Bool {
  every tick in first_tick..last_tick + 1 {
    every row in 0..rows {
      runner.covers(runner.pose(tick), row) == other.covers(other.pose(tick), row)
    }
  }
}

pub proof fn depends_only_on_images(lineup: [Runner], other: [Runner]) {
  require lineup.size == other.size
  require every position, runner in lineup { has_same_image(runner, other[position]) }
  claim preview(lineup) == preview(other)
}
