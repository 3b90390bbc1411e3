// Dragging an image on the photograph, which sets its runner's lane and start.
import ./camera { Photo, columns, first_tick, nobody, rows }
import ./runners { Runner, rows_per_lane, ticks_per_start }

pub data Point { column: Int, row: Int }

// A finger can miss a thin image by this many rows.
const tolerance = 10

// The runner that a press takes hold of. The selected one comes first, even if others hide it.
pub fn pick(photo: Photo, lineup: [Runner], selected: Int, at: Point) -> Int? {
  favorite = lineup[selected]
  if favorite.covers(favorite.pose(first_tick + at.column), at.row) { return selected }
  nearest(photo, at)
}

fn nearest(photo: Photo, at: Point) -> Int? {
  var found: Int? = none
  var least = tolerance * tolerance
  for column in max(at.column - tolerance, 0)..min(at.column + tolerance, columns) {
    for row in max(at.row - tolerance, 0)..min(at.row + tolerance, rows) {
      squared_distance = (column - at.column).pow(2) + (row - at.row).pow(2)
      if photo[column][row] != nobody and squared_distance < least {
        found = photo[column][row]
        least = squared_distance
      }
    }
  }

  found
}

// `runner` is as it was when the pointer was pressed.
pub data Grip { pointer: Int, pressed_at: Point, runner: Runner }

pub fn Grip.dragged_to(self, at: Point) -> Runner {
  claim result == Runner { ..@runner, lane: result.lane, start: result.start }
  claim if at == @pressed_at { result == @runner }

  var moved = @runner
  moved.set(:start, @runner.start + rounded(at.column - @pressed_at.column, ticks_per_start))
  moved.set(:lane, @runner.lane + rounded(at.row - @pressed_at.row, rows_per_lane))
  moved
}

fn rounded(distance: Int, notch: Int) -> Int { (distance + notch / 2).floor_div(notch) }
