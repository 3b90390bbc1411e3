// Paints the track from above, as it is at one tick. Lengths here are in the photograph's rows.
import browser
import ./figures
import ../rules/angles { radians }
import ../rules/camera { rows }
import ../rules/runners { Runner, Setting, row_height, rows_per_lane }

pub const width = 280
pub const slit = width / 2

// The canvas has this many pixels for each row, so that it's sharp on a dense screen.
pub const sharpness = 4

const lanes_between_lines = 5
const checker = 5

pub fn paint(pen: CanvasRenderingContext2D, lineup: [Runner], tick: Int, selected: Int?) {
  pen.reset_transform()
  pen.scale(sharpness, sharpness)
  pen.fill_style = "#394560"
  pen.fill_rect(0, 0, width, rows)
  paint_lanes(pen)
  paint_finish_line(pen)
  for position, runner in lineup { paint_runner(pen, runner, tick, selected == position) }
  paint_slit(pen)
}

fn paint_lanes(pen: CanvasRenderingContext2D) {
  pen.font = "600 7px system-ui, sans-serif"
  pen.text_align = :right
  pen.text_baseline = :middle
  for lane in lanes_between_lines..=Setting.lane.most by lanes_between_lines {
    row = lane * rows_per_lane
    pen.fill_style = "#ffffff2a"
    pen.fill_rect(0, row, width - 17, 0.5)
    pen.fill_style = "#ffffff90"
    pen.fill_text("{lane}", width - 4, row + 1)
  }
}

fn paint_finish_line(pen: CanvasRenderingContext2D) {
  pen.fill_style = "#ffffff38"
  for square in 0..rows / checker {
    pen.fill_rect(slit - square % 2 * checker, square * checker, checker, checker)
  }
}

fn paint_runner(pen: CanvasRenderingContext2D, runner: Runner, tick: Int, is_selected: Bool) {
  pose = runner.pose(tick)
  pen.save()

  // The camera looks at the middle of each row, which is half a row down on the canvas.
  pen.translate(F64(slit) - F64(pose.past_slit) / F64(row_height), F64(runner.row()) + 0.5)
  pen.rotate(radians(pose.angle))
  if is_selected {
    figures.paint(pen, runner, "#ffffff", 1.6)
  } else {
    figures.paint(pen, runner, "#ffffffa0", 0.5)
  }

  pen.restore()
}

// The slit is the gap between two lines, so whatever covers it still shows.
fn paint_slit(pen: CanvasRenderingContext2D) {
  pen.fill_style = "#ff5a4d"
  pen.fill_rect(F64(slit) - 1.5, 0, 0.75, rows)
  pen.fill_rect(F64(slit) + 0.75, 0, 0.75, rows)
}
