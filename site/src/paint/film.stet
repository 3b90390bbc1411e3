// Paints a photograph, with one pixel of the canvas for each row at each tick.
import browser
import ../rules/camera { Photo, columns, nobody, rows }
import ../rules/runners { Runner }

pub fn paint(pen: CanvasRenderingContext2D, photo: Photo, lineup: [Runner]) {
  pen.clear_rect(0, 0, columns, rows)
  for column, slice in photo { paint_slice(pen, column, slice, lineup) }
}

// Each run of rows that show the same runner is one rectangle.
fn paint_slice(pen: CanvasRenderingContext2D, column: Int, slice: [Int], lineup: [Runner]) {
  var top = 0
  for row, seen in slice {
    if slice.get(row + 1) == seen { continue }
    if seen != nobody {
      pen.fill_style = lineup[seen].color.css
      pen.fill_rect(column, top, 1, row + 1 - top)
    }

    top = row + 1
  }
}
