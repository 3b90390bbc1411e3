// Paints a silhouette, filled in or as an outline.
import browser
import ../rules/camera { columns, rows }
import ../rules/judge { Silhouette }

pub type Look = filled(color: Literal) | outlined(color: Literal)

// A target is pale under a photograph, and darker as an outline or alone on a card.
pub const pale_gray: Literal = "#d3ccbe"
pub const dark_gray: Literal = "#b3ab9c"

// Some marked rows of one column, from `top` to just above `bottom`.
data Run { column: Int, top: Int, bottom: Int }

pub fn paint(pen: CanvasRenderingContext2D, silhouette: Silhouette, look: Look) {
  pen.clear_rect(0, 0, columns, rows)
  match look {
    :filled(color) => {
      pen.fill_style = color
      for run in runs(silhouette) { pen.fill_rect(run.column, run.top, 1, run.bottom - run.top) }
    }
    :outlined(color) => {
      pen.fill_style = color
      paint_outline(pen, runs(silhouette))
    }
  }
}

// This paints the silhouette a row too large, and then wipes out the silhouette itself.
fn paint_outline(pen: CanvasRenderingContext2D, marked: [Run]) {
  for run in marked {
    pen.fill_rect(run.column - 1, run.top - 1, 3, run.bottom - run.top + 2)
  }

  for run in marked { pen.clear_rect(run.column, run.top, 1, run.bottom - run.top) }
}

fn runs(silhouette: Silhouette) -> List<Run> {
  var found = List<Run>()
  for column in 0..columns {
    var top = 0
    for row in 0..=rows {
      if row < rows and silhouette[column * rows + row] { continue }
      if top < row { found.push(Run { column, top, bottom: row }) }
      top = row + 1
    }
  }

  found
}

test "a run ends at the foot of its column" {
  expect runs(List.filled_by(columns * rows, point => rows - 2 <= point <= rows))
    == [Run { column: 0, top: rows - 2, bottom: rows }, Run { column: 1, top: 0, bottom: 1 }]
}
