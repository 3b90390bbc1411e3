// Paints a runner as it really looks, with the same cuts that the camera's rules give it.
import browser
import math { pi, tau }
import ../rules/runners { Runner }
import ../rules/shapes { Shape, bar_side, ring_hole, square_side, triangle_side }

// The runner's center goes at the pen's origin, and one of the pen's units is a row.
pub fn paint(pen: CanvasRenderingContext2D, runner: Runner, edge: Str, edge_width: F64) {
  pen.begin_path()
  trace_shape(pen, runner.shape, F64(runner.radius))
  pen.close_path()
  pen.fill_style = runner.color.css
  pen.fill(:evenodd)
  pen.stroke_style = edge
  pen.line_width = edge_width
  pen.line_join = :round
  pen.stroke()
}

pub const badge_size = 96

// A larger runner gets a larger badge, but not in proportion, or the smallest would be specks.
pub fn paint_badge(pen: CanvasRenderingContext2D, runner: Runner) {
  scale = (16.0 + F64(runner.radius) / 2.0) / F64(runner.radius)
  pen.reset_transform()
  pen.clear_rect(0, 0, badge_size, badge_size)
  pen.translate(badge_size / 2, badge_size / 2)
  pen.scale(scale, scale)
  paint(pen, runner, "#000000a0", 2.0 / scale)
}

fn trace_shape(pen: CanvasRenderingContext2D, shape: Shape, radius: F64) {
  match shape {
    :disc => pen.arc(0, 0, radius, 0, tau)
    :ring => {
      hole = radius * fraction(ring_hole)
      pen.arc(0, 0, radius, 0, tau)
      pen.move_to(hole, 0)
      pen.arc(0, 0, hole, 0, tau)
    }
    :dome => pen.arc(0, 0, radius, pi, tau)
    :square => {
      side = radius * fraction(square_side)
      pen.rect(-side, -side, 2.0 * side, 2.0 * side)
    }
    :triangle => {
      base = radius * fraction(triangle_side)
      corner = (radius * radius - base * base).sqrt()
      pen.move_to(0, -radius)
      pen.line_to(corner, base)
      pen.line_to(-corner, base)
    }
    :bar => {
      spread = fraction(bar_side).asin()
      pen.arc(0, 0, radius, -spread, spread)
      pen.arc(0, 0, radius, pi - spread, pi + spread)
    }
  }
}

fn fraction(percentage: Int) -> F64 { F64(percentage) / 100.0 }
