// The plain shapes. Each is cut from a disc, so none reaches further than its radius.
import ./angles { degree, distance_along }

// A shape looks the same again after a turn of `symmetry` degrees.
pub table Shape | symmetry: Int {
  disc          | 1
  ring          | 1
  dome          | 360
  square        | 90
  triangle      | 120
  bar           | 180
}

// How far each cut is from the center, as a percentage of the radius.
pub const ring_hole = 65
pub const square_side = 70
pub const triangle_side = 50
pub const bar_side = 18

// Turning a round shape changes nothing.
pub fn Shape.is_round(self) -> Bool { self is :disc | :ring }

// Whether the shape, turned by `angle`, covers the point that's `x` and `y` from its center.
pub fn Shape.covers(self, radius: Int, angle: Int, x: Int, y: Int) -> Bool {
  claim if result { x.abs() < radius.abs() and y.abs() < radius.abs() }

  x * x + y * y < radius * radius and @survives_cuts(radius, angle, x, y)
}

fn Shape.survives_cuts(self, radius: Int, angle: Int, x: Int, y: Int) -> Bool {
  down = angle + 90 * degree
  match self {
    :disc => true
    :ring => {
      hole = radius * ring_hole / 100
      x * x + y * y > hole * hole
    }
    :dome => distance_along(down, x, y) <= 0
    :square => {
      side = radius * square_side / 100
      distance_along(angle, x, y).abs() < side and distance_along(down, x, y).abs() < side
    }
    :triangle => {
      side = radius * triangle_side / 100
      distance_along(down, x, y) < side
        and distance_along(down + 120 * degree, x, y) < side
        and distance_along(down + 240 * degree, x, y) < side
    }
    :bar => distance_along(down, x, y).abs() < radius * bar_side / 100
  }
}
