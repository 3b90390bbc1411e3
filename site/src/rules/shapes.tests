fn area(shape: Shape, angle: Int) -> Int {
  var points = 0
  for x in -100..=100 {
    for y in -100..=100 {
      if shape.covers(10_000, angle, x * 100, y * 100) { points += 1 }
    }
  }

  points
}

// These come from the usual formulas, for a radius of 100.
table true_area(shape: Shape) -> Int {
  :disc     => 31_416
  :ring     => 18_143
  :dome     => 15_708
  :square   => 19_600
  :triangle => 12_990
  :bar      => 7161
}

test "a shape has its true area, to a hundredth, however it's turned" {
  shape = each(Shape.all)
  error = area(shape, each(7, 50, 200, -33) * degree) - true_area(shape)
  expect error.abs() * 100 < true_area(shape)
}

test "a dome and a triangle point up, and a quarter turn points them right" {
  shape = each(Shape.dome, Shape.triangle)
  expect shape.covers(1000, 0, 0, -900) and not shape.covers(1000, 0, 0, 900)
  expect shape.covers(1000, 90 * degree, 900, 0) and not shape.covers(1000, 90 * degree, -900, 0)
}

test "a bar lies flat until it's turned" {
  expect Shape.bar.covers(1000, 0, 900, 0) and not Shape.bar.covers(1000, 0, 0, 900)
  expect Shape.bar.covers(1000, 45 * degree, 600, 600)
}

test "a turn by a shape's symmetry changes nothing" (shape: Shape, angle: i16, x: i8, y: i8) {
  turned = Int(angle) + shape.symmetry * degree
  expect shape.covers(120, turned, x, y) == shape.covers(120, angle, x, y)
}
