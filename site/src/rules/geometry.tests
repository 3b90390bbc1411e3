// A second account of where the shapes are, which whole photographs are compared with. It uses real
// numbers, corners and its own figures, and must never call the camera's geometry or borrow its
// constants.
import math { pi }
import random
import ./camera { nobody, preview }
import ./pictures { Picture, solution }
import ./runners { Color, Runner }
import ./shapes { Shape }

// In rows a tick and degrees a tick, from each slider's lowest notch to its highest.
const speeds = [0.3, 0.35, 0.4, 0.5, 0.6, 0.7, 0.8, 1.0, 1.25, 1.5, 2.0, 2.5, 3.0, 4.0]

const spins = [
  -6.0, -5.0, -4.0, -3.0, -2.5, -2.0, -1.5, -1.25, -1.0, -0.75, -0.5, -0.25,
  0.0,
  0.25, 0.5, 0.75, 1.0, 1.25, 1.5, 2.0, 2.5, 3.0, 4.0, 5.0, 6.0,
]

// The camera rounds a distance to 0.01 rows, and its rounded sines add at most 0.003. So a point
// that's nearer than this to an edge may fall on either side.
const blur = 0.013

// In rows, to the right and down.
data Point { x: F64, y: F64 }

// How far inside the upright shape a point is. It's negative for a point that's outside.
fn depth(shape: Shape, radius: F64, at: Point) -> F64 {
  from_center = (at.x * at.x + at.y * at.y).sqrt()
  from_rim = radius - from_center
  match shape {
    :disc => from_rim
    :ring => min(from_rim, from_center - 0.65 * radius)
    :dome => min(from_rim, -at.y)
    :square => 0.7 * radius - max(at.x.abs(), at.y.abs())
    :bar => min(from_rim, 0.18 * radius - at.y.abs())
    :triangle => {
      top = Point { x: 0.0, y: -radius }
      right = Point { x: radius * F64(3).sqrt() / 2.0, y: radius / 2.0 }
      left = Point { x: -right.x, y: right.y }
      min(right_of(top, right, at), min(right_of(right, left, at), right_of(left, top, at)))
    }
  }
}

// How far a point is to the right of someone who walks from one corner to the next.
fn right_of(from: Point, to: Point, at: Point) -> F64 {
  (across, down) = (to.x - from.x, to.y - from.y)
  (across * (at.y - from.y) - down * (at.x - from.x)) / (across * across + down * down).sqrt()
}

// How far inside the runner one row of the slit is, at a tick.
fn depth_at_slit(runner: Runner, tick: Int, row: Int) -> F64 {
  speed = speeds[runner.speed + 7]
  ticks_run = F64(max(tick - runner.start * 5, 0))

  // The slit is at 0, and the runner's mark is 200 ticks' run to the right of it.
  center = Point { x: 200.0 * speed - ticks_run * speed, y: F64(runner.lane * 5) }
  slit = Point { x: -center.x, y: F64(row) - center.y }
  degrees = F64(runner.tilt * 15) + (ticks_run - 200.0) * spins[runner.spin + 12]

  // Turning the shape clockwise is the same as turning the slit the other way.
  bearing = slit.y.atan2(slit.x) - degrees * pi / 180.0
  distance = (slit.x * slit.x + slit.y * slit.y).sqrt()
  at = Point { x: distance * bearing.cos(), y: distance * bearing.sin() }
  depth(runner.shape, F64(runner.radius), at)
}

fn could_be_seen(lineup: [Runner], tick: Int, row: Int, seen: Int) -> Bool {
  (seen == nobody or depth_at_slit(lineup[seen], tick, row) > -blur)
    and lineup[seen + 1..].all(front => depth_at_slit(front, tick, row) < blur)
}

// The first tick and row at which the camera's photograph isn't the model's.
fn first_mistake(lineup: [Runner]) -> (Int, Int)? {
  photo = preview(lineup)
  for tick in 200..=599 {
    for row in 0..240 {
      if not could_be_seen(lineup, tick, row, photo[tick - 200][row]) { return (tick, row) }
    }
  }

  none
}

test "each of the gallery's targets is the model's photograph" {
  expect first_mistake(solution(each(Picture.all))) is none
}

test "any lineup's photograph is the model's" (back: Runner, middle: Runner, front: Runner) {
  expect first_mistake([back, middle, front]) is none
}

// Generated runners lean toward small notches, so these are spread evenly.
test "a full studio's photograph is the model's" {
  var dice = random.new(each(0..8))
  var lineup = List<Runner>()
  for shape in Shape.all[..] + Shape.all {
    lineup.push(Runner {
      shape,
      radius: 8 + dice.below(53),
      color: Color.red,
      lane: 1 + dice.below(47),
      start: dice.below(80),
      speed: dice.below(14) - 7,
      spin: dice.below(25) - 12,
      tilt: dice.below(25) - 12,
    })
  }

  expect first_mistake(lineup) is none
}

test "every notch of speed, spin and tilt comes out as in the model" {
  triangle = Runner(:triangle, 60, :red, spin: 1)
  runner = each(
    Runner { ..triangle, speed: each(-7..=6) },
    Runner { ..triangle, spin: each(-12..=12) },
    Runner { ..triangle, tilt: each(-12..=12) },
  )

  expect first_mistake([runner]) is none
}
