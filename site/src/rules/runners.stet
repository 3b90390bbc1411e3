// A runner is a shape with its settings. They decide where it is at every tick of the race.
import ./angles { degree }
import ./shapes { Shape }

// Distances on the track are in hundredths of one of the photograph's rows.
pub const row_height = 100

pub const rows_per_lane = 5
pub const ticks_per_start = 5
pub const degrees_per_tilt = 15

// The race is a handicap. Faster runners start further back, so that each has its center on the
// slit this many ticks after it starts. A change of speed then stretches an image where it is.
pub const run_up = 200

// The distance that a runner goes in a tick, and the angle that it turns through.
const paces = [30, 35, 40, 50, 60, 70, 80, 100, 125, 150, 200, 250, 300, 400]
const turns = [0, 1, 2, 3, 4, 5, 6, 8, 10, 12, 16, 20, 24]

// Each setting is a notch on its slider, so a runner can't have one that the player can't choose.
pub type Lane = Int where 1 <= it <= 47
pub type Start = Int where 0 <= it <= 79
pub type Speed = Int where -7 <= it <= 6
pub type Spin = Int where -12 <= it <= 12
pub type Tilt = Int where -12 <= it <= 12

pub table Setting | label: Str | least: Int | most: Int {
  speed           | "Speed"    | -7         | 6
  spin            | "Spin"     | -12        | 12
  tilt            | "Tilt"     | -12        | 12
  lane            | "Lane"     | 1          | 47
  start           | "Start"    | 0          | 79
}

pub const smallest_radius = 8
pub const largest_radius = 60

// This is in rows. Even the largest and slowest runner is clear of the slit while it waits.
pub type Radius = Int where smallest_radius <= it <= largest_radius

pub table Color | css: Literal {
  coal          | "#2b2d3a"
  brown         | "#8a4f2d"
  red           | "#d8402f"
  orange        | "#ee8427"
  yellow        | "#eab92b"
  green         | "#4c9a4a"
  teal          | "#1d9193"
  blue          | "#3468c0"
  purple        | "#7750ad"
  pink          | "#ec7f9f"
}

pub data Runner {
  shape: Shape,
  radius: Radius,
  color: Color,
  lane: Lane = 24,
  start: Start = 40,
  speed: Speed = 0,
  spin: Spin = 0,
  tilt: Tilt = 0,
}

pub fn Runner.new(
  shape: Shape,
  radius: Radius,
  color: Color,
  lane: Lane = 24,
  start: Start = 40,
  speed: Speed = 0,
  spin: Spin = 0,
  tilt: Tilt = 0,
) -> Runner {
  Runner { shape, radius, color, lane, start, speed, spin, tilt }
}

pub fn Runner.get(self, setting: Setting) -> Int {
  claim setting.least <= result <= setting.most

  match setting {
    :speed => @speed
    :spin => @spin
    :tilt => @tilt
    :lane => @lane
    :start => @start
  }
}

// A notch that's past the end of its slider stops at that end.
pub fn Runner.set(edit self, setting: Setting, notch: Int) {
  claim @get(setting) == notch.clamp(setting.least, setting.most)
  claim every other: Setting { other == setting or @get(other) == old @get(other) }
  claim @shape == old @shape and @radius == old @radius and @color == old @color

  allowed = notch.clamp(setting.least, setting.most)
  match setting {
    :speed => @speed = allowed
    :spin => @spin = allowed
    :tilt => @tilt = allowed
    :lane => @lane = allowed
    :start => @start = allowed
  }
}

pub fn Runner.is_affected_by(self, setting: Setting) -> Bool {
  not (@shape.is_round() and setting is :spin | :tilt)
}

pub fn Runner.row(self) -> Int { @lane * rows_per_lane }

pub fn Runner.start_tick(self) -> Int { @start * ticks_per_start }

pub fn Runner.crossing_tick(self) -> Int { @start_tick() + run_up }

pub fn Runner.pace(self) -> Int { paces[@speed - Setting.speed.least] }

pub fn Runner.turn(self) -> Int {
  if @spin < 0 { -turns[-@spin] } else { turns[@spin] }
}

// `past_slit` is how far the runner's center has gone beyond the slit. Runners go from right to
// left, and the photograph grows from left to right, so their images aren't mirrored.
pub data Pose { past_slit: Int, angle: Int }

pub fn Runner.pose(self, tick: Int) -> Pose {
  since_crossing = max(tick, @start_tick()) - @crossing_tick()
  Pose {
    past_slit: since_crossing * @pace(),
    angle: @tilt * degrees_per_tilt * degree + since_crossing * @turn(),
  }
}

// Whether the runner, in that pose, is over the slit at this row.
pub fn Runner.covers(self, pose: Pose, row: Int) -> Bool {
  claim if result {
    @is_near_slit(pose) and @row() - @radius < row < @row() + @radius
  }

  @shape.covers(@radius * row_height, pose.angle, pose.past_slit, (row - @row()) * row_height)
}

pub fn Runner.is_near_slit(self, pose: Pose) -> Bool { pose.past_slit.abs() < @radius * row_height }

// A runner stands still until its start, and then goes and turns by the same amount at each tick.
// Whatever its speed and spin, it crosses at the tick that the page gives, and at its tilt.
pub proof fn runs_steadily(runner: Runner, tick: i32) {
  spec (now, next) = (runner.pose(tick), runner.pose(Int(tick) + 1))
  claim if tick < runner.start_tick() {
    next == now
  } else {
    next.past_slit == now.past_slit + runner.pace() and next.angle == now.angle + runner.turn()
  }

  claim (now.past_slit == 0) == (tick == runner.crossing_tick())
  claim if now.past_slit == 0 { now.angle == runner.tilt * degrees_per_tilt * degree }
}

// A runner that stood on the slit while it waited would streak across the photograph.
pub proof fn waits_clear_of_slit(runner: Runner, tick: Int, row: u16) {
  claim if tick <= runner.start_tick() { not runner.covers(runner.pose(tick), row) }
}
