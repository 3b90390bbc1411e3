// How runners and their settings are put to the player.
import ./angles { degree }
import ./runners { Runner, Setting, degrees_per_tilt, row_height }

pub fn name_of(runner: Runner, position: Int) -> Text {
  "Shape {position + 1}: {runner.color.name} {runner.shape.name}"
}

pub fn reading(runner: Runner, setting: Setting) -> Text {
  if not runner.is_affected_by(setting) { return "none" }
  match setting {
    :speed => "{F64(runner.pace()) / F64(row_height)}×"
    :spin if runner.spin == 0 => "none"
    :spin => "{F64(runner.turn().abs()) / F64(degree)}° {side(runner.spin)}"
    :tilt if runner.tilt == 0 => "none"
    :tilt => "{runner.tilt.abs() * degrees_per_tilt}° {side(runner.tilt)}"
    :lane => "{runner.lane}"
    :start => "tick {runner.start_tick()}"
  }
}

fn side(notch: Int) -> Str {
  if notch < 0 { "left" } else { "right" }
}

pub fn explanation(runner: Runner, setting: Setting) -> Text {
  if not runner.is_affected_by(setting) { return "Turning won't change a {runner.shape.name}." }
  match setting {
    :speed => "Slow is long. Fast is short."
    :spin => "A turn at each tick bends it."
    :tilt => "Its angle as it crosses."
    :lane => "How far down it comes out."
    :start => "It crosses at tick {runner.crossing_tick()}."
  }
}
