// Trigonometry in whole numbers, so that a photograph is the same in every browser.
// An angle counts quarters of a degree, clockwise on the screen.
import math { tau }

pub const degree = 4
pub const full_turn = 360 * degree

// Sines are multiplied by this before they're rounded.
const sine_scale = 16_384

const sines: List<i32> = List.filled_by(full_turn, angle => rounded_sine(angle))

fn rounded_sine(angle: Int) -> i32 {
  i32((radians(angle).sin() * F64(sine_scale)).round().to_int_clamped(-sine_scale, sine_scale))
}

fn sine(angle: Int) -> Int { sines[angle.floor_mod(full_turn)] }

pub fn radians(angle: Int) -> F64 { F64(angle) * tau / F64(full_turn) }

// How far a point lies in the direction of `angle`, where 0 is right and 90 degrees is down.
pub fn distance_along(angle: Int, x: Int, y: Int) -> Int {
  (x * sine(angle + 90 * degree) + y * sine(angle)) / sine_scale
}

expect distance_along(0, 300, 400) == 300
expect distance_along(90 * degree, 300, 400) == 400
expect distance_along(-180 * degree, 300, 400) == -300
expect distance_along(60 * degree, 1000, 0) == 500
