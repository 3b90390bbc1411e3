// The lineups that the gallery's targets are photographs of.
import ./runners { Runner }

pub const saucer: List<Runner> = [
  Runner(:dome, 56, :teal, lane: 24, start: 40),
  Runner(:disc, 36, :purple, lane: 28, start: 40, speed: -7),
]

pub const toadstool: List<Runner> = [
  Runner(:square, 60, :yellow, lane: 31, start: 40, speed: 3),
  Runner(:dome, 60, :red, lane: 23, start: 40, speed: -3),
  Runner(:bar, 44, :green, lane: 40, start: 40, speed: -5),
]

pub const sailboat: List<Runner> = [
  Runner(:triangle, 60, :red, lane: 26, start: 46),
  Runner(:triangle, 50, :yellow, lane: 27, start: 29, speed: 2),
  Runner(:dome, 40, :brown, lane: 33, start: 40, speed: -6, tilt: 12),
  Runner(:triangle, 16, :blue, lane: 12, start: 48, speed: -3, tilt: -2),
]

pub const umbrella: List<Runner> = [
  Runner(:bar, 54, :brown, lane: 30, start: 40, speed: 3, tilt: 6),
  Runner(:square, 60, :red, lane: 16, start: 40, speed: -4, spin: 4, tilt: 3),
  Runner(:bar, 24, :brown, lane: 43, start: 37, speed: -2, spin: -10, tilt: 1),
]

pub const anchor: List<Runner> = [
  Runner(:bar, 60, :blue, lane: 32, start: 40, speed: -3, spin: -6, tilt: 6),
  Runner(:bar, 40, :blue, lane: 19, start: 40, tilt: 6),
  Runner(:bar, 30, :brown, lane: 16, start: 40, speed: -3),
  Runner(:ring, 20, :yellow, lane: 8, start: 40),
]

pub const teapot: List<Runner> = [
  Runner(:ring, 40, :orange, lane: 26, start: 56),
  Runner(:bar, 52, :teal, lane: 29, start: 22, speed: -2, spin: -2, tilt: 4),
  Runner(:disc, 60, :teal, lane: 28, start: 39, speed: -1),
  Runner(:dome, 24, :orange, lane: 18, start: 39, speed: -4),
  Runner(:disc, 10, :orange, lane: 12, start: 39),
  Runner(:bar, 30, :orange, lane: 40, start: 39, speed: -3),
]

pub const dinosaur: List<Runner> = [
  Runner(:square, 40, :teal, lane: 37, start: 34, speed: 3),
  Runner(:square, 40, :teal, lane: 37, start: 47, speed: 3),
  Runner(:disc, 40, :green, lane: 28, start: 41, speed: -3),
  Runner(:bar, 60, :green, lane: 21, start: 24, speed: -2, spin: -2, tilt: 4),
  Runner(:disc, 14, :green, lane: 8, start: 16, speed: -3),
  Runner(:dome, 24, :green, lane: 28, start: 59, speed: -5, spin: -3, tilt: -9),
]

pub const cat: List<Runner> = [
  Runner(:bar, 42, :coal, lane: 38, start: 56, speed: -2, spin: -3, tilt: -4),
  Runner(:disc, 58, :coal, lane: 32, start: 40, speed: 1),
  Runner(:disc, 30, :coal, lane: 17, start: 36, speed: -1),
  Runner(:dome, 46, :coal, lane: 11, start: 36, speed: 2, spin: -3, tilt: 12),
  Runner(:dome, 18, :coal, lane: 44, start: 37, speed: -5),
]

pub const elephant: List<Runner> = [
  Runner(:bar, 28, :coal, lane: 26, start: 61, speed: 1, spin: 4, tilt: 4),
  Runner(:square, 44, :blue, lane: 36, start: 37, speed: 3),
  Runner(:square, 44, :blue, lane: 36, start: 52, speed: 3),
  Runner(:disc, 56, :blue, lane: 24, start: 45, speed: -1),
  Runner(:disc, 38, :blue, lane: 19, start: 28),
  Runner(:bar, 54, :blue, lane: 25, start: 17, speed: -3, spin: -6, tilt: 1),
  Runner(:dome, 44, :purple, lane: 18, start: 30, tilt: 7),
]

pub const rooster: List<Runner> = [
  Runner(:bar, 28, :yellow, lane: 39, start: 39, speed: -1, spin: -6, tilt: 6),
  Runner(:bar, 54, :teal, lane: 20, start: 50, speed: -2, spin: 3, tilt: -5),
  Runner(:bar, 44, :green, lane: 23, start: 55, speed: -1, spin: 5, tilt: -2),
  Runner(:square, 22, :red, lane: 9, start: 30, spin: -11, tilt: 3),
  Runner(:triangle, 12, :yellow, lane: 15, start: 26, speed: -2, tilt: 2),
  Runner(:dome, 60, :orange, lane: 24, start: 39, tilt: 12),
  Runner(:dome, 60, :orange, lane: 19, start: 35, speed: 2, spin: -1, tilt: -8),
]

pub const flamingo: List<Runner> = [
  Runner(:bar, 50, :orange, lane: 35, start: 42, speed: 5, tilt: 6),
  Runner(:bar, 56, :orange, lane: 34, start: 48, speed: 4, tilt: 4),
  Runner(:dome, 44, :pink, lane: 26, start: 43, speed: -2, spin: -2, tilt: 1),
  Runner(:dome, 40, :pink, lane: 16, start: 34, speed: 5, spin: -10, tilt: -7),
  Runner(:bar, 44, :coal, lane: 8, start: 27, speed: 5, spin: 1, tilt: -1),
  Runner(:disc, 14, :pink, lane: 7, start: 31, speed: -2),
]

pub const horse: List<Runner> = [
  Runner(:bar, 48, :coal, lane: 19, start: 58, speed: -1, spin: 3),
  Runner(:bar, 38, :coal, lane: 13, start: 35, speed: -1, spin: 2, tilt: 4),
  Runner(:bar, 38, :brown, lane: 29, start: 22, speed: -1, spin: 3, tilt: -3),
  Runner(:bar, 48, :brown, lane: 34, start: 30, speed: 2, spin: 1, tilt: -3),
  Runner(:bar, 28, :brown, lane: 32, start: 54, speed: -5, spin: -1, tilt: 4),
  Runner(:bar, 40, :brown, lane: 35, start: 50, tilt: 4),
  Runner(:disc, 32, :brown, lane: 24, start: 41, speed: -4),
  Runner(:dome, 60, :brown, lane: 21, start: 28, speed: 2, spin: -4, tilt: 3),
  Runner(:dome, 28, :brown, lane: 14, start: 23, speed: -2, tilt: -3),
  Runner(:triangle, 16, :brown, lane: 8, start: 27, speed: 3),
]

// The studio opens with this one.
pub const lotus: List<Runner> = [
  Runner(:bar, 48, :green, lane: 37, start: 40, speed: -6, spin: -1),
  Runner(:square, 60, :pink, lane: 24, start: 40, speed: -4, spin: -6, tilt: 3),
  Runner(:triangle, 36, :yellow, lane: 27, start: 40, speed: -2, spin: -10, tilt: 4),
]
