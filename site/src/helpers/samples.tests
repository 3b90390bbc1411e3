// Lineups and links that several files of tests use.
import ../rules/runners { Runner }

pub const egg: List<Runner> = [Runner(:disc, 40, :red, speed: -3)]

// A challenge with the gallery saucer's very lineup.
pub const saucer_link = "/#challenge/12485-2U6o407cc0A8s400cc"

// Every shape and color, overlapping, with spins, holes and an image over each of the four edges.
pub const jumble: List<Runner> = [
  Runner(:disc, 30, :coal, lane: 1, start: 0),
  Runner(:ring, 50, :brown, lane: 47, start: 79, speed: -2),
  Runner(:dome, 60, :red, lane: 20, start: 25, speed: -5, spin: 5),
  Runner(:square, 45, :orange, lane: 28, start: 35, speed: -7, spin: -12, tilt: 1),
  Runner(:triangle, 55, :yellow, lane: 14, start: 55, speed: -3, spin: 8),
  Runner(:bar, 60, :green, lane: 30, start: 60, speed: -4, spin: -6, tilt: 4),
  Runner(:ring, 40, :teal, lane: 24, start: 30, speed: 2),
  Runner(:bar, 50, :blue, lane: 44, start: 5, speed: 6, tilt: 6),
  Runner(:triangle, 8, :purple, lane: 20, start: 25, speed: 6),
  Runner(:dome, 35, :pink, lane: 3, start: 76, tilt: -5),
]
