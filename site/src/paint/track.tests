import test_tabs { open_tab }
import ../helpers/pixels { photo_at, track_at }
import ../helpers/playing { open_studio }
import ../rules/camera { expose, nobody }
import ../rules/shapes { Shape }

with test_tabs

// This one is selected, so its thick outline stays well away from the rows that are read.
const latecomer = Runner(:disc, 8, :red, start: 79)

test "the painted slit and the painted column agree on both sides of every edge" {
  set_time_limit(120s)
  runner = Runner(each(Shape.all), 60, :blue, lane: 20, speed: -4, spin: 3, tilt: 1)
  tab = open_studio([latecomer, runner])
  for tick in [365, 420] {
    tab.type("Tick", "{tick}")
    colors = expose([runner], tick).map(seen => if seen == nobody { "blank" } else { "blue" })
    expect colors.has("blue")
    for row in 1..rows {
      (above, below) = (colors[row - 1], colors[row])
      if above == below { continue }
      expect photo_at(tab, tick, row - 1) == above and photo_at(tab, tick, row) == below

      // On the track, the rows next to an edge are under the shape's white outline.
      expect track_at(tab, 0, row - 3) == above and track_at(tab, 0, row + 2) == below
    }
  }
}

test "runners go from right to left" {
  tab = open_tab("/#saucer")
  tab.type("Tick", "475")
  expect track_at(tab, 60, 175) == "purple" and track_at(tab, -60, 175) == "blank"
  tab.type("Tick", "595")
  expect track_at(tab, 60, 175) == "blank" and track_at(tab, -60, 175) == "purple"
}

test "the track shows the very tick that it names" {
  // This crosses at tick 400, and goes 4 rows in a tick.
  tab = open_studio([latecomer, Runner(:disc, 30, :blue, speed: 6)])
  tab.type("Tick", "405")
  expect [-52, -48, 8, 12].map(offset => track_at(tab, offset, 120)).join(" ")
    == "blank blue blue blank"
}

test "the later runner is in front on the track, as it is in the photograph" {
  tab = open_studio([Runner(:disc, 40, :red), Runner(:ring, 30, :blue)])
  tab.type("Tick", "400")
  for (row, color) in [(85, "red"), (95, "blue"), (120, "red")] {
    expect track_at(tab, 0, row) == color and photo_at(tab, 400, row) == color
  }
}
