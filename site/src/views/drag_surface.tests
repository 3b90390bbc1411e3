import test_tabs { BrowserTab, css, open_tab }
import ../helpers/pixels { photo_at }
import ../helpers/playing { open_studio, readings }
import ../rules/runners { Runner }

with test_tabs

// The saucer's dome is dealt with its center at column 65 and row 65, and its disc at 335 and 175.
const dealt_dome = "1×, none, none, 13, tick 65"

fn pixels(tab: BrowserTab, units: Int) -> F64 {
  (F64(units) + 0.5) * tab.bounding_box(css(".surface")).width / 400.0
}

fn point(tab: BrowserTab, column: Int, row: Int) {
  tab.point_at(css(".surface"), pixels(tab, column), pixels(tab, row))
}

fn begin_drag(tab: BrowserTab, from: (Int, Int), to: (Int, Int)) {
  point(tab, from.0, from.1)
  tab.pointer_down()
  point(tab, to.0, to.1)
}

test "a drag sets the lane and the start, and is one step to undo" {
  tab = open_tab("/#saucer")
  begin_drag(tab, (340, 180), (300, 100))
  point(tab, 206, 144)
  tab.pointer_up()
  point(tab, 10, 10)
  expect readings(tab) == "1×, none, none, 28, tick 200" and photo_at(tab, 400, 140) == "purple"
  tab.click("Undo")
  expect readings(tab) == "1×, none, none, 35, tick 335" and tab.is_disabled("Undo")
}

test "a press just beside an image takes it, but one on bare paper takes nothing" {
  tab = open_tab("/#saucer")
  begin_drag(tab, (65, 80), (165, 80))
  tab.pointer_up()
  expect readings(tab) == dealt_dome
  begin_drag(tab, (65, 70), (165, 70))
  expect readings(tab) == "1×, none, none, 13, tick 165"
}

test "a drag off the photograph stops at its edge" {
  tab = open_tab("/#saucer")
  begin_drag(tab, (65, 40), (600, 300))
  expect readings(tab) == "1×, none, none, 47, tick 395"
}

test "the selected shape can be dragged out from behind another" {
  tab = open_tab("/#saucer")
  begin_drag(tab, (335, 175), (65, 40))
  tab.pointer_up()
  tab.click("Shape 1: teal dome")
  begin_drag(tab, (65, 40), (265, 40))
  expect photo_at(tab, 465, 40) == "teal" and photo_at(tab, 265, 40) == "purple"
}

test "Escape puts a dragged shape back, and the arrow keys move it a notch" {
  tab = open_tab("/#saucer")
  begin_drag(tab, (65, 40), (200, 100))
  tab.press("escape")
  point(tab, 250, 120)
  tab.pointer_up()
  expect readings(tab) == dealt_dome and tab.is_disabled("Undo")
  for key in ["right", "right", "left", "up", "up", "down"] { tab.press(key) }
  expect readings(tab) == "1×, none, none, 12, tick 70"
}

test "a second finger is ignored, and an interrupted touch changes nothing" {
  tab = open_tab("/#saucer")
  surface = css(".surface")
  tab.finger_down(surface, pixels(tab, 65), pixels(tab, 40))
  tab.finger_down(surface, pixels(tab, 335), pixels(tab, 175), finger: 2)
  tab.finger_move(surface, pixels(tab, 300), pixels(tab, 100), finger: 2)
  tab.finger_up(finger: 2)
  tab.finger_move(surface, pixels(tab, 165), pixels(tab, 40))
  expect readings(tab) == "1×, none, none, 13, tick 165"
  tab.cancel_touch()
  expect readings(tab) == dealt_dome and tab.is_disabled("Undo")
}

test "a finger that's resting on a shape doesn't take back what another finger slides" {
  tab = open_tab("/#saucer")
  surface = css(".surface")
  tab.finger_down(surface, pixels(tab, 65), pixels(tab, 40))
  tab.finger_down("Speed", tab.bounding_box("Speed").width * 0.54, 12.0, finger: 2)
  tab.finger_move("Speed", 0.0, 12.0, finger: 2)
  expect readings(tab) == "0.3×, none, none, 13, tick 65"
  tab.finger_move(surface, pixels(tab, 66), pixels(tab, 40))
  expect readings(tab) == "0.3×, none, none, 13, tick 65"
}

test "whatever is changed during a drag outlasts it, however the drag goes on" {
  set_time_limit(120s)
  tab = open_studio([Runner(:square, 40, :red), Runner(:ring, 20, :blue, lane: 5)])
  tab.resize(1280, 1000)
  surface = css(".surface")
  tab.finger_down(surface, pixels(tab, 200), pixels(tab, 120))
  tab.finger_move(surface, pixels(tab, 220), pixels(tab, 130))
  dragged = tab.stored(:local, "studio")

  control = each("Speed", "Spin", "Tilt", "Lane", "Start", "Size", "Color", "Add", "Remove", "Undo")
  match control {
    "Color" => tab.type(control, "pink")
    "Add" | "Remove" | "Undo" => tab.press_in(control, "enter")
    else => {
      tab.finger_down(control, tab.bounding_box(control).width * 0.55, 8.0, finger: 2)
      tab.finger_move(control, 0.0, 8.0, finger: 2)
    }
  }

  changed = tab.stored(:local, "studio")
  expect changed != dragged
  if each(true, false) {
    tab.finger_move(surface, pixels(tab, 221), pixels(tab, 130))
  } else {
    tab.cancel_touch()
  }

  expect tab.stored(:local, "studio") == changed
}
