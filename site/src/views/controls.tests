import test_tabs { BrowserTab, css, open_tab }
import ../helpers/pixels { photo_at }
import ../helpers/playing { make_saucer, open_studio, overlap, readings, slide }
import ../rules/runners { Runner }

with test_tabs

test "each slider sets the selected shape, and no other" {
  tab = open_tab("/#sailboat")
  for (label, notch) in [("Speed", -6), ("Spin", -3), ("Tilt", 4), ("Lane", 20), ("Start", 7)] {
    slide(tab, label, notch)
  }

  expect readings(tab) == "0.35×, 0.75° left, 60° right, 20, tick 35"
  expect tab.is_visible("It crosses at tick 235.") and tab.is_visible("Tick 235")
  tab.click("Shape 4: blue triangle")
  expect readings(tab) == "1×, none, none, 41, tick 335" and tab.value("Speed") == "0"
}

test "the preview and the overlap follow the sliders" {
  tab = open_tab("/#saucer")
  expect tab.is_visible("Bronze at 70%")
  make_saucer(tab)
  expect overlap(tab) == "100%" and photo_at(tab, 285, 140) == "purple"
  expect tab.is_visible("Good for gold")

  // The ellipse has an area of 13,570 and the dome adds 3,290. At half speed the ellipse loses
  // two fifths of its area and the dome makes up 240 of that, which leaves 69% of the whole.
  slide(tab, "Speed", -4)
  expect overlap(tab).starts_with("69") and photo_at(tab, 285, 140) == "blank"
}

test "a disc has no spin or tilt to set" {
  tab = open_tab("/#saucer")
  expect tab.is_enabled("Spin") and tab.is_enabled("Tilt")
  tab.click("Shape 2: purple disc")
  expect tab.is_disabled("Spin") and tab.is_disabled("Tilt") and tab.is_enabled("Speed")
}

test "Undo and Redo go to the shape that they change" {
  tab = open_tab("/#saucer")
  expect tab.is_disabled("Undo") and tab.is_disabled("Redo")
  slide(tab, "Lane", 20)
  tab.click("Shape 2: purple disc")
  tab.click("Undo")
  expect readings(tab) == "1×, none, none, 13, tick 65" and tab.is_disabled("Undo")
  tab.click("Redo")
  expect readings(tab) == "1×, none, none, 20, tick 65" and tab.is_disabled("Redo")
}

test "a mouse sets a slider as soon as it's pressed, as one step to undo" {
  tab = open_tab("/#saucer")
  lane = tab.bounding_box("Lane")
  tab.point_at("Lane", lane.width - 1.0, lane.height / 2.0)
  tab.pointer_down()
  expect readings(tab) == "1×, none, none, 47, tick 65"
  tab.pointer_up()
  tab.click("Undo")
  expect readings(tab) == "1×, none, none, 13, tick 65" and tab.is_disabled("Undo")
}

test "Reset can be undone" {
  tab = open_tab("/#saucer")
  make_saucer(tab)
  tab.click("Reset")
  expect readings(tab) == "1×, none, none, 13, tick 65" and tab.is_disabled("Reset")
  tab.click("Undo")
  expect overlap(tab) == "100%"
}

test "a hint sets one slider and says so, until there's nothing left to set" {
  tab = open_tab("/#saucer")
  tab.click("Shape 2: purple disc")
  tab.click("Hint")
  expect tab.is_visible("The disc's start is now tick 200.")
  expect readings(tab) == "1×, none, none, 35, tick 200"
  for _ in 0..4 { tab.click("Hint") }
  expect overlap(tab) == "100%" and tab.is_disabled("Hint")
  tab.click("Undo")
  expect readings(tab) == "1×, none, none, 13, tick 200"
}

test "each slider reaches both ends of its setting" {
  tab = open_tab("/#saucer")
  for setting in Setting.all { tab.press_in(setting.label, "home") }
  expect readings(tab) == "0.3×, 6° left, 180° left, 1, tick 0"
  for setting in Setting.all { tab.press_in(setting.label, "end") }
  expect readings(tab) == "4×, 6° right, 180° right, 47, tick 395"
}

// The readings of one slider, as the arrow key takes it from its lowest notch to its highest.
fn each_reading(tab: BrowserTab, setting: Setting) -> List<Text> {
  var found = List<Text>()
  tab.press_in(setting.label, "home")
  for _ in setting.least..=setting.most {
    found.push(tab.texts(css(".reading"))[Int(setting)])
    tab.press("right")
  }

  found
}

test "each slider stops at every notch, and reads what the notch is worth" {
  set_time_limit(120s)
  tab = open_tab("/#saucer")
  expect each_reading(tab, :speed).join(" ")
    == "0.3× 0.35× 0.4× 0.5× 0.6× 0.7× 0.8× 1× 1.25× 1.5× 2× 2.5× 3× 4×"

  spins = "0.25 0.5 0.75 1 1.25 1.5 2 2.5 3 4 5 6".words().list().map(word => "{word}°")
  expect each_reading(tab, :spin) == both_ways(spins)
  expect each_reading(tab, :tilt) == both_ways(List.filled_by(12, step => "{15 + step * 15}°"))
  expect each_reading(tab, :lane) == List.filled_by(47, step => "{1 + step}")
  expect each_reading(tab, :start) == List.filled_by(80, step => "tick {step * 5}")
}

fn both_ways(angles: [Text]) -> List<Text> {
  left = angles.reversed().map(angle => "{angle} left")
  left + ["none"] + angles.map(angle => "{angle} right")
}

test "Hint can be clicked twice on a tablet without moving the pointer" {
  tab = open_tab("/#horse")
  tab.resize(1024, 1000)
  place = tab.bounding_box("Hint")
  tab.click("Hint")
  expect tab.is_visible("The bar's start is now tick 290.") and tab.bounding_box("Hint") == place
}

const screen_widths = [360, 600, 720, 820, 1024, 1280]

// Places within the panel, which stay the same if the page scrolls.
fn places(tab: BrowserTab, selector: Str) -> List<(F64, F64)> {
  panel = tab.bounding_box(css(".panel"))
  tab.bounding_boxes(css(selector)).map(box => (box.x - panel.x, box.y - panel.y))
}

test "no button or slider moves when a puzzle's tools are used, on a screen of any width" {
  set_time_limit(120s)
  tab = open_tab(each("/#saucer", "/#teapot", "/#horse"))
  for width in screen_widths {
    tab.resize(width, 1400)
    before = places(tab, ".panel :is(button, input, select)")
    tab.type("Color", "yellow")
    for tool in ["Hint", "Hint", "Undo", "Redo", "Reset"] {
      tab.click(tool)
      expect places(tab, ".panel :is(button, input, select)") == before
    }
  }
}

test "the studio's tools stay where they are, however many shapes it has" {
  set_time_limit(120s)
  tab = open_studio([Runner(:disc, 8, :red)])
  tab.resize(each(screen_widths), 1400)
  before = places(tab, ".tools button")
  for _ in 0..11 {
    tab.click("Add")
    expect places(tab, ".tools button") == before
  }
}

test "Undo and Redo are side by side, on a screen of any width" {
  set_time_limit(120s)
  tab = open_tab(each("/#horse", "/#studio"))
  for width in 320..=1280 by 20 {
    tab.resize(width, 1400)
    (undo, redo) = (tab.bounding_box("Undo"), tab.bounding_box("Redo"))
    expect undo.y == redo.y and 0.0 <= redo.x - (undo.x + undo.width) < 8.0
  }
}
