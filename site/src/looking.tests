// Helpers with which page tests read the canvases back.
import test_tabs { BrowserTab, TestColor, css, wait }
import ./rules/runners { Color, Runner, Setting }

// The name of the photograph's color at a tick and a row, or "blank".
pub fn photo_at(tab: BrowserTab, tick: Int, row: Int) -> Text {
  name_of(layer_at(tab, "film", tick, row))
}

pub fn layer_at(tab: BrowserTab, name: Str, tick: Int, row: Int) -> TestColor {
  layer = css(".stage .{name}")
  scale = tab.bounding_box(layer).width / 400.0
  tab.color_at(layer, (F64(tick - 200) + 0.5) * scale, (F64(row) + 0.5) * scale)
}

// The color on the track, at a number of rows to the right of the slit.
pub fn track_at(tab: BrowserTab, before_slit: Int, row: Int) -> Text {
  scale = tab.bounding_box(css(".track")).width / 280.0
  name_of(tab.color_at(css(".track"), F64(140 + before_slit) * scale, (F64(row) + 0.5) * scale))
}

fn name_of(pixel: TestColor) -> Text {
  written = "#{pixel.r.hex(2)}{pixel.g.hex(2)}{pixel.b.hex(2)}"
  Color.all.first_where(color => color.css == written)?.name else "blank"
}

// The selected shape's speed, spin, tilt, lane and start, as the page words them.
pub fn readings(tab: BrowserTab) -> Text { tab.texts(css(".reading")).join(", ") }

pub fn overlap(tab: BrowserTab) -> Text { tab.texts(css(".overlap")).join(", ") }

// Moves a slider, and lets go of it.
pub fn slide(tab: BrowserTab, label: Str, notch: Int) { tab.type(label, "{notch}") }

pub fn make_saucer(tab: BrowserTab) {
  slide(tab, "Lane", 24)
  slide(tab, "Start", 40)
  tab.click("Shape 2: purple disc")
  slide(tab, "Lane", 28)
  slide(tab, "Start", 40)
  slide(tab, "Speed", -7)
}

pub fn run_race(tab: BrowserTab) {
  tab.set_frame_rate(4)
  tab.click("Run the race")
  wait(8s)
}

// Puts each shape's sliders where the model has them, apart from those that the page disables.
pub fn set_like(tab: BrowserTab, model: [Runner]) {
  for position, runner in model {
    tab.click(css(".shapes button:nth-child({position + 1})"))
    for setting in Setting.all {
      if tab.is_enabled(setting.label) { slide(tab, setting.label, runner.get(setting)) }
    }
  }
}
