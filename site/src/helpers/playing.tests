// Helpers with which page tests work on a lineup, race it, and read what its screen says.
import test_tabs { BrowserTab, css, open_blank_tab, wait }
import ../rules/codes { encode }
import ../rules/runners { Runner, Setting }

pub fn open_studio(lineup: [Runner]) -> BrowserTab {
  tab = open_blank_tab()
  tab.store(:local, "studio", "\"{encode(lineup)}\"")
  tab.visit("/#studio")
  tab
}

// The selected shape's speed, spin, tilt, lane and start, as the page words them.
pub fn readings(tab: BrowserTab) -> Text { tab.texts(css(".reading")).join(", ") }

pub fn overlap(tab: BrowserTab) -> Text { tab.texts(css(".overlap")).join(", ") }

// Shapes are numbered from 1, as they are on the page.
pub fn shape_button(number: Int) -> Text { css(".shapes button:nth-child({number})") }

pub fn is_selected(tab: BrowserTab, number: Int) -> Bool {
  tab.attribute(shape_button(number), "aria-pressed") == "true"
}

// The color and the kind of each shape, as their buttons name them.
pub fn shapes(tab: BrowserTab) -> Text {
  List
    .filled_by(tab.count(css(".shapes button")), at => {
      label = tab.attribute(shape_button(at + 1), "aria-label") else ""
      "{label.replace("Shape {at + 1}: ", "")}"
    })
    .join(", ")
}

// Moves a slider, and lets go of it.
pub fn slide(tab: BrowserTab, label: Str, notch: Int) { tab.type(label, "{notch}") }

// Selects a shape by its number, and chooses a color for it.
pub fn paint(tab: BrowserTab, number: Int, color: Str) {
  tab.click(shape_button(number))
  tab.type("Color", color)
}

// Puts each shape's sliders where the model has them, apart from those that the page disables.
pub fn set_like(tab: BrowserTab, model: [Runner]) {
  for position, runner in model {
    tab.click(shape_button(position + 1))
    for setting in Setting.all {
      if tab.is_enabled(setting.label) { slide(tab, setting.label, runner.get(setting)) }
    }
  }
}

pub fn make_saucer(tab: BrowserTab) {
  slide(tab, "Lane", 24)
  slide(tab, "Start", 40)
  tab.click("Shape 2: purple disc")
  slide(tab, "Lane", 28)
  slide(tab, "Start", 40)
  slide(tab, "Speed", -7)
}

pub fn solve_by_hints(tab: BrowserTab) {
  while overlap(tab) != "100%" { tab.click("Hint") }
}

pub fn watch_whole_race(tab: BrowserTab) {
  tab.set_frame_rate(4)
  tab.click("Run the race")
  wait(8s)
}

pub fn skip_through_race(tab: BrowserTab) {
  tab.click("Run the race")
  tab.type("Tick", "599")
}

pub fn expect_verdict_within_track(tab: BrowserTab) {
  track = tab.bounding_box(css(".track"))
  for box in tab.bounding_boxes(css(".result, .result *")) {
    expect box.y > track.y - 1.0 and box.y + box.height < track.y + track.height + 1.0
    expect box.x > track.x - 1.0 and box.x + box.width < track.x + track.width + 1.0
  }
}
