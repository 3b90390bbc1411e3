// Playing on a phone's touch screen.
import json
import test_tabs { BrowserTab, css, open_blank_tab, role, wait }
import ../helpers/keeping { everything }
import ../helpers/playing {
  expect_verdict_within_track, make_saucer, overlap, readings, skip_through_race, slide,
}

with test_tabs

fn open_phone(address: Str, width: Int, height: Int) -> BrowserTab {
  tab = open_blank_tab()
  tab.add_touch_screen()
  tab.resize(width, height)
  tab.visit(address)
  tab
}

// This starts again from the top, with the first shape selected.
fn reopen(tab: BrowserTab) {
  tab.click("Gallery")
  tab.click(css("a", showing: "Flying saucer"))
}

fn scrolled(tab: BrowserTab) -> F64 { -tab.bounding_box(css("main")).y }

// Swipes up the screen, from a point on it.
fn swipe_up(tab: BrowserTab, x: F64, y: F64, distance: F64) {
  (page, top) = (css("main"), scrolled(tab))
  tab.finger_down(page, x, top + y)
  tab.finger_move(page, x, top + y - distance)
  tab.finger_up()
}

fn is_in_sight(tab: BrowserTab, target: Str, height: Int) -> Bool {
  box = tab.bounding_box(target)
  box.y >= 0.0 and box.y + box.height <= F64(height)
}

test "on a sideways phone, swipes beside the photograph lead to every tool and change nothing" {
  set_time_limit(120s)
  (width, height) = each((568, 320), (640, 360), (667, 331), (667, 375))
  tab = open_phone("/#saucer", width, height)
  make_saucer(tab)
  reopen(tab)
  photo = tab.bounding_box(css(".film"))
  expect photo.height <= F64(height) and photo.width * photo.height <= F64(width * height) / 2.0

  var unseen: List<Text> = ["Hint", "Undo", "Speed", "Spin", "Tilt", "Lane", "Start"]
  for _ in 0..8 {
    swipe_up(tab, F64(width) * 0.75, F64(height) * 0.7, 100.0)
    unseen.retain(tool => not is_in_sight(tab, tool, height))
  }

  expect unseen == [] and overlap(tab) == "100%"

  // The dome is dragged ten notches to the right.
  reopen(tab)
  (surface, scale) = (css(".surface"), photo.width / 400.0)
  tab.finger_down(surface, 200.0 * scale, 85.0 * scale)
  tab.finger_move(surface, 250.0 * scale, 85.0 * scale)
  tab.finger_up()
  expect readings(tab) == "1×, none, none, 24, tick 250"
}

test "on a sideways screen of any size, the photograph fits and leaves half of it to scroll by" {
  set_time_limit(120s)
  tab = open_phone(each("/#horse", "/#studio", "/#challenge/0E2o404cc"), 568, 320)
  for width in [568, 600, 667, 704, 705, 740, 844, 932, 1024, 1400] {
    for height in [320, 331, 360, 390, 430, 500, 567] {
      tab.resize(width, height)
      photo = tab.bounding_box(css(".surface"))
      expect photo.height <= F64(height) and photo.x >= 0.0 and photo.x + photo.width <= F64(width)
      expect photo.width * photo.height <= F64(width * height) / 2.0
      expect photo.width >= 300.0 and not tab.overflows_horizontally(css("html, figcaption"))
    }
  }
}

test "on a sideways phone, the verdict stays within the track" {
  set_time_limit(120s)
  tab = open_phone("/#saucer", 568, 320)
  if each(true, false) { make_saucer(tab) }
  skip_through_race(tab)
  for width in [568, 600, 640, 667, 704, 705, 740, 932] {
    tab.resize(width, 320)
    expect_verdict_within_track(tab)
  }
}

fn scroll_to_bottom(tab: BrowserTab) {
  tab.scroll_by(css(".panel"), 0.0, 5000.0)
  wait(1s)
}

// Puts a finger on a slider, this share of the way along it, and moves it through some points,
// which are measured from there. Gives whether the page scrolled.
fn stroke(tab: BrowserTab, slider: Str, share: F64, path: [(F64, F64)]) -> Bool {
  box = tab.bounding_box(slider)
  (x, y) = (box.width * share, box.height / 2.0)
  tab.finger_down(slider, x, y)
  (top, scrolled_before) = (tab.bounding_box(slider).y, scrolled(tab))
  for (right, down) in path {
    moved = tab.bounding_box(slider).y - top
    tab.finger_move(slider, x + right, y + down - moved)
  }

  tab.finger_up()
  scrolled(tab) != scrolled_before
}

test "a swipe down from Start scrolls and leaves the dome alone, and a tap there moves it" {
  set_time_limit(120s)
  tab = open_phone("/#saucer", 390, 750)
  make_saucer(tab)
  tab.click("Shape 1: teal dome")
  slide(tab, "Lane", 9)
  tab.click("Undo")
  scroll_to_bottom(tab)
  expect stroke(tab, "Start", 0.15, [(0.0, 40.0)])
  expect readings(tab) == "1×, none, none, 24, tick 200" and overlap(tab) == "100%"
  expect tab.is_enabled("Redo") and tab.value("Start") == "40"
  tab.reload()
  expect overlap(tab) == "100%"

  scroll_to_bottom(tab)
  expect not stroke(tab, "Start", 0.15, [])
  expect readings(tab) == "1×, none, none, 24, tick 45"
  tab.click("Undo")
  expect overlap(tab) == "100%" and tab.is_disabled("Undo")
}

// The sliders that a screen has. The marker under the photograph is one too.
fn sliders(tab: BrowserTab) -> List<Text> {
  labels: List<Text> = ["Tick", "Speed", "Spin", "Tilt", "Lane", "Start", "Size"]
  found = labels.filter(label => tab.count(role(:field, label)) == 1)
  expect found.size == tab.count(css("input[type=range]"))
  found
}

// All that the page shows and has saved.
fn state_of(tab: BrowserTab) -> Text {
  thumbs = sliders(tab).map(label => tab.value(label)).join(" ")
  "{tab.screen()} {thumbs} {tab.address()} {json.encode(everything(tab))}"
}

test "no swipe that scrolls changes anything, whichever slider it starts on" {
  set_time_limit(5m)
  tab = open_phone(each("/#saucer", "/#studio"), 390, 750)

  // Without this the studio's opening picture isn't in the album yet.
  if each(true, false) {
    for lane in [8, 9] { slide(tab, "Lane", lane) }
    tab.click("Undo")
    tab.click("Run the race")
    tab.click("Pause")
  }

  before = state_of(tab)
  swipes: List<List<(F64, F64)>> = [
    [(0.0, 38.0)],
    [(-20.0, 38.0)],
    [(30.0, 32.0), (45.0, 38.0)],
    [(10.0, 0.0), (10.0, 24.0), (45.0, 38.0)],
  ]

  for slider in sliders(tab) {
    for at, path in swipes {
      scroll_to_bottom(tab)
      expect stroke(tab, slider, 0.1 + 0.15 * F64(at), path) and state_of(tab) == before
    }
  }
}

test "a tap or a slide sets any slider, and each is one step to undo" {
  set_time_limit(120s)
  tab = open_phone("/#studio", 390, 750)
  for slider in sliders(tab) {
    scroll_to_bottom(tab)
    (width, first) = (tab.bounding_box(slider).width, tab.value(slider))
    expect not stroke(tab, slider, 0.99, [])
    expect tab.value(slider) == tab.attribute(slider, "max") and first != tab.value(slider)

    // Once it's sliding, a finger may wander.
    expect not stroke(tab, slider, 0.5, [(-30.0, 0.0), (-width / 2.0, 30.0)])
    expect tab.value(slider) == tab.attribute(slider, "min")
    if slider == "Tick" { continue }
    tab.click("Undo")
    expect tab.value(slider) == tab.attribute(slider, "max")
    tab.click("Undo")
    expect tab.value(slider) == first and tab.is_disabled("Undo")
  }
}

test "a finger that lifts far below a slider hasn't tapped it, even if the page didn't scroll" {
  tab = open_phone("/#saucer", 390, 750)
  scroll_to_bottom(tab)

  // Its first move is sideways, and only just far enough to stop the browser from scrolling.
  expect not stroke(tab, "Speed", 0.2, [(15.5, 0.0), (15.5, 60.0)])
  expect tab.value("Speed") == "0" and tab.stored_keys(:local) == []
}
