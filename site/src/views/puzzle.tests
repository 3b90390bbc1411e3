import test_tabs { BrowserTab, css, open_tab, wait }
import ../helpers/playing {
  make_saucer, overlap, readings, set_like, shape_button, slide, watch_whole_race,
}
import ../rules/codes { encode }
import ../rules/pictures { solution }
import ../rules/runners { Setting }
import ../rules/shapes { Shape }

with test_tabs

test "each of the gallery's targets can be made with the page's sliders" {
  set_time_limit(120s)
  picture = each(Picture.all)
  tab = open_tab("/#{picture.name}")
  set_like(tab, solution(picture))
  expect overlap(tab) == "100%"
}

test "a challenge can be made even if its disc and its ring were given a spin and a tilt" {
  set_time_limit(120s)
  sent =
    Shape.all.map(shape => Runner(shape, 30, :red, start: 10 + 12 * Int(shape), spin: 7, tilt: 5))
  tab = open_tab("/#challenge/{encode(sent)}")
  set_like(tab, sent)
  expect overlap(tab) == "100%"
  for position, runner in sent {
    tab.click("Shape {position + 1}: red {runner.shape.name}")
    disabled = Setting.all.filter(setting => tab.is_disabled(setting.label))
    expect disabled == if runner.shape is :disc | :ring { [:spin, :tilt] } else { [] }
  }
}

fn medals(tab: BrowserTab) -> List<Text> {
  tab.visit("/")
  tab.texts(css(".won"))
}

test "another tab's work calls a race off, and wins nothing until it's raced" {
  tab = open_tab("/#saucer")
  other = open_tab("/#saucer")
  tab.set_frame_rate(4)
  tab.click("Run the race")
  wait(2s)
  if each(true, false) { tab.click("Pause") }
  expect tab.is_visible("Developing")
  make_saucer(other)
  wait(10s)
  tab.type("Tick", "599")
  expect overlap(tab) == "100%" and tab.count(css(".result")) == 0
  expect tab.stored(:local, "best") is none

  watch_whole_race(tab)
  expect tab.count(css(".result")) == 1 and medals(other) == ["Gold, 100%"]
}

test "a verdict goes when another tab changes the work, and the record is of what was raced" {
  tab = open_tab("/#saucer")
  other = open_tab("/#saucer")
  make_saucer(tab)
  slide(tab, "Speed", -6)
  raced = overlap(tab)
  watch_whole_race(tab)
  expect tab.is_visible("Silver!") and tab.is_visible("The judge makes it {raced}.")

  make_saucer(other)
  expect overlap(tab) == "100%" and tab.count(css(".result")) == 0
  expect medals(tab) == ["Silver, {raced}"]
}

test "a change that the tab hasn't heard of is neither judged nor recorded" {
  tab = open_tab("/#saucer")
  make_saucer(tab)
  slide(tab, "Speed", -6)
  raced = overlap(tab)
  tab.click("Run the race")
  code = encode(solution(:saucer))
  tab.store(:local, "draft/{code}", "\"{code}\"", is_heard: false)
  tab.type("Tick", "599")
  expect tab.is_visible("The judge makes it {raced}.") and medals(tab) == ["Silver, {raced}"]
}

test "every way of changing the work calls a race off" {
  tab = open_tab("/#saucer")
  for lane in [20, 21] { slide(tab, "Lane", lane) }
  tab.click("Undo")
  tab.click("Run the race")
  tab.type("Tick", "400")
  expect tab.is_visible("Developing")
  tool = each("Undo", "Redo", "Hint", "Reset", "Color")
  if tool == "Color" { tab.type(tool, "red") } else { tab.click(tool) }
  expect not tab.is_visible("Developing") and tab.is_visible("Run the race")
}

test "Back to my best restores every shape of the record, as one step to undo" {
  tab = open_tab("/#saucer")
  make_saucer(tab)
  expect tab.is_disabled("Back to my best")
  watch_whole_race(tab)
  expect tab.is_disabled("Back to my best")
  tab.click("Reset")
  dealt = overlap(tab)
  tab.reload()
  tab.click("Back to my best")
  expect overlap(tab) == "100%" and tab.is_disabled("Back to my best")
  tab.click("Undo")
  expect overlap(tab) == dealt and tab.is_disabled("Undo") and tab.is_enabled("Back to my best")
  tab.visit("/#horse")
  expect tab.is_disabled("Back to my best")
}

test "a race that wins no medal is still a best to go back to" {
  tab = open_tab("/#saucer")
  watch_whole_race(tab)
  slide(tab, "Lane", 20)
  tab.click("Back to my best")
  expect readings(tab) == "1×, none, none, 13, tick 65"
}

// The lane and the start of each shape.
fn places(tab: BrowserTab) -> List<Text> {
  List.filled_by(tab.count(css(".shapes button")), at => {
    tab.click(shape_button(at + 1))
    tab.texts(css(".reading"))[3..].join(", ")
  })
}

const horse_code =
  "5M0j586fc5C0d356eg5C1t226f95M1y309d95s1w542bg5E1z507cg0w1o413cc2Y1l2898f2s1e235c94g1827acc"

test "the horse's very lineup is dealt in lanes of its own, in the gallery or as a challenge" {
  set_time_limit(120s)
  horse_lanes = [13, 30, 8, 38, 13, 20, 7, 35, 13, 41]
  usual_lanes = [13, 35, 8, 38, 13, 35, 7, 35, 13, 35]
  for (address, lanes, score) in [
    ("/#horse"[..], horse_lanes, "18%"),
    ("/#challenge/{horse_code}"[..], horse_lanes, "18%"),
    ("/#challenge/{horse_code.replace("5M0", "5M2")}"[..], usual_lanes, "13.5%"),
  ] {
    tab = open_tab(address)
    expect places(tab) == List.filled_by(10, at => "{lanes[at]}, tick {65 + 30 * at}")
    expect overlap(tab) == score
  }
}
