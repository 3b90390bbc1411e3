import test_tabs { becomes_true, css, open_blank_tab, open_tab, wait }
import ./helpers/pixels { layer_at, photo_at, track_at }
import ./helpers/playing { is_selected, overlap, readings, shapes, slide, watch_whole_race }

with test_tabs

test "the horse's body is a disc on the track, and twice as long in the photograph" {
  tab = open_tab("/")
  tab.type("Tick", "405")
  expect [85, 91, 149, 155].map(row => photo_at(tab, 405, row)).join(" ")
    == "blank brown brown blank"
  expect [85, 91, 149, 155].map(row => track_at(tab, 0, row)).join(" ") == "blank brown brown blank"
  tab.type("Tick", "599")
  expect photo_at(tab, 467, 120) == "brown" and photo_at(tab, 471, 120) == "blank"
}

test "the film holds nothing from after the tick that's on show" {
  tab = open_tab("/")
  tab.type("Tick", "450")
  tab.type("Tick", "405")
  expect photo_at(tab, 405, 120) == "brown" and photo_at(tab, 406, 120) == "blank"
}

test "the demonstration can be paused, and otherwise goes round again" {
  tab = open_tab("/")
  tab.set_frame_rate(5)
  tab.click("Pause")
  wait(5s)
  expect tab.is_visible("Tick 450")
  tab.click("Resume")
  wait(4s)
  expect tab.is_visible("Tick 599")
  expect becomes_true(3s, () => not tab.is_visible("Tick 599"))
}

test "the demonstration stands still for someone who wants less motion" {
  tab = open_blank_tab()
  tab.set_reduced_motion(true)
  tab.visit("/")
  wait(1s)
  expect tab.is_visible("Tick 450") and tab.is_visible("Resume")
}

test "a card opens its picture, with the target under the plain shapes" {
  tab = open_tab("/")
  expect tab.count(css(".gallery li")) == 12
  tab.click(css("a", showing: "Flying saucer"))
  expect tab.texts(css("h1")) == ["Flying saucer"]

  // The saucer is a disc of radius 36 at 0.3 rows a tick, so it reaches 120 ticks from tick 400.
  expect layer_at(tab, "target", 518, 140).a == 255 and layer_at(tab, "target", 521, 140).a == 0
  expect photo_at(tab, 265, 40) == "teal" and photo_at(tab, 535, 175) == "purple"
  tab.click("Gallery")
  expect tab.texts(css("h1")) == ["Photo Finish Portraits"]
  tab.back()
  expect tab.texts(css("h1")) == ["Flying saucer"]
}

test "the flying saucer is won just as README.md says" {
  tab = open_tab("/")
  tab.click("Start playing")
  expect shapes(tab) == "teal dome, purple disc" and is_selected(tab, 1)
  slide(tab, "Lane", 24)
  slide(tab, "Start", 40)
  expect readings(tab) == "1×, none, none, 24, tick 200" and overlap(tab) == "24.1%"
  tab.click("Shape 2: purple disc")
  slide(tab, "Lane", 28)
  slide(tab, "Start", 40)
  expect readings(tab) == "1×, none, none, 28, tick 200" and overlap(tab) == "49.4%"
  tab.press_in("Speed", "home")
  expect readings(tab) == "0.3×, none, none, 28, tick 200" and overlap(tab) == "100%"
  watch_whole_race(tab)
  expect tab.is_visible("A perfect likeness!")
  tab.click("Gallery")
  expect tab.texts(css(".gallery li"))[0] == "Flying saucer Gold, 100%"
}

test "an address that means nothing shows the front page, with no warning, and saves nothing" {
  tab = open_tab(each("/#nonsense", "/#Horse", "/#challenge"))
  expect tab.is_visible("Start playing") and tab.count(css(".warning")) == 0
  expect tab.stored_keys(:local) == []
}

test "every screen fits a phone" {
  tab = open_tab(each("/", "/#horse", "/#studio"))
  tab.resize(360, 740)
  expect not tab.overflows_horizontally(css("html, figcaption"))
  expect tab.bounding_box(css(".stage .film")).width > 320.0
}

test "random use never breaks a screen" {
  set_time_limit(120s)
  tab = open_tab(each("/#teapot", "/#studio"))
  tab.set_frame_rate(4)
  tab.run_random_steps(60)
}

test "the cursor and the ruler's numbers stand at their ticks' columns" {
  tab = open_tab("/#saucer")
  tab.type("Tick", "300")
  paper = tab.bounding_box(css(".paper"))
  column = paper.x + paper.width * 100.5 / 400.0
  mark = tab.bounding_box(css(".ruler span", text: "300"))
  expect (tab.bounding_box(css(".cursor")).x - column).abs() < 0.5
  expect (mark.x + mark.width / 2.0 - column).abs() < 0.5
}
