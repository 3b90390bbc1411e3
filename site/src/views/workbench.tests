import test_tabs { BrowserTab, becomes_true, css, open_tab, wait }
import ../helpers/pixels { layer_at, photo_at }
import ../helpers/playing {
  expect_verdict_within_track, make_saucer, overlap, skip_through_race, slide, watch_whole_race,
}

with test_tabs

fn samples(tab: BrowserTab) -> List<Text> {
  List.filled_by(40, step => photo_at(tab, 205 + step * 10, 30 + step * 4))
}

test "the raced photograph is the one that was previewed" {
  tab = open_tab("/#sailboat")
  slide(tab, "Speed", -6)
  slide(tab, "Spin", 9)
  previewed = samples(tab)
  expect previewed.has("red") and previewed.has("blank")
  watch_whole_race(tab)
  expect tab.is_visible("As raced") and samples(tab) == previewed
  expect tab.is_visible("The judge makes it {overlap(tab)}, and bronze takes 70%.")
}

test "a medal is announced at the finish, and leads on to the next picture" {
  tab = open_tab("/#saucer")
  make_saucer(tab)
  watch_whole_race(tab)
  expect tab.texts(css("h2")) == ["A perfect likeness!"]
  tab.click("Keep adjusting")

  // This takes a seventh off the ellipse, which is 11% of the saucer.
  slide(tab, "Speed", -6)
  watch_whole_race(tab)
  expect tab.texts(css("h2")) == ["Silver!"]
  tab.click("Next: Toadstool")
  expect tab.texts(css("h1, h2")) == ["Toadstool"] and tab.is_disabled("Undo")
}

test "a race can be paused, wound on and resumed" {
  tab = open_tab("/#saucer")
  tab.click("Run the race")
  expect tab.is_visible("The camera starts at tick 200")
  tab.click("Pause")
  wait(1s)
  expect tab.is_visible("Tick 0")
  tab.type("Tick", "590")
  tab.click("Resume")
  wait(500ms)
  expect tab.is_visible("No medal yet")
  tab.click("Race again")
  expect tab.is_visible("Tick 0") and not tab.is_visible("No medal yet")
}

test "a change in the middle of a race calls it off" {
  tab = open_tab("/#saucer")
  tab.click("Run the race")
  wait(300ms)
  slide(tab, "Start", 20)
  wait(10s)
  expect tab.is_visible("Run the race") and tab.is_visible("Tick 300")
}

test "the selected shape's image is outlined" {
  tab = open_tab("/#saucer")
  tab.click("Shape 2: purple disc")
  expect [137, 139, 141].map(row => layer_at(tab, "selection", 535, row).a) == [0, 255, 0]
}

test "the photograph is saved as a PNG" {
  tab = open_tab("/#saucer")
  watch_whole_race(tab)
  expect photo_at(tab, 535, 175) == "purple"
  tab.click("Save the photo")
  expect becomes_true(5s, () => tab.downloads().size == 1)
  png = tab.downloads()[0].body
  expect png[1..4] == "PNG".bytes and png.be32(16) == 1200 and png.be32(20) == 720
}

test "the target is outlined, whichever shape is selected" {
  tab = open_tab("/#saucer")

  // The saucer's disc ends at row 175.
  expect [175, 176, 177].map(row => layer_at(tab, "target-edge", 400, row).a) == [0, 255, 0]
}

test "a race's film ends at the tick that's on show, even after it's rewound" {
  tab = open_tab("/#saucer")
  tab.click("Run the race")
  for tick in [265, 560, 265] {
    tab.type("Tick", "{tick}")
    row = if tick == 265 { 40 } else { 175 }
    expect photo_at(tab, tick, row) != "blank" and photo_at(tab, tick + 1, row) == "blank"
  }
}

test "the verdict stays within the track, on a screen of any width" {
  set_time_limit(120s)
  tab = open_tab("/#saucer")
  if each(true, false) { make_saucer(tab) }
  skip_through_race(tab)
  for width in [320, 390, 704, 705, 720, 820, 960, 1024, 1280] {
    tab.resize(width, 900)
    expect_verdict_within_track(tab)
  }
}

test "on a phone, the track and the sliders stay where they are through a race" {
  tab = open_tab(each("/#saucer", "/#studio"))
  tab.resize(390, 800)
  before = tab.bounding_boxes(css(".track, .panel"))
  tab.click("Run the race")
  expect tab.bounding_boxes(css(".track, .panel")) == before
  tab.type("Tick", "599")
  expect tab.bounding_boxes(css(".track, .panel")) == before
}

test "on a phone, the photograph stays in sight above the sliders" {
  tab = open_tab("/#horse")
  tab.resize(390, 800)
  tab.scroll_by(css("h1"), 0.0, 2000.0)
  (photo, panel) = (tab.bounding_box(css(".film")), tab.bounding_box(css(".panel")))
  expect photo.y >= 0.0 and photo.y + photo.height < panel.y and panel.y + panel.height <= 800.0
}
