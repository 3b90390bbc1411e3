import test_tabs { BrowserTab, wait }
import ../helpers/pixels { colors_of, first_misprint }
import ../helpers/playing { open_studio, slide }
import ../helpers/samples { jumble }
import ../rules/camera { preview }

with test_tabs

// The first shape is moved into place, so that whatever it left behind would show.
fn open_jumble() -> BrowserTab {
  var before = jumble
  before[0].lane = 36
  tab = open_studio(before)
  slide(tab, "Lane", jumble[0].lane)
  tab
}

test "every pixel of the preview is the camera's" {
  set_time_limit(10m)
  expect first_misprint(open_jumble(), "film", colors_of(preview(jumble), jumble)) is none
}

test "every pixel of a race that's paused, rewound and resumed is the preview's" {
  set_time_limit(10m)
  tab = open_jumble()
  tab.set_frame_rate(7)
  tab.click("Run the race")
  wait(4s)
  tab.click("Pause")
  tab.type("Tick", "260")
  tab.click("Resume")
  wait(8s)
  expect tab.is_visible("As raced")
  expect first_misprint(tab, "film", colors_of(preview(jumble), jumble)) is none
}
