import test_tabs { becomes_true }
import ./png { Bitmap }
import ../helpers/pixels { Colors, colors_of, opaque }
import ../helpers/playing { open_studio, slide, watch_whole_race }
import ../helpers/samples { jumble }
import ../rules/camera { preview }

with test_tabs

fn first_misprint(print: Bitmap, expected: Colors) -> (Int, Int)? {
  for x in 0..1200 {
    for y in 0..720 {
      if print.at(x, y) != expected[x / 3][y / 3] { return (x, y) }
    }
  }

  none
}

test "every pixel of a saved photograph is the latest race's, three times as large, on paper" {
  set_time_limit(120s)
  var lineup = jumble
  tab = open_studio(lineup)
  for earlier, lane in [36, 1] {
    slide(tab, "Lane", lane)
    lineup[0].set(:lane, lane)
    watch_whole_race(tab)
    tab.click("Save the photo")
    expect becomes_true(5s, () => tab.downloads().size == earlier + 1)

    print = png.read(tab.downloads()[earlier].body)
    expected = colors_of(preview(lineup), lineup, blank: opaque("#f6efe0"))
    expect (print.width, print.height) == (1200, 720)
    expect first_misprint(print, expected) is none
  }
}
