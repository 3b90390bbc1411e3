// Work that's saved as it's done, whether or not it's raced.
import json
import test_tabs { css, open_blank_tab, open_tab }
import ../helpers/playing { make_saucer, overlap, readings, slide }
import ../rules/pictures { Picture, solution }

with test_tabs

test "work outlasts a reload, and shows in a second tab" {
  tab = open_tab("/#saucer")
  other = open_tab("/#saucer")
  slide(other, "Lane", 5)
  make_saucer(tab)
  tab.reload()
  expect overlap(tab) == "100%" and overlap(other) == "100%" and other.is_disabled("Undo")
}

test "a slide that's interrupted, as by a phone call, is saved as it shows" {
  tab = open_tab("/#saucer")
  width = tab.bounding_box("Lane").width
  tab.finger_down("Lane", width * 0.27, 12.0)
  tab.finger_move("Lane", width, 12.0)
  tab.cancel_touch()
  expect readings(tab) == "1×, none, none, 47, tick 65"
  tab.click("Gallery")
  tab.back()
  expect readings(tab) == "1×, none, none, 47, tick 65"
}

test "a drag that's under way when the page is left is saved as it shows" {
  tab = open_tab("/")
  tab.click("Start playing")
  tab.point_at(css(".surface"), 120.0, 80.0)
  tab.pointer_down()
  tab.point_at(css(".surface"), 900.0, 600.0)
  expect readings(tab) == "1×, none, none, 47, tick 395"
  tab.back()
  tab.pointer_up()
  tab.forward()
  expect readings(tab) == "1×, none, none, 47, tick 395"
}

test "saved work that's damaged, or has the wrong shapes, is ignored" {
  code = each("nonsense", encode(solution(:horse)))
  tab = open_blank_tab()
  codes = Map.of(Picture.all, picture => ("{picture.name}", "{code}"))
  tab.store(:local, "best", "\{\"codes\":{json.encode(codes)}}")
  tab.store(:local, "draft/{encode(solution(:saucer))}", "\"{code}\"")
  tab.visit("/")
  tab.click("Start playing")
  expect readings(tab) == "1×, none, none, 13, tick 65"
}
