import test_tabs { css, open_tab, role }
import ../looking { readings, shapes, slide }

with test_tabs

test "the keys do what the help says, even before anything has the focus" {
  tab = open_tab("/#toadstool")
  tab.press("p")
  expect tab.attribute("Shape 3: green bar", "aria-pressed") == "true"
  tab.press("n")
  slide(tab, "Lane", 30)
  tab.press("ctrl+z")
  expect readings(tab) == "1×, none, none, 13, tick 65"
  tab.press("ctrl+shift+z")
  expect readings(tab) == "1×, none, none, 30, tick 65"
  tab.press("r")
  expect tab.is_visible("Pause")
  tab.press("?")
  expect tab.has_text(role(:dialog), "bronze at 70%, silver at 85%, gold at 95%")
}

test "a race that's started in the middle of a drag lets go of the shape" {
  tab = open_tab("/#saucer")
  tab.point_at(css(".surface"), 120.0, 80.0)
  tab.pointer_down()
  expect tab.count(css(".holding")) == 1
  tab.press("r")
  tab.pointer_up()
  tab.click("Back to the preview")
  tab.point_at(css(".surface"), 300.0, 200.0)
  expect readings(tab) == "1×, none, none, 13, tick 65"
}

test "R runs the race after a color is chosen, and the shape keeps that color" {
  tab = open_tab("/#saucer")
  tab.type("Color", "green")
  tab.press_in("Color", "r")
  expect shapes(tab) == "green dome, purple disc" and tab.is_visible("Pause")
}

test "N and R work in the studio's Shape menu, and change no shape" {
  tab = open_tab("/#studio")
  tab.type("Shape", "dome")
  tab.press_in("Shape", "n")
  expect tab.attribute("Shape 2: pink square", "aria-pressed") == "true"
  tab.press_in("Shape", "r")
  expect shapes(tab) == "green dome, pink square, yellow triangle" and tab.is_visible("Pause")
}
