import test_tabs { css, open_tab, role }
import ../helpers/keeping { everything }
import ../helpers/playing { is_selected, readings, shapes, slide }
import ../rules/codes { encode }
import ../rules/pictures { solution }

with test_tabs

test "the keys do what the help says, even before anything has the focus" {
  tab = open_tab("/#toadstool")
  tab.press("p")
  expect tab.attribute("Shape 3: green bar", "aria-pressed") == "true"
  tab.press("n")
  slide(tab, "Lane", 30)
  tab.press("ctrl+z")
  expect readings(tab) == "1×, none, none, 13, tick 65"
  tab.press("ctrl+shift+z")
  expect readings(tab) == "1×, none, none, 30, tick 65"
  tab.press("r")
  expect tab.is_visible("Pause")
  tab.press("?")
  expect tab.has_text(role(:dialog), "bronze at 70%, silver at 85%, gold at 95%")
}

test "a race that's started in the middle of a drag lets go of the shape" {
  tab = open_tab("/#saucer")
  tab.point_at(css(".surface"), 120.0, 80.0)
  tab.pointer_down()
  expect tab.count(css(".holding")) == 1
  tab.press("r")
  tab.pointer_up()
  tab.click("Back to the preview")
  tab.point_at(css(".surface"), 300.0, 200.0)
  expect readings(tab) == "1×, none, none, 13, tick 65"
}

test "R runs the race after a color is chosen, and the shape keeps that color" {
  tab = open_tab("/#saucer")
  tab.type("Color", "green")
  tab.press_in("Color", "r")
  expect shapes(tab) == "green dome, purple disc" and tab.is_visible("Pause")
}

test "N and R work in the studio's Shape menu, and change no shape" {
  tab = open_tab("/#studio")
  tab.type("Shape", "dome")
  tab.press_in("Shape", "n")
  expect tab.attribute("Shape 2: pink square", "aria-pressed") == "true"
  tab.press_in("Shape", "r")
  expect shapes(tab) == "green dome, pink square, yellow triangle" and tab.is_visible("Pause")
}

test "the letters do what the help says and change no work, whichever control has the focus" {
  set_time_limit(120s)
  tab = open_tab(each("/#toadstool", "/#challenge/{encode(solution(:toadstool))}", "/#studio"))
  slide(tab, "Lane", 9)
  before = everything(tab)
  labels: List<Text> = [
    "Gallery", "Help", "Hint", "Add", "Undo", "Tick", "Lane", "Size", "Shape", "Color",
  ]
  controls = labels.filter(label => tab.count(label) == 1)
  expect controls.count(label => label is "Shape" | "Color") == tab.count(css("select"))
  for control in controls {
    tab.press_in(control, "n")
    expect is_selected(tab, 2)
    tab.press_in(control, "p")
    expect is_selected(tab, 1)
    tab.press_in(control, "?")
    tab.click("Close")
    tab.press_in(control, "r")
    expect tab.is_visible("Pause")
    tab.click("Back to the preview")
    expect everything(tab) == before
  }
}

test "a letter that's held down in a menu, or typed with Shift, changes no work" {
  tab = open_tab("/#studio")
  key = each("r", "p")
  tab.focus(each("Color", "Shape"))
  tab.press("shift+{key}")
  tab.key_down(key)
  for _ in 0..3 { tab.key_repeat(key) }
  expect tab.stored_keys(:local) == []
}

test "the menus still work from the keyboard" {
  tab = open_tab("/#studio")
  tab.press_in("Color", "o")
  tab.press("down")
  tab.press_in("Shape", "home")
  tab.press("down")
  expect shapes(tab) == "yellow ring, pink square, yellow triangle"
}
