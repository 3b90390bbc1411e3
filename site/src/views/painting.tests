// Painting the shapes of a gallery picture or a challenge.
import test_tabs { BrowserTab, css, open_tab }
import ../helpers/keeping { everything }
import ../helpers/pixels { layer_at, opaque, photo_at, track_at }
import ../helpers/playing { overlap, paint, readings, shapes, slide }
import ../helpers/samples { saucer_link }
import ../rules/codes { encode }
import ../rules/dealing { deal }
import ../rules/pictures { solution }
import ../rules/runners { Color }

with test_tabs

const coal_cat = "coal bar, coal disc, coal disc, coal dome, coal dome"
const ginger_cat = "coal bar, orange disc, coal disc, coal dome, coal dome"

fn open_ginger_cat() -> BrowserTab {
  tab = open_tab("/#cat")
  expect shapes(tab) == coal_cat and overlap(tab) == "14.3%"
  paint(tab, 2, "orange")
  tab
}

test "a painted shape shows its color at once and after a reload, and nothing else changes" {
  tab = open_ginger_cat()
  if each(false, true) {
    tab.reload()
    tab.click("Shape 2: orange disc")
  }

  expect shapes(tab) == ginger_cat and tab.value("Color") == "orange"
  expect readings(tab) == "1×, none, none, 35, tick 130" and overlap(tab) == "14.3%"
  expect photo_at(tab, 330, 175) == "orange" and photo_at(tab, 265, 65) == "coal"
  expect tab.is_visible("Tick 330") and track_at(tab, 20, 175) == "orange"
  expect tab.color_at(css("[aria-pressed=true] canvas"), 22.0, 22.0) == opaque(Color.orange.css)
  expect layer_at(tab, "target", 400, 160) == opaque("#d3ccbe")

  var expected = deal(solution(:cat))
  expected[1].color = :orange
  expect everything(tab).values() == [some("\"{encode(expected)}\"")]
}

test "every screen has the same ten colors, and the menu follows the selected shape" {
  tab = open_tab(each("/#saucer", saucer_link, "/#studio"))
  names = tab.texts(css("[aria-label=Color] option"))
  expect names.join(" ") == "coal brown red orange yellow green teal blue purple pink"
  first = tab.value("Color")
  for name in names {
    paint(tab, 2, name)
    expect shapes(tab).contains(", {name} ")
    tab.click(css(".shapes button:first-child"))
    expect tab.value("Color") == first
  }
}

test "painting is one step to undo, and Reset puts back the dealt colors" {
  tab = open_ginger_cat()
  tab.click("Undo")
  expect shapes(tab) == coal_cat and tab.value("Color") == "coal" and tab.is_disabled("Undo")
  tab.click("Redo")
  expect shapes(tab) == ginger_cat and tab.is_enabled("Reset")
  tab.click("Reset")
  expect shapes(tab) == coal_cat and tab.is_disabled("Reset")
  tab.click("Undo")
  expect shapes(tab) == ginger_cat
}

test "painting is a step of its own, even after a slide that was interrupted" {
  tab = open_tab("/#saucer")
  width = tab.bounding_box("Lane").width
  tab.finger_down("Lane", width * 0.27, 12.0)
  tab.finger_move("Lane", width, 12.0)
  tab.cancel_touch()
  tab.type("Color", "red")
  tab.press("ctrl+z")
  expect shapes(tab) == "teal dome, purple disc" and readings(tab) == "1×, none, none, 47, tick 65"
}

test "hints finish a painted picture, and change no color" {
  set_time_limit(120s)
  tab = open_ginger_cat()
  while overlap(tab) != "100%" {
    tab.click("Hint")
    expect shapes(tab) == ginger_cat
  }
}

test "painting a challenge with the saucer's very lineup leaves the saucer alone" {
  tab = open_tab(saucer_link)
  paint(tab, 2, "yellow")
  tab.visit("/#saucer")
  expect shapes(tab) == "teal dome, purple disc"
  paint(tab, 1, "pink")
  tab.visit(saucer_link)
  expect shapes(tab) == "teal dome, yellow disc"
}

test "a challenge that's painted to look like another shares nothing with it" {
  (red_egg, blue_egg) = ("/#challenge/0E2o404cc", "/#challenge/0E7o404cc")
  tab = open_tab(red_egg)
  paint(tab, 1, "blue")
  slide(tab, "Lane", 9)
  tab.visit(blue_egg)
  expect shapes(tab) == "blue disc" and tab.is_disabled("Reset")
  tab.click("Gallery")
  expect tab.count(css(".challenges li")) == 2
}

test "two tabs that paint one picture both keep their colors" {
  tabs = [open_tab("/#saucer"), open_tab("/#saucer")]
  paint(tabs[0], 1, "red")
  paint(tabs[1], 2, "green")
  for tab in tabs { expect shapes(tab) == "red dome, green disc" }
}

test "the menu fits within the panel on a phone" {
  tab = open_tab(each("/#saucer", "/#horse", "/#studio"))
  tab.resize(390, 800)
  (menu, panel) = (tab.bounding_box("Color"), tab.bounding_box(css(".panel")))
  expect panel.x < menu.x and menu.x + menu.width < panel.x + panel.width and menu.width > 70.0
  expect not tab.overflows_horizontally(css("html, .panel, .tools"))
}
