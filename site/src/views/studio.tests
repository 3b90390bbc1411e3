import test_tabs { css, open_tab, role }
import ../looking { overlap, photo_at, readings, slide }

with test_tabs

test "an added shape can be restyled, and is still there after a reload" {
  tab = open_tab("/#studio")
  tab.click("Add")
  tab.type("Shape", "ring")
  tab.type("Color", "blue")
  slide(tab, "Size", 20)
  slide(tab, "Start", 6)
  tab.reload()
  expect [230, 246, 251].map(tick => photo_at(tab, tick, 120)).join(" ") == "blank blue blank"
}

test "there are from one to twelve shapes, and Undo follows them" {
  tab = open_tab("/#studio")
  tab.click("Shape 2: pink square")
  for _ in 0..2 { tab.click("Remove") }
  expect tab.is_disabled("Remove") and tab.is_visible("Shape 1: yellow triangle")
  for _ in 0..11 { tab.click("Add") }
  expect tab.is_disabled("Add")
  tab.click("Undo")
  expect tab.count(css(".shapes button")) == 11 and tab.count(css("[aria-pressed=true]")) == 1
}

test "a tab copes when another removes the shape that it has selected" {
  tab = open_tab("/#studio")
  other = open_tab("/#studio")
  other.click("Shape 3: yellow triangle")
  tab.click("Remove")
  expect other.attribute("Shape 2: yellow triangle", "aria-pressed") == "true"
}

test "a friend gets the picture and its shapes, but not its settings" {
  tab = open_tab("/#studio")
  for _ in 0..2 { tab.click("Remove") }
  tab.click("Challenge a friend")
  tab.click("Copy the link")
  expect tab.copied() == tab.value("Link")
  link = tab.value("Link")

  friend = open_tab("/#{link.cut('#').1 else ""}", browser: "friend")
  expect readings(friend) == "1×, none, none, 13, tick 65" and overlap(friend) == "0%"
  for (label, notch) in [("Speed", -2), ("Spin", -10), ("Tilt", 4), ("Lane", 27), ("Start", 40)] {
    slide(friend, label, notch)
  }

  expect overlap(friend) == "100%"
}

test "a damaged link says so" {
  tab = open_tab("/#challenge/5A2a79")
  expect tab.has_text(role(:alert), "damaged") and tab.is_visible("Start playing")
}
