import test_tabs { TestColor, css, open_tab }
import ../helpers/pixels { first_misprint, opaque, photo_at }
import ../helpers/playing { is_selected, open_studio, overlap, readings, shapes, slide }
import ../helpers/samples { jumble }
import ../rules/camera { nobody, preview }
import ../rules/solutions

with test_tabs

test "an added shape can be restyled, and is still there after a reload" {
  tab = open_tab("/#studio")
  tab.click("Add")
  tab.type("Shape", "ring")
  tab.type("Color", "blue")
  slide(tab, "Size", 20)
  slide(tab, "Start", 6)
  tab.reload()
  expect [230, 246, 251].map(tick => photo_at(tab, tick, 120)).join(" ") == "blank blue blank"
}

test "Add takes the selected kind and the next color, and Remove selects the shape before" {
  tab = open_tab("/")
  tab.click("New picture")
  expect shapes(tab) == "blue square" and tab.value("Size") == "40"
  tab.type("Shape", "ring")
  for _ in 0..2 { tab.click("Add") }
  expect shapes(tab) == "blue ring, brown ring, red ring" and is_selected(tab, 3)
  expect tab.value("Size") == "36" and readings(tab) == "1×, none, none, 24, tick 200"
  tab.click("Remove")
  expect shapes(tab) == "blue ring, brown ring" and is_selected(tab, 2)
}

test "there are from one to twelve shapes, and Undo follows them" {
  tab = open_tab("/#studio")
  tab.click("Shape 2: pink square")
  for _ in 0..2 { tab.click("Remove") }
  expect tab.is_disabled("Remove") and tab.is_visible("Shape 1: yellow triangle")
  for _ in 0..11 { tab.click("Add") }
  expect tab.is_disabled("Add")
  tab.click("Undo")
  expect tab.count(css(".shapes button")) == 11 and tab.count(css("[aria-pressed=true]")) == 1
}

test "a tab copes when another removes the shape that it has selected" {
  tab = open_studio(solutions.lotus)
  other = open_tab("/#studio")
  other.click("Shape 3: yellow triangle")
  tab.click("Remove")
  expect other.attribute("Shape 2: yellow triangle", "aria-pressed") == "true"
}

test "a friend gets the picture and its shapes, but not its settings" {
  tab = open_tab("/#studio")
  for _ in 0..2 { tab.click("Remove") }
  tab.click("Challenge a friend")
  tab.click("Copy the link")
  expect tab.copied() == tab.value("Link")
  link = tab.value("Link")

  friend = open_tab("/#{link.cut('#').1 else ""}", browser: "friend")
  expect readings(friend) == "1×, none, none, 13, tick 65" and overlap(friend) == "0%"
  for (label, notch) in [("Speed", -2), ("Spin", -10), ("Tilt", 4), ("Lane", 27), ("Start", 40)] {
    slide(friend, label, notch)
  }

  expect overlap(friend) == "100%"
}

test "the link to a full studio has all of its shapes, as they are now" {
  var made = List.filled_by(12, at => {
    Runner(Shape.all[at % 6], 20 + at, Color.all[at % 10], start: 7 * at, spin: at, tilt: -at)
  })

  tab = open_studio(made)
  tab.click("Challenge a friend")
  tab.click("Close")
  slide(tab, "Lane", 9)
  made[0].lane = 9
  tab.click("Challenge a friend")
  expect tab.value("Link").cut('#').1 == "challenge/{ticket_for(Challenge { lineup: made })}"
}

test "every pixel of a friend's target is the sender's photograph" {
  set_time_limit(10m)
  tab = open_studio(jumble)
  tab.click("Challenge a friend")
  link = tab.value("Link")
  friend = open_tab("/#{link.cut('#').1 else ""}", browser: "friend")
  gray = opaque("#d3ccbe")
  expected = preview(jumble).map(slice => {
    slice.map(seen => if seen == nobody { TestColor {} } else { gray })
  })

  expect first_misprint(friend, "target", expected) is none
}
