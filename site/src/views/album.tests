import test_tabs { BrowserTab, css, open_blank_tab, open_tab, role }
import ../helpers/keeping { delete, develop_cards, everything, open_picture, picture_names, rename }
import ../helpers/pixels { inked }
import ../helpers/playing { readings, slide }

with test_tabs

// The front page, in a browser where the version before the album saved the egg in its studio.
fn open_with_old_egg() -> BrowserTab {
  tab = open_blank_tab()
  tab.store(:local, "studio", `"0E2o404cc"`)
  tab.visit("/")
  tab
}

test "the studio's earlier work is the first picture, with its photograph" {
  tab = open_with_old_egg()
  expect picture_names(tab) == ["Untitled"]

  // A disc of radius 40, at 0.6 rows a tick, reaches 66 columns from the middle.
  develop_cards()
  expect inked(tab, ".pictures .film", [131, 136, 264, 269]) == [false, true, true, false]
  tab.click("Make your own")
  expect tab.address() == "/#picture/first" and readings(tab) == "0.6×, none, none, 24, tick 200"
}

test "the opening picture joins the album once it's changed, and Undo carries on" {
  tab = open_tab("/")
  tab.click("Make your own")
  tab.click("Shape 2: pink square")
  tab.click("Gallery")
  expect picture_names(tab) == [] and tab.has_text(css(".pictures"), "no pictures yet")

  tab.click("Make your own")
  slide(tab, "Lane", 9)
  address = tab.address()
  expect address.starts_with("/#picture/") and tab.is_enabled("Undo")
  tab.back()
  expect picture_names(tab) == ["Untitled"] and open_picture(tab, 1) == address
  expect readings(tab) == "0.35×, 0.25° left, none, 9, tick 200"
}

test "the drag that brings the opening picture into the album carries on" {
  tab = open_tab("/#studio")
  surface = tab.bounding_box(css(".surface"))
  tab.point_at(css(".surface"), surface.width / 2.0, surface.height / 2.0)
  tab.pointer_down()
  for share in [0.7, 1.0] {
    tab.point_at(css(".surface"), surface.width / 2.0, surface.height * share)
  }

  expect readings(tab) == "0.7×, 4° left, 60° right, 47, tick 200"
}

test "a new picture has one shape, and the cards are newest made first, whichever was changed" {
  tab = open_with_old_egg()
  var addresses: List<Text> = ["/#picture/first"]
  for _ in 0..3 {
    tab.click("New picture")
    expect tab.count(css(".shapes button")) == 1
    addresses.insert(0, tab.address())
    tab.click("Gallery")
  }

  tab.visit(addresses[2])
  slide(tab, "Lane", 9)
  for at, address in addresses {
    tab.click("Gallery")
    expect open_picture(tab, at + 1) == address
    expect tab.value("Lane") == if at == 2 { "9" } else { "24" }
  }

  tab.visit("/#studio")
  expect tab.address() == addresses[0]
}

test "two tabs that each change the opening picture make two pictures" {
  tabs = [open_tab("/#studio"), open_tab("/#studio")]
  for at, tab in tabs { slide(tab, "Lane", 5 + at) }
  for at, tab in tabs {
    tab.reload()
    expect tab.value("Lane") == "{5 + at}"
  }
}

test "an address with no picture says so, and makes none" {
  tab = open_tab(each("/#picture/first", "/#picture/", "/#picture/nonsense"))
  expect tab.has_text(role(:alert), "gone") and tab.is_visible("Start playing")
  expect tab.stored_keys(:local) == []
}

test "a picture whose label is damaged keeps its work" {
  tab = open_blank_tab()
  tab.store(:local, "picture/a", "nonsense")
  tab.store(:local, "studio/a", `"0E2o404cc"`)
  tab.visit("/")
  expect picture_names(tab) == ["Untitled"] and open_picture(tab, 1) == "/#picture/a"
  expect readings(tab) == "0.6×, none, none, 24, tick 200"
}

// The cards are then "Pea" and "Egg".
fn open_with_pea_and_egg() -> BrowserTab {
  tab = open_with_old_egg()
  rename(tab, "Rename Untitled", "Egg")
  tab.click("Duplicate Egg")
  expect picture_names(tab) == ["Egg", "Egg"]
  rename(tab, css(".pictures li:first-child button", text: "Rename"), "Pea")
  tab
}

test "a picture is renamed, duplicated and deleted, and the other is left alone" {
  tab = open_with_pea_and_egg()
  _ = open_picture(tab, 1)
  expect tab.texts(css("h1")) == ["Pea"] and readings(tab).starts_with("0.6×")
  slide(tab, "Speed", 0)
  tab.click("Gallery")
  tab.reload()
  expect picture_names(tab) == ["Pea", "Egg"]
  egg_address = open_picture(tab, 2)
  expect readings(tab).starts_with("0.6×")

  tab.click("Gallery")
  tab.click("Delete Egg")
  expect tab.is_visible("Delete “Egg”?")
  tab.click("Cancel")
  expect picture_names(tab) == ["Pea", "Egg"]
  delete(tab, "Egg")
  expect picture_names(tab) == ["Pea"]
  tab.visit(egg_address)
  expect tab.has_text(role(:alert), "That picture is gone.") and picture_names(tab) == ["Pea"]
  _ = open_picture(tab, 1)
  expect readings(tab).starts_with("1×")
}

test "a deleted picture leaves nothing behind, and no later one takes its address" {
  tab = open_with_pea_and_egg()
  for name in ["Pea", "Egg"] { delete(tab, name) }
  expect tab.stored_keys(:local) == [] and tab.has_text(css(".pictures"), "no pictures yet")
  tab.click("Make your own")
  slide(tab, "Lane", 9)
  tab.visit("/#picture/first")
  expect tab.has_text(role(:alert), "gone") and picture_names(tab) == ["Untitled"]
}

test "a name that's too long is refused, and a blank one reads Untitled" {
  tab = open_tab("/#studio")
  tab.click("Rename")
  tab.type("Name", "n".repeat(41))
  expect tab.is_disabled("Save") and tab.has_text(role(:dialog), "too long")
  tab.type("Name", "  {"n".repeat(40)}  ")
  tab.press("enter")
  tab.reload()
  expect tab.texts(css("h1")) == ["n".repeat(40)] and tab.count(css(".shapes button")) == 3
  rename(tab, "Rename", "   ")
  expect tab.texts(css("h1")) == ["Untitled"]
}

test "tabs on different pictures keep each other's changes, and the front page follows" {
  front = open_with_pea_and_egg()
  tabs = [open_tab("/"), open_tab("/")]
  for at, tab in tabs { _ = open_picture(tab, at + 1) }
  for lane in [5, 15] {
    for at, tab in tabs { slide(tab, "Lane", lane + at) }
  }

  rename(front, "Rename Egg", "Yolk")
  rename(tabs[0], "Rename", "Pod")
  expect picture_names(front) == ["Pod", "Yolk"] and tabs[1].texts(css("h1")) == ["Yolk"]
  for at, tab in tabs {
    tab.reload()
    expect tab.value("Lane") == "{15 + at}"
  }
}

test "a tab whose picture is deleted elsewhere says so, and shows the front page" {
  (place, name, other_name) = each((1, "Pea", "Egg"), (2, "Egg", "Pea"))
  front = open_with_pea_and_egg()
  tab = open_tab("/")
  _ = open_picture(tab, place)
  slide(tab, "Lane", 9)
  delete(front, name)
  for _ in 0..2 {
    expect tab.has_text(role(:alert), "That picture is gone.")
      and picture_names(tab) == [other_name]
    tab.reload()
  }
}

test "a tab that hasn't heard of a deletion doesn't bring its picture back" {
  tab = open_with_old_egg()
  tab.click(each("Make your own", "New picture"))
  for key in tab.stored_keys(:local) { tab.store(:local, key, none, is_heard: false) }
  if each(true, false) { slide(tab, "Lane", 9) } else { rename(tab, "Rename", "Back again") }
  expect tab.has_text(role(:alert), "gone") and tab.stored_keys(:local) == []
}

test "with full storage the page warns, and the pictures stay as they were" {
  tab = open_with_pea_and_egg()
  before = everything(tab)
  tab.set_storage_full(true)
  expect not tab.has_text(css("body"), "couldn't be saved")
  match each("rename", "change", "New picture", "Duplicate Pea") {
    "rename" => rename(tab, "Rename Pea", "A longer name")
    "change" => {
      _ = open_picture(tab, 1)
      tab.click("Add")
    }
    button => tab.click(button)
  }

  expect tab.has_text(css("body"), "couldn't be saved") and everything(tab) == before
  tab.visit("/")
  delete(tab, "Pea")
  expect picture_names(tab) == ["Egg"]
}

test "the opening picture can be worked on with full storage, and joins when there's room" {
  tab = open_tab("/#studio")
  tab.set_storage_full(true)
  for lane in [8, 9] { slide(tab, "Lane", lane) }
  expect tab.count(css(".toast")) == 1 and tab.address() == "/#studio"
  tab.set_storage_full(false)
  slide(tab, "Start", 9)
  tab.reload()
  expect readings(tab) == "0.35×, 0.25° left, none, 9, tick 45"
}

test "a card's photograph follows another tab's work" {
  front = open_with_old_egg()
  develop_cards()
  slide(open_tab("/#studio"), "Speed", 0)
  expect inked(front, ".pictures .film", [158, 162]) == [false, true]
}

test "the longest names fit a phone, on a card, as a title and in the question" {
  tab = open_with_old_egg()
  tab.resize(360, 740)
  name = each("W", "🥚").repeat(40)
  rename(tab, "Rename Untitled", name)
  tab.click("Delete {name}")
  expect not tab.overflows_horizontally(css("html, dialog, .cards li, .name"))
  tab.click("Cancel")
  _ = open_picture(tab, 1)
  expect tab.texts(css("h1")) == [name] and not tab.overflows_horizontally(css("html, .name"))
}
