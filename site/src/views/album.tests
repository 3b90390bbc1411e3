import test_tabs { BrowserTab, css, open_blank_tab, open_tab, role }
import ../looking { open_picture, picture_names, readings, slide }

with test_tabs

// The front page, in a browser where the version before the album saved the egg in its studio.
fn open_with_old_egg() -> BrowserTab {
  tab = open_blank_tab()
  tab.store(:local, "studio", `"0E2o404cc"`)
  tab.visit("/")
  tab
}

// Whether a card's canvas is inked at some columns of its middle row.
fn inked(tab: BrowserTab, canvas: Str, columns: [Int]) -> List<Bool> {
  scale = tab.bounding_box(css(canvas)).width / 400.0
  columns.map(column => tab.color_at(css(canvas), F64(column) * scale, 120.0 * scale).a == 255)
}

test "the studio's earlier work is the first picture, with its photograph" {
  tab = open_with_old_egg()
  expect picture_names(tab) == ["Untitled"]

  // A disc of radius 40, at 0.6 rows a tick, reaches 66 columns from the middle.
  expect inked(tab, ".pictures .film", [131, 136, 264, 269]) == [false, true, true, false]
  tab.click("Make your own")
  expect tab.address() == "/#picture/first" and readings(tab) == "0.6×, none, none, 24, tick 200"
}

test "the opening picture joins the album once it's changed, and Undo carries on" {
  tab = open_tab("/")
  tab.click("Make your own")
  tab.click("Shape 2: pink square")
  tab.click("Gallery")
  expect picture_names(tab) == [] and tab.has_text(css(".pictures"), "no pictures yet")

  tab.click("Make your own")
  slide(tab, "Lane", 9)
  address = tab.address()
  expect address.starts_with("/#picture/") and tab.is_enabled("Undo")
  tab.back()
  expect picture_names(tab) == ["Untitled"] and open_picture(tab, 1) == address
  expect readings(tab) == "0.35×, 0.25° left, none, 9, tick 200"
}

test "the drag that brings the opening picture into the album carries on" {
  tab = open_tab("/#studio")
  surface = tab.bounding_box(css(".surface"))
  tab.point_at(css(".surface"), surface.width / 2.0, surface.height / 2.0)
  tab.pointer_down()
  for share in [0.7, 1.0] {
    tab.point_at(css(".surface"), surface.width / 2.0, surface.height * share)
  }

  expect readings(tab) == "0.7×, 4° left, 60° right, 47, tick 200"
}

test "a new picture has one shape, and the cards are newest made first, whichever was changed" {
  tab = open_with_old_egg()
  var addresses: List<Text> = ["/#picture/first"]
  for _ in 0..3 {
    tab.click("New picture")
    expect tab.count(css(".shapes button")) == 1
    addresses.insert(0, tab.address())
    tab.click("Gallery")
  }

  tab.visit(addresses[2])
  slide(tab, "Lane", 9)
  for at, address in addresses {
    tab.click("Gallery")
    expect open_picture(tab, at + 1) == address
    expect tab.value("Lane") == if at == 2 { "9" } else { "24" }
  }

  tab.visit("/#studio")
  expect tab.address() == addresses[0]
}

test "two tabs that each change the opening picture make two pictures" {
  tabs = [open_tab("/#studio"), open_tab("/#studio")]
  for at, tab in tabs { slide(tab, "Lane", 5 + at) }
  for at, tab in tabs {
    tab.reload()
    expect tab.value("Lane") == "{5 + at}"
  }
}

test "an address with no picture says so, and makes none" {
  tab = open_tab(each("/#picture/first", "/#picture/", "/#picture/nonsense"))
  expect tab.has_text(role(:alert), "gone") and tab.is_visible("Start playing")
  expect tab.stored_keys(:local) == []
}

test "a picture whose label is damaged keeps its work" {
  tab = open_blank_tab()
  tab.store(:local, "picture/a", "nonsense")
  tab.store(:local, "studio/a", `"0E2o404cc"`)
  tab.visit("/")
  expect picture_names(tab) == ["Untitled"] and open_picture(tab, 1) == "/#picture/a"
  expect readings(tab) == "0.6×, none, none, 24, tick 200"
}
