// A character can have any number of accents, so a name also has a limit in bytes.
import codec
import json
import test_tabs { BrowserTab, css, open_blank_tab, open_tab, role }
import ../helpers/keeping { delete, develop_cards, everything, open_picture, picture_names, rename }
import ../helpers/playing { open_studio, readings }
import ../helpers/samples { egg }

with test_tabs

// One character, of one byte and two more for each accent.
fn accented(accents: Int) -> Text { "a{"\u{301}".repeat(accents)}" }

// A link to the egg that has the right checksum, whatever its name.
fn link_named(name: Str) -> Text {
  body = "0E2o404cc-{codec.hex(name)}"
  var checksum = 0
  for at, byte in body.bytes { checksum += (at + 1) * byte }

  "/#challenge/n{checksum}-{body}"
}

// A label as it was saved before there was a limit.
fn store_label(tab: BrowserTab, key: Str, name: Text, added_at: Int) {
  tab.store(:local, key, "\{\"name\":{json.encode(name)},\"added_at\":{added_at}}")
}

test "a name of up to 2,000 bytes is kept, and so is its link's" {
  set_time_limit(120s)
  name = each("👨‍👩‍👧‍👦".repeat(40), "a{accented(999)}")
  tab = open_studio(egg)
  rename(tab, "Rename", name)
  tab.reload()
  expect tab.texts(css("h1")) == [name]
  tab.click("Challenge a friend")
  expect tab.value("Link").ends_with(link_named(name))
  expect open_tab(link_named(name), browser: "friend").texts(css("h1")) == [name]
}

test "a name of 2,001 bytes is refused when it's typed, and the page says why" {
  set_time_limit(120s)
  tab = open_studio(egg)
  before = everything(tab)
  tab.click("Rename")
  tab.type("Name", accented(1000))
  tab.press("enter")
  expect everything(tab) == before and tab.is_disabled("Save")
  expect tab.has_text(role(:dialog), "That's too long. A name has up to 2,000 bytes")
}

test "a link with a name of 2,001 bytes is damaged, and adds or renames nothing" {
  tab = open_tab(each("/", link_named("Egg")))
  before = everything(tab)
  tab.visit(link_named(accented(1000)))
  expect tab.is_visible("That challenge's link is damaged. Ask for it to be sent again.")
  expect everything(tab) == before
}

test "a challenge that was saved with a longer name has none, and keeps its place, work and record" {
  tab = open_blank_tab()
  store_label(tab, "challenge/0E7o404cc", "Older", 1)
  store_label(tab, "challenge/0E2o404cc", accented(1000), 2)
  tab.store(:local, "draft/0E2o404cc", `"0E2o405cc"`)
  tab.store(:local, "best/0E2o404cc", `"0E2o404cc"`)
  tab.visit("/")
  develop_cards()
  expect tab.texts(css(".challenges a")) == ["A challenge Gold, 100%", "Older 1 shape"]
  tab.click(css(".challenges li:first-child a"))
  expect tab.texts(css("h1")) == ["A challenge"] and readings(tab).starts_with("0.7×")
  tab.click("Gallery")
  delete(tab, "A challenge")
  expect tab.stored_keys(:local) == ["challenge/0E7o404cc"]
}

test "a picture that was saved with a longer name has none, and can be copied, sent and renamed" {
  tab = open_blank_tab()
  store_label(tab, "picture/a", accented(1000), 1)
  tab.store(:local, "studio/a", `"0E2o404cc"`)
  tab.visit("/")
  tab.click("Duplicate Untitled")
  expect open_picture(tab, 2) == "/#picture/a" and tab.texts(css("h1")) == ["Untitled"]
  tab.click("Challenge a friend")
  expect tab.value("Link").ends_with("#challenge/3375-0E2o404cc")
  tab.click("Close")
  rename(tab, "Rename", "Egg")
  tab.click("Gallery")
  expect picture_names(tab) == ["Untitled", "Egg"]
}
