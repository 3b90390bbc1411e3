import test_tabs { BrowserTab, css, open_blank_tab, open_tab, role, wait }
import ../helpers/keeping { delete, develop_cards, everything, rename }
import ../helpers/pixels { inked }
import ../helpers/playing {
  make_saucer, open_studio, overlap, readings, set_like, skip_through_race, slide,
}
import ../helpers/samples { egg, saucer_link }
import ../rules/links { ticket_for }
import ../rules/runners { Runner }

with test_tabs

const bare_link = "/#challenge/0E2o404cc"
const checked_link = "/#challenge/3375-0E2o404cc"
const named_link = "/#challenge/n8195-0E2o404cc-456767"
const as_dealt = "1×, none, none, 13, tick 65"

fn cards(tab: BrowserTab) -> List<Text> {
  develop_cards()
  tab.texts(css(".challenges a"))
}

// The egg's own speed is notch -3. At -2 it wins silver, and at -1 bronze.
fn race_egg(tab: BrowserTab, speed: Int) {
  set_like(tab, [Runner(:disc, 40, :red, speed: speed)])
  skip_through_race(tab)
}

test "a picture's name arrives as plain text, and a damaged link adds nothing" {
  (typed, name) = each(
    ("  Œuf <b>卵</b> 🥚 100%-#1  "[..], "Œuf <b>卵</b> 🥚 100%-#1"[..]),
    ("🥚".repeat(40)[..], "🥚".repeat(40)[..]),
  )

  tab = open_studio(egg)
  rename(tab, "Rename", typed)
  tab.click("Challenge a friend")
  ticket = tab.value("Link").cut_text("#challenge/").1 else ""
  expect ticket.bytes.all(byte => byte is '0'..='9' | 'a'..='z' | 'A'..='Z' | '-')

  friend = open_blank_tab(browser: "friend")
  for damaged in ["", ticket[..16], ticket[..ticket.size - 2], "{ticket[..ticket.size - 1]}0"] {
    friend.visit("/#challenge/{damaged}")
    expect friend.has_text(role(:alert), "damaged") and friend.stored_keys(:local) == []
    expect friend.has_text(css(".challenges"), "no challenges yet")
  }

  friend.visit("/#challenge/{ticket}")
  expect friend.texts(css("h1")) == [name] and friend.count(css("b")) == 0
  friend.click("Gallery")
  expect cards(friend) == ["{name} 1 shape"] and friend.count(css("b")) == 0
}

test "a damaged link says so" {
  tab = open_tab("/#challenge/5A2a79")
  expect tab.has_text(role(:alert), "damaged") and tab.is_visible("Start playing")
}

test "a link that's lost its last shape, or its capitals, says that it's damaged" {
  tab = open_tab("/#studio")
  tab.click("Challenge a friend")
  link = tab.value("Link")
  damaged = each(link.first_bytes(link.size - 9), link.lower_ascii())
  friend = open_tab("/#{damaged.cut('#').1 else ""}", browser: "friend")
  expect friend.texts(css("h1")) == ["Photo Finish Portraits"]
  expect friend.has_text(role(:alert), "damaged")
}

test "a link that was sent by the first version opens the same picture" {
  tab = open_tab("/#challenge/1E3q567cc5Q6t225ag")
  set_like(tab, [
    Runner(:ring, 40, :orange, lane: 26, start: 56),
    Runner(:bar, 52, :teal, lane: 29, start: 22, speed: -2, spin: -2, tilt: 4),
  ])

  expect tab.is_visible("Shape 1: orange ring") and tab.is_visible("Shape 2: teal bar")
  expect overlap(tab) == "100%"
}

test "a challenge's card is gray until a medal is won, and then keeps the best photograph" {
  tab = open_tab(bare_link)
  skip_through_race(tab)
  tab.click("Gallery")
  expect cards(tab) == ["A challenge 1 shape"]
  expect inked(tab, ".challenges .target", [131, 136]) == [false, true]
  for (speed, verdict) in [(-2, "85.6%"), (-1, "74.7%")] {
    tab.click(css(".challenges a"))
    race_egg(tab, speed)
    expect tab.is_visible("The judge makes it {verdict}.")
    tab.click("Back to the gallery")
    expect cards(tab) == ["A challenge Silver, 85.6%"]

    // At 0.7 rows a tick the disc reaches 57 columns from the middle, and at 0.8 only 50.
    expect inked(tab, ".challenges .film", [140, 146]) == [false, true]
  }
}

// The record is silver at 0.7×, and the work is bronze at 0.8×.
fn open_raced_egg() -> BrowserTab {
  tab = open_tab(bare_link)
  for speed in [-2, -1] { race_egg(tab, speed) }
  expect tab.is_visible("Bronze!")
  tab
}

test "a challenge goes back to its best, and Undo takes that back" {
  tab = open_raced_egg()
  tab.reload()
  expect overlap(tab) == "74.7%"
  tab.click("Back to my best")
  expect readings(tab).starts_with("0.7×") and overlap(tab) == "85.6%"
  expect tab.is_disabled("Back to my best")
  tab.click("Undo")
  expect readings(tab).starts_with("0.8×") and overlap(tab) == "74.7%"
}

test "links with one lineup are one challenge, until it's deleted for good" {
  tab = open_raced_egg()
  for link in [named_link, checked_link] {
    tab.visit(link)
    expect tab.texts(css("h1")) == ["Egg"] and readings(tab).starts_with("0.8×")
  }

  tab.click("Gallery")
  tab.click("Delete Egg")
  expect tab.is_visible("Delete “Egg”?")
  tab.click("Cancel")
  expect cards(tab) == ["Egg Silver, 85.6%"]
  delete(tab, "Egg")
  expect cards(tab) == [] and tab.stored_keys(:local) == []
  tab.visit(checked_link)
  expect readings(tab) == as_dealt and tab.is_disabled("Back to my best")
}

test "challenges are newest added first, whichever is opened or renamed" {
  tab = open_tab(bare_link)
  for name in [Name.of("Two"), Name.of("Three")].filter_map(it => it) {
    lineup = [Runner(:ring, 30 + name.size, :red)]
    tab.visit("/#challenge/{ticket_for(Challenge { lineup, name })}")
  }

  tab.visit(named_link)
  tab.click("Gallery")
  expect tab.texts(css(".challenges .name")) == ["Three", "Two", "Egg"]
}

test "work that was saved on a challenge before there was an album is kept" {
  tab = open_blank_tab()
  tab.store(:local, "draft/0E2o404cc", `"0E2o405cc"`)
  tab.visit(each(bare_link, checked_link, named_link))
  expect overlap(tab) == "85.6%"
}

test "a challenge with the saucer's very lineup shares nothing with the saucer" {
  tab = open_tab("/#saucer")
  make_saucer(tab)
  slide(tab, "Speed", -6)
  skip_through_race(tab)
  before = everything(tab)
  tab.visit(saucer_link)
  expect readings(tab) == as_dealt and tab.is_disabled("Back to my best")
  make_saucer(tab)
  skip_through_race(tab)
  tab.click("Gallery")
  develop_cards()
  expect tab.texts(css(".won")) == ["Silver, 88.8%", "Gold, 100%"]
  delete(tab, "A challenge")
  expect tab.texts(css(".won")) == ["Silver, 88.8%"] and everything(tab) == before
  tab.visit("/#saucer")
  expect overlap(tab) == "88.8%"
}

test "a tab whose challenge is deleted elsewhere says so, and doesn't bring it back" {
  front = open_tab("/")
  tab = open_tab(each(bare_link, named_link))
  race_egg(tab, -2)
  develop_cards()
  expect front.texts(css(".won")) == ["Silver, 85.6%"]
  delete(front, tab.texts(css("h1"))[0])
  expect tab.has_text(role(:alert), "That challenge is gone.") and tab.is_visible("Start playing")
  for reloaded in [front, tab] {
    reloaded.reload()
    expect cards(reloaded) == [] and reloaded.stored_keys(:local) == []
  }
}

test "a tab that hasn't heard of a deletion doesn't bring its challenge back" {
  tab = open_raced_egg()
  tab.click("Race again")
  for key in tab.stored_keys(:local) { tab.store(:local, key, none, is_heard: false) }
  if each(true, false) { slide(tab, "Lane", 9) } else { tab.type("Tick", "599") }
  expect tab.has_text(role(:alert), "gone") and tab.stored_keys(:local) == []
}

test "what a tab saved in the instant of a deletion goes too" {
  tab = open_raced_egg()
  tab.store(:local, "challenge/0E2o404cc", none)
  expect tab.stored_keys(:local) == []
}

test "an idle tab that hears of a deletion erases nothing itself" {
  tab = open_raced_egg()
  wait(1m)
  tab.store(:local, "challenge/0E2o404cc", none)
  expect tab.has_text(role(:alert), "gone") and tab.stored(:local, "best/0E2o404cc") is not none
}

test "tabs that race different challenges at once all keep their records" {
  set_time_limit(120s)
  lineups = [egg, [Runner(:ring, 30, :blue)]]
  tabs = lineups.map(lineup => open_tab("/#challenge/{encode(lineup)}"))
  for at, tab in tabs {
    set_like(tab, lineups[at])
    tab.set_frame_rate(4)
  }

  for tab in tabs { tab.click("Run the race") }
  wait(8s)
  tabs[0].visit("/")
  wait(1s)
  expect cards(tabs[0]) == ["A challenge Gold, 100%", "A challenge Gold, 100%"]
}

test "if another tab saves over a challenge's record, the better of the two is kept" {
  tab = open_raced_egg()
  (theirs, kept) = each(("0E2o406cc", "0E2o405cc"), ("0E2o404cc", "0E2o404cc"))
  tab.store(:local, "best/0E2o404cc", "\"{theirs}\"")
  expect tab.stored(:local, "best/0E2o404cc") == "\"{kept}\""
}

test "a tab that slept through a deletion doesn't restore its record to the reopened challenge" {
  tab = open_raced_egg()
  tab.store(:local, "challenge/0E2o404cc", `{"name":"","added_at":5}`, is_heard: false)
  tab.store(:local, "best/0E2o404cc", `"0E2o406cc"`)
  expect tab.stored(:local, "best/0E2o404cc") == `"0E2o406cc"`
  tab.click("Race again")
  tab.type("Tick", "599")
  expect tab.stored(:local, "best/0E2o404cc") == `"0E2o406cc"`
}

test "with full storage a link still opens, with a warning, and is added when there's room" {
  tab = open_blank_tab()
  tab.set_storage_full(true)
  tab.visit(named_link)
  expect tab.texts(css("h1")) == ["Egg"] and tab.has_text(css("body"), "couldn't be saved")
  race_egg(tab, -2)
  tab.set_storage_full(false)
  race_egg(tab, -1)
  tab.click("Gallery")
  expect cards(tab) == ["Egg Silver, 85.6%"]
}

test "with full storage, a better race and a new name lose nothing that's kept" {
  tab = open_raced_egg()
  before = everything(tab)
  tab.set_storage_full(true)
  race_egg(tab, -3)
  expect tab.has_text(css("body"), "couldn't be saved")
  tab.visit(named_link)
  expect tab.texts(css("h1")) == ["Egg"] and everything(tab) == before
}
