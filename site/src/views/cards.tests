// The colors that a picture hangs in.
import test_tabs { BrowserTab, becomes_true, css, open_blank_tab, open_tab }
import ../helpers/keeping { develop_cards, everything }
import ../helpers/pixels { card_at, opaque, photo_at }
import ../helpers/playing {
  make_saucer, overlap, paint, readings, set_like, shape_button, shapes, skip_through_race, slide,
  solve_by_hints,
}
import ../helpers/samples { saucer_link }
import ../paint/png
import ../rules/runners { Color }

with test_tabs

// Goes to the front page, and reads the one saucer that hangs there.
fn saucer_card(tab: BrowserTab, address: Str = "/#saucer") -> Text {
  tab.visit("/")
  develop_cards()
  list = if address == saucer_link { "challenges" } else { "gallery" }
  (dome, disc) = (card_at(tab, list, 400, 80), card_at(tab, list, 400, 150))
  "{dome} dome, {disc} disc: {tab.texts(css(".won")).join(" and ")}"
}

fn open_won_saucer(address: Str) -> BrowserTab {
  tab = open_tab(address)
  make_saucer(tab)
  skip_through_race(tab)
  tab
}

test "a painted shape has its color in the race, in the saved photo and on the card" {
  set_time_limit(120s)
  tab = open_tab("/#saucer")
  paint(tab, 2, "green")
  set_like(tab, [Runner(:dome, 56, :teal), Runner(:disc, 36, :green, lane: 28, speed: -6)])
  skip_through_race(tab)
  expect tab.is_visible("As raced")
  expect photo_at(tab, 400, 80) == "teal" and photo_at(tab, 400, 150) == "green"
  tab.click("Save the photo")
  expect becomes_true(5s, () => tab.downloads().size == 1)
  print = png.read(tab.downloads()[0].body)
  expect [240, 450].map(y => print.at(600, y)) == [opaque(Color.teal.css), opaque(Color.green.css)]
  expect saucer_card(tab) == "teal dome, green disc: Silver, 88.8%"
}

test "a won picture takes new colors once they're raced, and Back to my best brings them back" {
  set_time_limit(120s)
  address = each("/#saucer", saucer_link)
  tab = open_won_saucer(address)
  paint(tab, 1, "red")
  expect saucer_card(tab, address) == "teal dome, purple disc: Gold, 100%"
  tab.visit(address)
  expect tab.is_enabled("Back to my best")
  skip_through_race(tab)
  expect saucer_card(tab, address) == "red dome, purple disc: Gold, 100%"
  tab.reload()
  expect saucer_card(tab, address) == "red dome, purple disc: Gold, 100%"

  tab.visit(address)
  tab.click("Reset")
  expect shapes(tab) == "teal dome, purple disc"
  tab.click("Back to my best")
  expect shapes(tab) == "red dome, purple disc" and overlap(tab) == "100%"
  expect tab.is_disabled("Back to my best")
}

test "a worse race gives the card its colors, and costs it neither its settings nor its medal" {
  set_time_limit(120s)
  address = each("/#saucer", saucer_link)
  tab = open_won_saucer(address)
  tab.click("Reset")
  paint(tab, 2, "pink")
  skip_through_race(tab)
  expect tab.is_visible("No medal yet")
  tab.click("Back to my best")
  expect shapes(tab) == "teal dome, pink disc" and overlap(tab) == "100%"
  expect saucer_card(tab, address) == "teal dome, pink disc: Gold, 100%"
}

test "a worse race in new colors doesn't hang an earlier race that only tied" {
  tab = open_blank_tab()
  tab.store(:local, "best/0E2o404cc", `"0E2n404cc"`)
  tab.visit("/#challenge/0E2o404cc")

  // The target is in lane 24, so lanes 23 and 25 score the same.
  set_like(tab, [Runner(:disc, 40, :red, lane: 25, speed: -3)])
  skip_through_race(tab)
  tied = overlap(tab)
  expect tab.stored(:local, "best/0E2o404cc") == `"0E2p404cc"`

  // Another tab then ties it in turn.
  tab.store(:local, "best/0E2o404cc", `"0E2n404cc"`)
  tab.click("Reset")
  paint(tab, 1, "blue")
  skip_through_race(tab)
  tab.click("Back to my best")
  expect shapes(tab) == "blue disc" and overlap(tab) == tied
  expect readings(tab) == "0.6×, none, none, 23, tick 200"
}

test "a race that isn't finished leaves the card alone" {
  tab = open_won_saucer("/#saucer")
  paint(tab, 1, "red")
  tab.click("Run the race")
  tab.type("Tick", "598")
  expect saucer_card(tab) == "teal dome, purple disc: Gold, 100%"
}

test "a card with no medal stays gray, whatever colors are raced" {
  tab = open_tab("/#saucer")
  paint(tab, 1, "red")
  skip_through_race(tab)
  tab.click("Gallery")
  expect tab.count(css(".gallery .target")) == 12 and tab.count(css(".gallery .film")) == 0
}

test "a painted challenge is still one challenge, whichever link opens it" {
  tab = open_tab("/#challenge/0E2o404cc")
  paint(tab, 1, "blue")
  set_like(tab, [Runner(:disc, 40, :blue, speed: -2)])
  skip_through_race(tab)
  tab.click("Gallery")
  develop_cards()
  expect card_at(tab, "challenges", 400, 120) == "blue"
  expect tab.texts(css(".challenges a")) == ["A challenge Silver, 85.6%"]
  tab.visit("/#challenge/n8195-0E2o404cc-456767")
  expect shapes(tab) == "blue disc"
  tab.click("Gallery")
  develop_cards()
  expect tab.texts(css(".challenges a")) == ["Egg Silver, 85.6%"]
}

test "work and records from before shapes could be painted open as they were" {
  tab = open_blank_tab()
  tab.store(:local, "best", `{"codes":{"saucer":"2U6o407cc0A8s401cc"}}`)
  tab.store(:local, "draft/2U6o407cc0A8s400cc", `"2U69173g90A8s400cc"`)
  before = everything(tab)
  expect saucer_card(tab) == "teal dome, purple disc: Silver, 88.8%"
  tab.visit("/#saucer")
  expect shapes(tab) == "teal dome, purple disc" and everything(tab) == before
  expect readings(tab) == "0.5×, 1° right, 45° left, 9, tick 85"
}

// Twins are shapes of one kind and size.

// Selects a shape by its number, and moves it. `tick` is when it starts.
fn put(tab: BrowserTab, number: Int, lane: Int, tick: Int) {
  tab.click(shape_button(number))
  slide(tab, "Lane", lane)
  slide(tab, "Start", tick / 5)
}

// Reads the one card that hangs at some ticks and rows, and comes back.
fn hung(tab: BrowserTab, list: Str, points: [(Int, Int)]) -> Text {
  address = tab.address()
  tab.click("Gallery")
  tab.reload()
  develop_cards()
  colors = points.map(((tick, row)) => card_at(tab, list, tick, row)).join(" and ")
  medal = tab.texts(css(".won")).join(" and ")
  tab.visit(address)
  "{colors}: {medal}"
}

test "the horse hangs as it was raced when its leg and its tail have changed places" {
  set_time_limit(120s)
  leg_and_tail = [(350, 170), (490, 95)]
  tab = open_tab("/#horse")
  put(tab, 1, 34, 150)
  put(tab, 4, 19, 290)
  solve_by_hints(tab)
  skip_through_race(tab)
  expect hung(tab, "gallery", leg_and_tail) == "coal and brown: Gold, 100%"
  tab.click("Reset")
  solve_by_hints(tab)
  skip_through_race(tab)
  expect hung(tab, "gallery", leg_and_tail) == "brown and coal: Gold, 100%"
  expect tab.is_disabled("Back to my best")

  record = tab.stored(:local, "best")
  tab.click("Reset")
  skip_through_race(tab)
  expect tab.is_visible("No medal yet") and tab.stored(:local, "best") == record
}

test "the dinosaur's front leg is red on its card, whichever shape made it" {
  set_time_limit(120s)
  legs = [(370, 205), (435, 205)]
  tab = open_tab("/#dinosaur")
  solve_by_hints(tab)
  skip_through_race(tab)
  put(tab, 1, 37, 235)
  paint(tab, 2, "red")
  for (tick, score) in [(175, "97.5%"), (170, "100%")] {
    put(tab, 2, 37, tick)
    skip_through_race(tab)
    expect overlap(tab) == score and hung(tab, "gallery", legs) == "red and teal: Gold, 100%"
  }
}

test "a challenge's twins take their colors from the nearest in a race that wins a medal" {
  set_time_limit(120s)
  discs = [(300, 120), (500, 120)]
  tab = open_tab("/#challenge/0u2o207cc0u7o607cc")
  for (red, blue, score, card) in [
    (100, 300, "100%", "red and blue"),
    (300, 100, "100%", "blue and red"),
    (105, 295, "80.9%", "red and blue"),
  ] {
    put(tab, 1, 24, red)
    put(tab, 2, 24, blue)
    skip_through_race(tab)
    expect overlap(tab) == score and hung(tab, "challenges", discs) == "{card}: Gold, 100%"
  }

  for number in [1, 2] {
    paint(tab, number, "green")
    put(tab, number, 24, 200)
  }

  skip_through_race(tab)
  expect overlap(tab) == "0%" and hung(tab, "challenges", discs) == "red and blue: Gold, 100%"
}
