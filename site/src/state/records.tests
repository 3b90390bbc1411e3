import json
import test_tabs { BrowserTab, css, open_blank_tab, open_tab, wait }
import ../helpers/pixels { Sheet }
import ../helpers/playing {
  make_saucer, paint, readings, set_like, skip_through_race, slide, watch_whole_race,
}
import ../rules/codes { encode }

with test_tabs

test "a medal takes a race, and only a better race replaces it" {
  tab = open_tab("/#saucer")
  make_saucer(tab)
  tab.click("Gallery")
  expect tab.count(css(".won")) == 0
  tab.click("Start playing")
  tab.click("Shape 2: purple disc")
  for speed in [-6, -7, -5] {
    slide(tab, "Speed", speed)
    watch_whole_race(tab)
  }

  tab.visit("/")
  expect tab.texts(css(".gallery li"))[..2] == ["Flying saucer Gold, 100%", "Toadstool 3 shapes"]
  expect tab.is_visible("Carry on: Toadstool")
}

test "the gallery hangs the player's own photograph, and not the target" {
  tab = open_tab("/#saucer")
  make_saucer(tab)
  slide(tab, "Speed", -6)
  watch_whole_race(tab)
  tab.click("Gallery")

  // At 0.35 rows a tick the disc ends at column 303, where the target's goes on to 320.
  card = Sheet(tab, ".gallery .film")
  expect [298, 310].map(column => card.at(column, 140).a) == [255, 0]
}

test "what the first version saved is still read" {
  tab = open_blank_tab()
  tab.store(:local, "best", `{"codes":{"saucer":"2U6o407cc0A8s400cc"}}`)
  tab.store(:local, "draft/2U6o407cc0A8s400cc", `"2U69173g90A8s400cc"`)
  tab.store(:local, "studio", `"5A2a790da"`)
  tab.visit("/")
  expect tab.texts(css(".won")) == ["Gold, 100%"]
  tab.visit("/#saucer")
  expect readings(tab) == "0.5×, 1° right, 45° left, 9, tick 85"
  tab.visit("/#studio")
  expect readings(tab) == "0.3×, 0.25° right, 30° left, 10, tick 395"
}

test "two tabs that race different pictures at once both keep their medals" {
  tabs = [open_tab("/#saucer"), open_tab("/#toadstool")]
  for position, tab in tabs {
    set_like(tab, solution(Picture.all[position]))
    tab.set_frame_rate(4)
  }

  for tab in tabs { tab.click("Run the race") }
  wait(8s)
  tabs[0].visit("/")
  expect tabs[0].texts(css(".gallery li"))[..3]
    == ["Flying saucer Gold, 100%", "Toadstool Gold, 100%", "Sailboat 4 shapes"]
}

test "records that a tab hasn't heard of outlast its worse race" {
  tab = open_tab("/#saucer")
  make_saucer(tab)
  slide(tab, "Speed", -6)
  best = `{"codes":{"saucer":"2U6o407cc0A8s400cc","umbrella":"5S1u40aci3Y2g403gf5o1H3752d"}}`
  tab.store(:local, "best", best, is_heard: false)
  watch_whole_race(tab)
  expect tab.is_visible("Silver!")
  tab.visit("/")
  expect tab.texts(css(".won")) == ["Gold, 100%", "Gold, 100%"]
}

// A tab that finishes in the same instant hasn't seen this tab's save, and saves over it.
test "a medal outlasts another tab's save of the same instant" {
  tab = open_tab("/#saucer")
  make_saucer(tab)
  watch_whole_race(tab)
  tab.store(:local, "best", `{"codes":{"umbrella":"5S1u40aci3Y2g403gf5o1H3752d"}}`)
  tab.visit("/")
  expect tab.texts(css(".won")) == ["Gold, 100%", "Gold, 100%"]
}

test "a record that was saved over unheard is saved again with the next race" {
  (address, key, theirs) = each(
    ("/#saucer", "best", `{"codes":{"saucer":"2U6o407cc0A8s402cc"}}`),
    ("/#challenge/2U6o407cc0A8s400cc", "best/2U6o407cc0A8s400cc", `"2U6o407cc0A8s402cc"`),
  )

  tab = open_tab(address)
  make_saucer(tab)
  skip_through_race(tab)
  tab.store(:local, key, theirs, is_heard: false)
  slide(tab, "Speed", -6)
  skip_through_race(tab)
  expect tab.stored(:local, key) == theirs.replace("402cc", "400cc")
}

// The more notches its second shape's speed is off, the worse a lineup scores.
fn attempt(picture: Picture, notches_off: Int) -> List<Runner> {
  var lineup = solution(picture)
  lineup[1].set(:speed, lineup[1].speed + notches_off)
  lineup
}

test "whatever another tab saves over a tab's records, each picture ends with the better of the two" {
  set_time_limit(120s)
  pictures = [Picture.saucer, Picture.toadstool]
  tab = open_blank_tab()
  for picture in pictures {
    tab.store(:local, "draft/{encode(solution(picture))}", "\"{encode(attempt(picture, 1))}\"")
  }

  tab.visit("/#saucer")
  for picture in pictures {
    skip_through_race(tab)
    if picture == :saucer { tab.click("Next: Toadstool") }
  }

  var theirs = Best(), expected = Best()
  for picture in pictures {
    notches_off: Int? = each(none, some(0), some(2))
    if notches_off is some(off) { theirs.enter(picture, attempt(picture, off)) }
    expected.enter(picture, attempt(picture, min(notches_off else 1, 1)))
  }

  tab.store(:local, "best", json.encode(theirs))
  expect json.try_decode<Best>(tab.stored(:local, "best") else "") == expected
}

test "records that are cleared while a tab is open don't come back" {
  tab = open_tab("/#saucer")
  watch_whole_race(tab)
  expect tab.stored(:local, "best") is not none
  tab.store(:local, "best", none)
  expect tab.stored(:local, "best") is none
}

test "a medal that didn't fit in the storage is saved by the next race, of any picture" {
  tab = open_tab("/#saucer")
  make_saucer(tab)
  tab.set_storage_full(true)
  skip_through_race(tab)
  expect tab.is_visible("A perfect likeness!") and tab.stored(:local, "best") is none
  tab.set_storage_full(false)
  tab.click("Next: Toadstool")
  skip_through_race(tab)
  tab.click("Gallery")
  tab.reload()
  expect tab.texts(css(".gallery li"))[..2] == ["Flying saucer Gold, 100%", "Toadstool 3 shapes"]
}

test "a challenge with a picture's own shapes leaves the gallery alone" {
  tab = open_tab("/#challenge/{encode(solution(:saucer))}")
  make_saucer(tab)
  watch_whole_race(tab)
  expect tab.is_visible("A perfect likeness!") and tab.stored(:local, "best") is none
}

// The saucer has been won as dealt, and then raced with a red dome.
fn open_repainted_saucer(address: Str) -> BrowserTab {
  tab = open_tab(address)
  make_saucer(tab)
  skip_through_race(tab)
  paint(tab, 1, "red")
  skip_through_race(tab)
  tab
}

test "of two tabs that race one picture, the later gives the card its colors" {
  (address, key) =
    each(("/#saucer", "best"), ("/#challenge/2U6o407cc0A8s400cc", "best/2U6o407cc0A8s400cc"))
  tab = open_repainted_saucer(address)
  other = open_tab(address)
  other.click("Reset")
  skip_through_race(other)
  wait(1s)
  expect tab.stored(:local, key)?.contains("2U6o407cc0A8s400cc") == true
}

const teal_saucer_and_umbrella =
  `{"codes":{"saucer":"2U6o407cc0A8s400cc","umbrella":"5S1u40aci3Y2g403gf5o1H3752d"}}`

test "new colors outlast another tab's save of the same instant" {
  tab = open_repainted_saucer("/#saucer")
  tab.store(:local, "best", teal_saucer_and_umbrella)
  expect tab.stored(:local, "best") == teal_saucer_and_umbrella.replace("2U6", "2U2")
}

test "a tab that hears late of other races doesn't bring its colors back" {
  tab = open_repainted_saucer("/#saucer")
  wait(1m)
  tab.store(:local, "best", teal_saucer_and_umbrella)
  expect tab.stored(:local, "best") == teal_saucer_and_umbrella
}
