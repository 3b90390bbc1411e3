import test_tabs { open_tab }
import ./looking { photo_at, track_at }

with test_tabs

test "the horse's body is a disc on the track, and twice as long in the photograph" {
  tab = open_tab("/")
  tab.type("Tick", "405")
  expect [85, 91, 149, 155].map(row => photo_at(tab, 405, row)).join(" ")
    == "blank brown brown blank"
  expect [85, 91, 149, 155].map(row => track_at(tab, 0, row)).join(" ") == "blank brown brown blank"
  expect photo_at(tab, 467, 120) == "brown" and photo_at(tab, 471, 120) == "blank"
}
