// People's work is under these keys, so mend the code and not the test.
test "each kind of item keeps its keys" {
  expect first_picture.keys() == ["picture/first", "studio"]
  expect Item.picture("a").keys() == ["picture/a", "studio/a"]
  expect Item.challenge("0E2o404cc").keys()
    == ["challenge/0E2o404cc", "draft/0E2o404cc", "best/0E2o404cc"]
  expect Item.challenge("2U6o407cc0A8s400cc").work_key() == "challenge-draft/2U6o407cc0A8s400cc"
}

test "an item is added at the time, or else just after the newest" {
  labels = [Label { added_at: 70 }, Label { added_at: 90 }, Label {}]
  expect [50, 90, 200].map(now => time_to_add(now, labels)) == [91, 91, 200]
}
