// A photograph in which one runner fills the slit for some columns.
fn band(from: Int, to: Int, runner: Int = 0) -> Silhouette {
  silhouette(List.filled_by(columns, column => {
    List.filled(rows, if from <= column < to { runner } else { nobody })
  }))
}

test "both what's missed and what's spilled count against a photograph" {
  overlap = compare(band(0, 30), band(10, 70))
  expect overlap == Overlap { shared: 20 * rows, missed: 40 * rows, spilled: 10 * rows }
  expect percent(overlap.score()) == "28.5%"
}

test "covering everything, or nothing, wins no medal" {
  expect compare(band(0, 400), band(0, 100)).score() == 250
  expect compare(band(0, 0), band(0, 100)).score() == 0
}

test "it doesn't matter which runner made a mark" {
  expect percent(compare(band(5, 9, runner: 3), band(5, 9)).score()) == "100%"
}

expect Overlap { shared: 95_999, missed: 1, spilled: 0 }.score() == 999

test "each medal starts exactly at its mark" {
  expect medal_for(699) is none and medal_for(700) == :bronze
  expect medal_for(849) == :bronze and medal_for(850) == :silver
  expect medal_for(949) == :silver and medal_for(950) == :gold
}

test "a photograph's score counts both its own area and the target's" {
  photo = List.filled_by(columns, column => List.filled(rows, if column < 30 { 0 } else { nobody }))
  expect score_photo(photo, band(10, 70)) == 285
}
