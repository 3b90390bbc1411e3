const disc = Runner { shape: :disc, radius: 20, color: :red, lane: 10, start: 30 }

fn marked_columns(photo: Photo) -> (Int?, Int?) {
  marked = photo.map(slice => slice.any(seen => seen != nobody))
  (marked.find_where(is_marked => is_marked), marked.find_last_where(is_marked => is_marked))
}

fn marked_rows(slice: Slice) -> (Int?, Int?) {
  (slice.find_where(seen => seen != nobody), slice.find_last_where(seen => seen != nobody))
}

test "at one row a tick, a disc comes out round, where its lane and start say" {
  photo = preview([disc])
  expect marked_columns(photo) == (131, 169)
  expect marked_rows(photo[150]) == (31, 69)
}

test "slow things come out long, and fast things come out short" {
  expect marked_columns(preview([Runner { ..disc, speed: -4 }])) == (111, 189)
  expect marked_columns(preview([Runner { ..disc, speed: 3 }])) == (141, 159)
}

test "a spinning bar bends into an arch, or into a bowl if it spins the other way" {
  bar = Runner { ..disc, shape: :bar, radius: 50 }
  for column in [120, 180] {
    expect marked_rows(preview([bar])[column]) == (42, 58)

    // After 30 ticks it has turned 30 degrees, and 30 tan 30° is 17.3, give or take 9 / cos 30°.
    expect marked_rows(preview([Runner { ..bar, spin: 4 }])[column]) == (57, 77)
    expect marked_rows(preview([Runner { ..bar, spin: -4 }])[column]) == (23, 43)
  }
}

test "a later runner hides an earlier one, except through its hole" {
  slice = preview([disc, Runner { ..disc, shape: :ring }])[150]
  expect [slice[30], slice[33], slice[50]] == [nobody, 1, 0]
}

test "an image is cut off at the photograph's edges" {
  photo = preview([Runner { ..disc, lane: 1, start: 0 }, Runner { ..disc, lane: 47, start: 79 }])
  expect marked_rows(photo[0]) == (0, 24)
  expect marked_rows(photo[395]) == (216, 239)
}
