const lineup: List<Runner> = [
  Runner { shape: :triangle, radius: 50, color: :red, start: 0, speed: -4, spin: 6 },
  Runner { shape: :bar, radius: 40, color: :blue, start: 79, spin: -3 },
]

test "the film is empty until the camera starts" {
  var race = Race(lineup)
  race.go_to(199)
  expect race.film.is_empty()
  race.go_to(200)
  expect race.film.size == 1 and not race.is_finished()
}

test "a race that's wound to and fro ends with the preview" {
  var race = Race(lineup)
  for tick in [350, 201, -5, 598, 400, 9000] { race.go_to(tick) }
  expect race.is_finished() and race.film == preview(lineup)
}

test "there's no verdict until the last tick" {
  target = judge.silhouette(preview(lineup))
  var race = Race(lineup)
  race.go_to(598)
  expect race.verdict(target) is none
  race.go_to(599)
  expect race.verdict(target) == 1000
}
