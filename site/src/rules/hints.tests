import ./camera
import ./dealing { deal }
import ./judge { perfect }
import ./pictures { Picture, solution }
import ./runners { Tilt }
import ./scoring { score_of }
import ./shapes { Shape }

fn follow_hints(take lineup: List<Runner>, model: [Runner]) -> List<Runner> {
  for _ in 0..lineup.size * Setting.all.size {
    hint = hint_for(lineup, model, 1) else break
    lineup[hint.position].set(hint.setting, hint.notch)
  }

  lineup
}

test "five hints for each shape are enough to make each picture" {
  model = solution(each(Picture.all))
  made = follow_hints(deal(model), model)
  expect score_of(made, model) == perfect and hint_for(made, model, 0) is none
}

test "hints make any other target too" (first: Runner, second: Runner) {
  model = [first, second, Runner { ..first, lane: second.lane }]
  made = follow_hints(deal(model), model)
  for runner in model {
    tick = runner.crossing_tick() + 2
    marked = camera.expose(made, tick).map(seen => seen != camera.nobody)
    expect marked == camera.expose(model, tick).map(seen => seen != camera.nobody)
  }
}

test "twins may swap places, and a square may be turned by a right angle" {
  left = Runner(:square, 40, :teal, start: 30)
  right = Runner { ..left, start: 50 }
  expect hint_for([Runner { ..right, tilt: 6 }, left], [left, right], 0) is none
  expect hint_for([right, Runner { ..left, start: 5 }], [left, right], 0)
    == Hint { position: 1, setting: :start, notch: 30 }
  expect hint_for([right, right], [left, right], 1)
    == Hint { position: 0, setting: :start, notch: 30 }
}

test "the horse's bars of one size may swap places, though their colors differ" {
  horse = solution(:horse)
  var made = copy horse
  made[0] = Runner { ..horse[3], color: :coal }
  made[3] = Runner { ..horse[0], color: :brown }
  expect score_of(made, horse) == perfect
  made[9].set(:lane, 9)
  expect hint_for(made, horse, 0) == Hint { position: 9, setting: :lane, notch: 8 }
}

test "a leg that's been dragged to the other leg's place is finished there" {
  dinosaur = solution(:dinosaur)
  var made = copy dinosaur
  made[0] = Runner { ..dinosaur[1], speed: 0 }
  made[1] = Runner { ..dinosaur[0], speed: 0 }
  expect hint_for(made, dinosaur, 0) == Hint { position: 0, setting: :speed, notch: 3 }
}

// With so few places, twins often stand in each other's, or in the same one.
data Place { is_early: Bool, is_high: Bool, tilt: Tilt }

fn triplets(shape: Shape, places: [Place]) -> List<Runner> {
  places.map(place => Runner {
    shape,
    radius: 30,
    color: :red,
    lane: if place.is_high { 10 } else { 30 },
    start: if place.is_early { 20 } else { 50 },
    spin: 3,
    tilt: place.tilt,
  })
}

test "hints finish the picture from wherever twins have got to" (
  shape: Shape,
  wanted: [Place; 3],
  reached: [Place; 3],
) {
  model = triplets(shape, wanted)
  made = follow_hints(triplets(shape, reached), model)
  expect score_of(made, model) == perfect and hint_for(made, model, 0) is none
}

// Each of these is one slider with two notches.
type Notches = [Bool; 3]

// A bar's size and color, where the target has it, and where the player has it.
data Bar { is_large: Bool, is_red: Bool, wanted: Notches, reached: Notches }

fn Bar.at(self, notches: Notches) -> Runner {
  Runner {
    shape: :bar,
    radius: if @is_large { 50 } else { 20 },
    color: if @is_red { :red } else { :blue },
    start: if notches[0] { 20 } else { 50 },
    lane: if notches[1] { 10 } else { 30 },
    speed: if notches[2] { 2 } else { -2 },
  }
}

// Tries every way of giving the places out to bars of the right size.
fn shortest_way(bars: [Bar], places: [Bar]) -> Int {
  bar = bars.first() else return 0
  var ways = List<Int>()
  for position, place in places {
    if place.is_large != bar.is_large { continue }
    moves = [0, 1, 2].count(slider => bar.reached[slider] != place.wanted[slider])
    ways.push(moves + shortest_way(bars[1..], places[..position] + places[position + 1..]))
  }

  ways.min() else panic("each bar brings a place of its own size")
}

fn places_filled(lineup: [Runner], model: [Runner]) -> Int {
  model.count(place => lineup.any(runner => Runner { ..runner, color: place.color } == place))
}

test "hints take the shortest way to the picture, and never empty a place that's filled" (
  bars: [Bar; 4],
  selected: u8,
) {
  model = bars.map(bar => bar.at(bar.wanted))
  var lineup = bars.map(bar => bar.at(bar.reached))
  for _ in 0..shortest_way(bars, bars) {
    filled = places_filled(lineup, model)
    hint = hint_for(lineup, model, selected % 4) else panic("the hints ran out early")
    lineup[hint.position].set(hint.setting, hint.notch)
    expect places_filled(lineup, model) >= filled
  }

  expect places_filled(lineup, model) == 4 and hint_for(lineup, model, 0) is none
}

test "a challenge of twelve twins gets its hint" {
  model = List.filled_by(12, at => Runner(:bar, 30, :red, start: 6 * at))
  var made = model.reversed()
  made[4].set(:tilt, 1)
  expect hint_for(made, model, 0) == Hint { position: 4, setting: :tilt, notch: 0 }
}
