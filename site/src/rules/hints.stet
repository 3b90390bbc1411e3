// A hint moves one slider to where the target's own lineup has it.
import ./runners { Runner, Setting, degrees_per_tilt }
import ./twins { is_same_shape }

pub data Hint { position: Int, setting: Setting, notch: Int }

// Where a shape belongs is the most help, and its spin is the most fun to find alone.
const order: List<Setting> = [:start, :lane, :speed, :tilt, :spin]

// The hint is for the selected runner, or else for the next one that's out of place.
pub fn hint_for(lineup: [Runner], solution: [Runner], selected: Int) -> Hint? {
  places = pair_up(lineup, solution)
  for step in 0..lineup.size {
    position = (selected + step) % lineup.size
    setting = wrong_settings(lineup[position], places[position]).first() else continue
    return Hint { position, setting, notch: places[position].get(setting) }
  }

  none
}

// A place in the target for each of the first few runners. `moves` counts the sliders that they'd
// have to move, and `unfinished` the runners that would have to move any.
data Pairing { places: List<Runner> = [], moves: Int = 0, unfinished: Int = 0 }

fn Pairing.extended(self, runner: Runner, place: Runner) -> Pairing {
  moves = wrong_settings(runner, place).size
  Pairing {
    places: @places + [place],
    moves: @moves + moves,
    unfinished: @unfinished + min(moves, 1),
  }
}

// Breaking a tie this way leaves a runner that's in a place where it is.
fn Pairing.is_better_than(self, other: Pairing) -> Bool {
  (@moves, @unfinished) < (other.moves, other.unfinished)
}

// Twins, such as two legs, can take each other's places. This gives the places out so that the
// player has the least left to do.
fn pair_up(lineup: [Runner], solution: [Runner]) -> List<Runner> {
  // The best pairing so far for each set of places, which has a bit for each place that's taken.
  var best = Map<Int, Pairing>()
  best[0] = Pairing {}
  for runner in lineup {
    var longer = Map<Int, Pairing>()
    for taken, pairing in best {
      for position, place in solution {
        now_taken = taken | (1 << position)
        if now_taken == taken or not is_same_shape(runner, place) { continue }
        candidate = pairing.extended(runner, place)
        if longer.get(now_taken) is some(rival) and not candidate.is_better_than(rival) { continue }
        longer[now_taken] = candidate
      }
    }

    best = longer
  }

  best.values().first()?.places else panic("a lineup has its target's shapes")
}

fn wrong_settings(runner: Runner, model: Runner) -> List<Setting> {
  order.filter(setting => runner.is_affected_by(setting) and differs(runner, model, setting))
}

fn differs(runner: Runner, model: Runner, setting: Setting) -> Bool {
  if setting != :tilt { return runner.get(setting) != model.get(setting) }
  (runner.tilt - model.tilt) * degrees_per_tilt % runner.shape.symmetry != 0
}
