// A hint moves one slider to where the target's own lineup has it.
import ./puzzles { is_same_shape }
import ./runners { Runner, Setting, degrees_per_tilt }

pub data Hint { position: Int, setting: Setting, notch: Int }

// Where a shape belongs is the most help, and its spin is the most fun to find alone.
const order: List<Setting> = [:start, :lane, :speed, :tilt, :spin]

// The hint is for the selected runner, or else for the next one that's out of place.
pub fn hint_for(lineup: [Runner], solution: [Runner], selected: Int) -> Hint? {
  models = pair_up(lineup, solution)
  for step in 0..lineup.size {
    position = (selected + step) % lineup.size
    setting = wrong_setting(lineup[position], models[position]) else continue
    return Hint { position, setting, notch: models[position].get(setting) }
  }

  none
}

// Twins, such as two legs, can take each other's places. One that already has is left there.
fn pair_up(lineup: [Runner], solution: [Runner]) -> List<Runner> {
  var models: List<Runner> = solution
  for position, runner in lineup {
    for other, twin in lineup {
      is_free = not is_in_place(twin, models[other])
      if is_free and is_in_place(runner, models[other]) { models.swap(position, other) }
    }
  }

  models
}

fn is_in_place(runner: Runner, model: Runner) -> Bool {
  is_same_shape(runner, model) and wrong_setting(runner, model) is none
}

fn wrong_setting(runner: Runner, model: Runner) -> Setting? {
  order.first_where(setting => runner.is_affected_by(setting) and differs(runner, model, setting))
}

fn differs(runner: Runner, model: Runner, setting: Setting) -> Bool {
  if setting != :tilt { return runner.get(setting) != model.get(setting) }
  (runner.tilt - model.tilt) * degrees_per_tilt % runner.shape.symmetry != 0
}
