// A race in progress, whose film gains a slice at each tick.
import ./camera { Photo, expose, first_tick, last_tick, preview }
import ./runners { Runner }

pub type Race {
  pub readonly lineup: List<Runner>,
  pub readonly tick: Int,
  pub readonly film: Photo,
}
  claim 0 <= @tick <= last_tick
  // The film has a slice for each tick since the camera started, and none from the future.
  claim @film.size == max(@tick + 1 - first_tick, 0)
  claim every column, slice in @film { slice == expose(@lineup, first_tick + column) }

pub fn Race.new(take lineup: List<Runner>) -> Race {
  claim result.lineup == lineup and result.tick == 0

  Race { lineup, tick: 0, film: [] }
}

pub fn Race.is_finished(self) -> Bool { @tick == last_tick }

// Runs on, or rewinds, to a tick.
pub fn Race.go_to(edit self, tick: Int) {
  claim @tick == tick.clamp(0, last_tick) and @lineup == old @lineup

  @tick = tick.clamp(0, last_tick)
  slices = max(@tick + 1 - first_tick, 0)
  @film.truncate(slices)
  while @film.size < slices { @film.push(expose(@lineup, first_tick + @film.size)) }
}

// This holds however the race was paused, rewound or skipped, and at any frame rate.
pub proof fn matches_preview(race: Race) {
  claim every column, slice in race.film { slice == preview(race.lineup)[column] }
  claim if race.is_finished() { race.film == preview(race.lineup) }
}
