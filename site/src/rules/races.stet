// A race in progress, whose film gains a slice at each tick.
import ./camera { Photo, columns, expose, first_tick, last_tick, preview }
import ./judge { Score, Silhouette, score_photo }
import ./runners { Runner }

pub type Race {
  pub readonly lineup: List<Runner>,
  pub readonly tick: Int,
  pub readonly film: Photo,
}
  claim 0 <= @tick <= last_tick
  // The film has a slice for each tick since the camera started, and none from the future.
  claim @film.size == max(@tick + 1 - first_tick, 0)
  claim every column, slice in @film { slice == expose(@lineup, first_tick + column) }

pub fn Race.new(take lineup: List<Runner>) -> Race {
  claim result.lineup == lineup and result.tick == 0

  Race { lineup, tick: 0, film: [] }
}

pub fn Race.is_finished(self) -> Bool {
  claim result == (@film.size == columns)

  @tick == last_tick
}

// The verdict is on the film itself, once it's complete. It's the score that the preview was given.
pub fn Race.verdict(self, target: Silhouette) -> Score? {
  claim result == if @is_finished() { some(score_photo(preview(@lineup), target)) } else { none }
  claim never panics
  claim terminates

  // A finished film is the preview, so their scores are the same.
  proof matches_preview(self)

  if @is_finished() { score_photo(@film, target) } else { none }
}

// Runs on, or rewinds, to a tick.
pub fn Race.go_to(edit self, tick: Int) {
  claim @tick == tick.clamp(0, last_tick) and @lineup == old @lineup
  claim never panics
  claim terminates

  @tick = tick.clamp(0, last_tick)
  slices = max(@tick + 1 - first_tick, 0)
  @film.truncate(slices)
  while @film.size < slices { @film.push(expose(@lineup, first_tick + @film.size)) }
}

// This holds however the race was paused, rewound or skipped, and at any frame rate.
pub proof fn matches_preview(race: Race) {
  claim every column, slice in race.film { slice == preview(race.lineup)[column] }
  claim if race.is_finished() { race.film == preview(race.lineup) }
}
