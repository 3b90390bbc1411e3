// Which tick is on show, and the race that moves it along.
import ../rules/camera { first_tick }
import ../rules/races { Race }
import ../rules/runners { Runner }

const ticks_per_second = 80.0

// The run-up is played faster, since the camera hasn't started yet.
const run_up_ticks_per_second = 200.0

// A hidden tab gets no frames, so a longer gap counts as this many milliseconds.
const longest_frame = 250.0

// `on.finish` gives the lineup that was raced.
pub helper playback(on.finish: List<Runner>) {
  // While this is none, the page shows the preview.
  pub var race: Race? = none
  pub var is_running = false
  var previewed_tick = first_tick

  pub live tick = @race?.tick else @previewed_tick
  pub live is_finished = @race?.is_finished() else false

  pub fn start(lineup: List<Runner>) {
    @race = Race(lineup)
    @is_running = true
  }

  // Pauses or resumes a race that's under way, and otherwise starts one.
  pub fn toggle(lineup: List<Runner>) {
    if @race is none or @is_finished { start(lineup) } else { @is_running = not @is_running }
  }

  // Leaves the race, if there is one.
  pub fn preview_at(wanted: Int) {
    @race = none
    @is_running = false
    @previewed_tick = wanted
  }

  pub fn seek(wanted: Int) {
    @is_running = false
    @previewed_tick = wanted
    go_to(wanted)
  }

  fn go_to(wanted: Int) {
    if edit @race is some(race) { race.go_to(wanted) }
    if @race is some(race) and race.is_finished() {
      @is_running = false
      on.finish(race.lineup)
    }
  }

  task run {
    run while @is_running

    var last_frame = await Window.next_frame(), ticks_due = 0.0
    loop {
      now = await Window.next_frame()
      rate = if @tick < first_tick { run_up_ticks_per_second } else { ticks_per_second }
      ticks_due += min(now - last_frame, longest_frame) * rate / 1000.0
      last_frame = now
      whole_ticks = ticks_due.floor()
      ticks_due -= whole_ticks
      go_to(@tick + (whole_ticks.to_int() else panic("a frame's time isn't a number")))
    }
  }
}
