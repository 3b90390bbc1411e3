// The race on the front page, which develops the horse over and over.
import icons { Icon }
import ./canvases { Film }
import ./stage { Stage }
import ../rules/solutions { horse }
import ../state/playback { playback }

// The first race is joined when the photograph is plainly a horse, and the track plainly isn't.
const opening_tick = 450

pub view Demonstration() {
  var is_paused = Window.matches_media("(prefers-reduced-motion: reduce)")
  live player = playback()

  task open {
    @player.start(horse)
    @player.seek(opening_tick)
    if not @is_paused { @player.toggle(horse) }
  }

  task repeat {
    run while @player.is_finished and not @is_paused

    await sleep(3s)
    @player.start(horse)
  }

  fn pause_at(tick: Int) {
    @is_paused = true
    @player.seek(tick)
  }

  fn resume() {
    @is_paused = false
    @player.toggle(horse)
  }

  <Stage
    lineup={horse}
    tick={@player.tick}
    caption="One column for each tick"
    on.seek={pause_at(value)}
  >
    if @player.race is some(race) {
      <Film photo={race.film} lineup={race.lineup} label="A photograph of a horse"/>
    }
    <button
      class="small corner"
      on.click={if @is_paused { resume() } else { pause_at(@player.tick) }}
    >
      <Icon name={if @is_paused { icons.play } else { icons.pause }}/>
      if @is_paused { "Resume" } else { "Pause" }
    </button>
  </Stage>
}
