// The stage for a lineup that's being worked on, which shows either its preview or its race.
import icons { Icon }
import ./canvases { Film, Guide }
import ./drag_surface { DragSurface }
import ./stage { Stage }
import ../paint/prints
import ../paint/silhouettes { dark_gray, pale_gray }
import ../rules/camera { first_tick, preview }
import ../rules/judge { Silhouette }
import ../rules/races { Race }
import ../rules/scoring { silhouette_of }
import ../state/editor { editor }
import ../state/playback { playback }

// The children are what's announced when a race finishes.
pub view Workbench(work: editor, player: playback, target: Silhouette?, children: view()) {
  // Any change calls the race off, so the track and the sliders always show what's being raced.
  tested claim if player.race is some(race) { race.lineup == work.lineup }

  <Stage
    lineup={work.lineup}
    tick={player.tick}
    caption={caption(player.race)}
    selected={if player.race is none { work.selected } else { none }}
    is_pinned={true}
    on.seek={player.seek(value)}
  >
    view announcement() {
      <div class="announcement" role="status">
        if player.race is some(race) and race.is_finished() {
          <Result race={race} on.close={work.select(work.selected)}>children()</Result>
        }
      </div>
    }
    if player.race is some(race) {
      <Film photo={race.film} lineup={race.lineup} label="The race's photograph"/>
      <button class="small corner" on.click={work.select(work.selected)}>
        "Back to the preview"
      </button>
    } else {
      <Preview work={work} target={target}/>
    }
  </Stage>
}

fn caption(current: Race?) -> Text {
  race = current else return "Preview: drag the shapes about"
  if race.tick < first_tick { return "The camera starts at tick {first_tick}" }
  if race.is_finished() { "As raced" } else { "Developing" }
}

view Preview(work: editor, target: Silhouette?) {
  live photo = preview(work.lineup)
  live selection = silhouette_of([work.runner])

  if target is some(wanted) {
    <Guide silhouette={wanted} look={:filled(pale_gray)} name="target"/>
  }
  <Film photo={@photo} lineup={work.lineup} label="The preview"/>
  if target is some(wanted) {
    <Guide silhouette={wanted} look={:outlined(dark_gray)} name="target-edge"/>
  }
  <Guide silhouette={@selection} look={:outlined("#ffffff")} name="selection"/>
  <DragSurface work={work} photo={@photo}/>
}

view Result(race: Race, on.close, children: view()) {
  <div class="result">
    children()
    <div class="row">
      <button on.click={on.close()}>"Keep adjusting"</button>
      <button on.click={await prints.download(race)}>
        <Icon name={icons.download}/>"Save the photo"
      </button>
    </div>
  </div>
}
