// The stage, showing the preview of a lineup that's being worked on.
import ./canvases { Film, Guide }
import ./drag_surface { DragSurface }
import ./stage { Stage }
import ../rules/camera { preview }
import ../rules/judge { Silhouette }
import ../rules/puzzles { silhouette_of }
import ../state/editor { editor }
import ../state/playback { playback }

pub view Workbench(work: editor, player: playback, target: Silhouette?) {
  live photo = preview(work.lineup)
  live selection = silhouette_of([work.runner])

  <Stage
    lineup={work.lineup}
    tick={player.tick}
    caption="Preview"
    selected={work.selected}
    on.seek={player.seek(value)}
  >
    if target is some(wanted) {
      <Guide silhouette={wanted} look={:filled("#d3ccbe")} name="target"/>
    }
    <Film photo={@photo} lineup={work.lineup} label="The preview"/>
    if target is some(wanted) {
      <Guide silhouette={wanted} look={:outlined("#a39a88", 0.67)} name="target-edge"/>
    }
    <Guide silhouette={@selection} look={:outlined("#ffffff", 1.34)} name="selection"/>
    <DragSurface work={work} photo={@photo}/>
  </Stage>
}
