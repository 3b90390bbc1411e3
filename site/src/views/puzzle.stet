// The screen on which a target is made.
import icons { Icon }
import ./canvases { Film, Guide }
import ./stage { Stage }
import ../rules/camera { preview }
import ../rules/puzzles { deal, silhouette_of }
import ../rules/runners { Runner }

pub view Puzzle(title: Str, tip: Str, solution: List<Runner>) {
  var tick = 400
  live lineup = deal(solution)
  live target = silhouette_of(solution)

  <title>"{title} · Photo Finish Portraits"</title>
  <main>
    <header class="top-bar">
      <a class="button ghost" href="#"><Icon name={icons.arrow_left}/>"Gallery"</a>
      <hgroup><h1>{title}</h1><p>{tip}</p></hgroup>
    </header>
    <Stage lineup={@lineup} tick={@tick} caption="Preview" on.seek={@tick = value}>
      <Guide silhouette={@target} look={:filled("#d3ccbe")} name="target"/>
      <Film photo={preview(@lineup)} lineup={@lineup} label="Your photograph"/>
    </Stage>
  </main>
}
