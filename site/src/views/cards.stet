import ./canvases { Film, Guide }
import ../paint/silhouettes { dark_gray }
import ../rules/camera { preview }
import ../rules/judge { medal_for, percent }
import ../rules/runners { Runner }
import ../rules/scoring { score_of, silhouette_of }

// A card shows the gray target until a medal is won, and then the player's own photograph.
pub view PuzzleCard(title: Str, model: List<Runner>, best: List<Runner>?) {
  live score = best.map(lineup => score_of(lineup, model)) else 0

  if best is some(lineup) and medal_for(@score) is some(medal) {
    <div class="paper"><Film photo={preview(lineup)} lineup={lineup} label="Your best"/></div>
    <strong class="name" dir="auto">{title}</strong>
    <small class="won {medal.name}">"{medal.label}, {percent(@score)}"</small>
  } else {
    <div class="paper">
      <Guide silhouette={silhouette_of(model)} look={:filled(dark_gray)} name="target"/>
    </div>
    <strong class="name" dir="auto">{title}</strong>
    <small>{model.size.with_noun("shape", "shapes")}</small>
  }
}

pub view PictureCard(title: Str, lineup: List<Runner>) {
  <div class="paper"><Film photo={preview(lineup)} lineup={lineup} label="Your photograph"/></div>
  <strong class="name" dir="auto">{title}</strong>
}
