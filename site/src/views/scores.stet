import icons { Icon }
import ../rules/addresses { Address }
import ../rules/judge { Medal, Score, medal_for, percent, perfect }
import ../rules/pictures { Picture }

// The overlap so far, on a bar with a mark for each medal.
pub view ScoreBar(score: Score) {
  live next = Medal.all.first_where(medal => score < medal.least)

  <div class="score">
    <span>"Overlap " <strong class="overlap">{percent(score)}</strong></span>
    <small>
      if @next is some(medal) { "{medal.label} at {percent(medal.least)}" } else { "Good for gold" }
    </small>
    <div class="bar {medal_for(score)?.name else "unplaced"}" aria-hidden="true">
      <div class="filled" style.width="{F64(score) / 10.0}%"></div>
      for medal in Medal.all {
        <i class={medal.name} style.left="{medal.least / 10}%"></i>
      }
    </div>
  </div>
}

pub view Verdict(score: Score, next: Picture?) {
  if medal_for(score) is some(medal) {
    <div class="medal {medal.name}"><Icon name={icons.medal}/></div>
    <h2>
      if score == perfect { "A perfect likeness!" } else { "{medal.label}!" }
    </h2>
    <p>"The judge makes it {percent(score)}."</p>
    if next is some(picture) {
      <a class="button primary" href={Address.gallery(picture).href()}>"Next: {picture.title}"</a>
    } else {
      <a class="button primary" href={Address.front_page.href()}>"Back to the gallery"</a>
    }
  } else {
    <h2>"No medal yet"</h2>
    <p>"The judge makes it {percent(score)}, and bronze takes {percent(Medal.bronze.least)}."</p>
  }
}
