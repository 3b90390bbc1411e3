import ../rules/judge { Medal, Score, medal_for, percent }

// The overlap so far, on a bar with a mark for each medal.
pub view ScoreBar(score: Score) {
  live next = Medal.all.first_where(medal => score < medal.least)

  <div class="score">
    <span>"Overlap " <strong class="overlap">{percent(score)}</strong></span>
    <small>
      if @next is some(medal) { "{medal.label} at {percent(medal.least)}" } else { "Good for gold" }
    </small>
    <div class="bar {medal_for(score)?.name else "unplaced"}" aria-hidden="true">
      <div class="filled" style.width="{F64(score) / 10.0}%"></div>
      for medal in Medal.all {
        <i class={medal.name} style.left="{medal.least / 10}%"></i>
      }
    </div>
  </div>
}
