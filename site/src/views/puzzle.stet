// The screen on which a target is made.
import icons { Icon }
import ./controls { ColorMenu, Controls }
import ./frame { Frame }
import ./scores { ScoreBar, Verdict }
import ./workbench { Workbench }
import ../rules/camera { preview }
import ../rules/codes { restore }
import ../rules/dealing { deal }
import ../rules/hints { hint_for }
import ../rules/judge { perfect, score_photo }
import ../rules/pictures { Picture }
import ../rules/runners { Runner }
import ../rules/scoring { silhouette_of }
import ../rules/twins { has_same_shapes }
import ../rules/wording { reading }
import ../state/album
import ../state/editor { editor }
import ../state/playback { playback }

// A challenge has an `entry` in the album.
pub view Puzzle(
  title: Str,
  tip: Str,
  solution: List<Runner>,
  work_key: Str,
  entry: album.entry? = none,
  best: List<Runner>?,
  next: Picture?,
  on.raced: List<Runner>,
) {
  var hint_note = ""
  live dealt = deal(solution)
  live player = playback(on.finish: on.raced(value))
  live work =
    editor(work_key, entry, code => restore(code, solution) else @dealt, on.touch: look_at(value))
  live target = silhouette_of(solution)
  live score = score_photo(preview(@work.lineup), @target)

  // This is what `can_be_made` starts from.
  tested claim has_same_shapes(@work.lineup, solution)

  fn look_at(runner: Runner) {
    @player.preview_at(runner.crossing_tick())
    @hint_note = ""
  }

  fn give_hint() {
    hint = hint_for(@work.lineup, solution, @work.selected) else return
    @work.select(hint.position)
    @work.nudge(hint.setting, hint.notch - @work.runner.get(hint.setting))
    runner = @work.runner
    @hint_note =
      "The {runner.shape.name}'s {hint.setting.name} is now {reading(runner, hint.setting)}."
  }

  <Frame title={title} tip={tip} work={@work} player={@player}>
    view beside_title() { <ScoreBar score={@score}/> }
    <Workbench work={@work} player={@player} target={@target}>
      if @player.race?.verdict(@target) is some(verdict) { <Verdict score={verdict} next={next}/> }
    </Workbench>
    <Controls work={@work}>
      <small class="hint-note" role="status">{@hint_note}</small>
      <button disabled={@score == perfect} on.click={give_hint()}>
        <Icon name={icons.lightbulb}/>"Hint"
      </button>
      <ColorMenu work={@work}/>
      <button
        class="ghost"
        disabled={best is none or best == @work.lineup}
        on.click={if best is some(lineup) { @work.replace_lineup(lineup, @work.selected) }}
      >
        <Icon name={icons.medal}/>"Back to my best"
      </button>
      <button
        class="ghost"
        disabled={@work.lineup == @dealt}
        on.click={@work.replace_lineup(@dealt, 0)}
      >
        <Icon name={icons.rotate_ccw}/>"Reset"
      </button>
    </Controls>
  </Frame>
}
