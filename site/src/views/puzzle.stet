// The screen on which a target is made.
import icons { Icon }
import ./controls { Controls }
import ./scores { ScoreBar, Verdict }
import ./workbench { RaceButton, Workbench }
import ../rules/judge { compare }
import ../rules/pictures { Picture }
import ../rules/puzzles { deal, silhouette_of }
import ../rules/runners { Runner }
import ../state/editor { editor }
import ../state/playback { playback }

pub view Puzzle(title: Str, tip: Str, solution: List<Runner>, next: Picture?) {
  live dealt = deal(solution)
  live player = playback()
  live work = editor(@dealt, on.touch: @player.preview_at(value.crossing_tick()))
  live target = silhouette_of(solution)
  live score = compare(silhouette_of(@work.lineup), @target).score()

  <title>"{title} · Photo Finish Portraits"</title>
  <main>
    <header class="top-bar">
      <a class="button ghost" href="#"><Icon name={icons.arrow_left}/>"Gallery"</a>
      <hgroup><h1>{title}</h1><p>{tip}</p></hgroup>
      <ScoreBar score={@score}/>
      <RaceButton work={@work} player={@player}/>
    </header>
    <Workbench work={@work} player={@player} target={@target}>
      <Verdict score={@score} next={next}/>
    </Workbench>
    <Controls work={@work}>
      <button
        class="ghost"
        disabled={@work.lineup == @dealt}
        on.click={@work.replace_lineup(@dealt, 0)}
      >
        <Icon name={icons.rotate_ccw}/>"Reset"
      </button>
    </Controls>
  </main>
}
