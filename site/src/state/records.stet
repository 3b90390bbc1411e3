// Keeps each picture's best lineup in the browser.
import storage
import ../rules/bests { Best }
import ../rules/judge { medal_for }
import ../rules/pictures { Picture, solution }
import ../rules/puzzles { score_of }
import ../rules/runners { Runner }

live saved = storage.slot("best", Best(), on.outside_change: enter_again())
var raced_in_this_tab = Best()

pub fn best_lineup(picture: Picture) -> List<Runner>? { @saved.value.lineup(picture) }

pub fn has_medal(picture: Picture) -> Bool {
  lineup = best_lineup(picture) else return false
  medal_for(score_of(lineup, solution(picture))) is not none
}

pub fn enter(picture: Picture, lineup: List<Runner>) {
  @raced_in_this_tab.enter(picture, lineup)
  @saved.change(it => it.enter(picture, lineup))
}

// The storage has no lock, so a tab that finishes in the same instant can save over this tab's
// record. Only a better lineup is saved again, so two tabs never go on answering each other.
fn enter_again() {
  // Records that have been cleared stay cleared.
  if @saved.found is none { @raced_in_this_tab = Best() }
  for picture in Picture.all {
    lineup = @raced_in_this_tab.lineup(picture) else continue
    if @saved.value.is_record(picture, lineup) { enter(picture, lineup) }
  }
}
