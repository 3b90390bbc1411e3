// Keeps each picture's best lineup in the browser.
import storage
import ../rules/bests { Best }
import ../rules/judge { medal_for }
import ../rules/pictures { Picture, solution }
import ../rules/puzzles { score_of }
import ../rules/runners { Runner }

live saved = storage.slot("best", Best())

pub fn best_lineup(picture: Picture) -> List<Runner>? { @saved.value.lineup(picture) }

pub fn has_medal(picture: Picture) -> Bool {
  lineup = best_lineup(picture) else return false
  medal_for(score_of(lineup, solution(picture))) is not none
}

pub fn enter(picture: Picture, lineup: List<Runner>) {
  @saved.change(it => it.enter(picture, lineup))
}
