// The best lineup that has been raced for each picture. Only lineups are kept, and they're judged
// afresh, so a score always belongs to the photograph that's shown with it.
import json { Json }
import storage
import ../rules/codes { encode }
import ../rules/judge { medal_for }
import ../rules/pictures { Picture, solution }
import ../rules/puzzles { restore, score_of }
import ../rules/runners { Runner }

// Each picture's name, with its best lineup's code.
data Best { codes: Map<Text, Text> = Map() }
Best is Json

live saved = storage.slot("best", Best {})

pub fn best_lineup(picture: Picture) -> List<Runner>? { look_up(@saved.value, picture) }

pub fn has_medal(picture: Picture) -> Bool {
  lineup = best_lineup(picture) else return false
  medal_for(score_of(lineup, solution(picture))) is not none
}

pub fn enter(picture: Picture, lineup: List<Runner>) {
  @saved.change(it => {
    if is_record(it, picture, lineup) { it.codes[picture.name] = encode(lineup) }
  })
}

fn is_record(best: Best, picture: Picture, lineup: [Runner]) -> Bool {
  holder = look_up(best, picture) else return true
  score_of(lineup, solution(picture)) > score_of(holder, solution(picture))
}

fn look_up(best: Best, picture: Picture) -> List<Runner>? {
  restore(try best.codes.get(picture.name), solution(picture))
}
