// The best lineup that has been raced for each picture. Only lineups are kept, and they're judged
// afresh, so a score always belongs to the photograph that's shown with it.
import storage
import ../rules/codes { encode }
import ../rules/judge { medal_for }
import ../rules/pictures { Picture, solution }
import ../rules/puzzles { restore, score_of }
import ../rules/runners { Runner }

live saved = storage.slot("best", Map<Text, Text>())

pub fn best_lineup(picture: Picture) -> List<Runner>? { look_up(@saved.value, picture) }

pub fn has_medal(picture: Picture) -> Bool {
  lineup = best_lineup(picture) else return false
  medal_for(score_of(lineup, solution(picture))) is not none
}

pub fn enter(picture: Picture, lineup: List<Runner>) {
  @saved.change(it => {
    if is_record(it, picture, lineup) { it[picture.name] = encode(lineup) }
  })
}

fn is_record(best: Map<Text, Text>, picture: Picture, lineup: [Runner]) -> Bool {
  holder = look_up(best, picture) else return true
  score_of(lineup, solution(picture)) > score_of(holder, solution(picture))
}

fn look_up(best: Map<Text, Text>, picture: Picture) -> List<Runner>? {
  restore(try best.get(picture.name), solution(picture))
}
