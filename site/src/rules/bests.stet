// The best lineup that has been raced for each picture. Only lineups are kept, and they're judged
// afresh, so a score always belongs to the photograph that's shown with it.
import json { Json }
import ./codes { encode, most_runners }
import ./pictures { Picture, solution }
import ./puzzles { has_same_shapes, restore, score_of }
import ./runners { Runner }

// Each picture's name, with its best lineup's code.
pub type Best { codes: Map<Text, Text> = Map() }
  // Nothing loses a picture's best photograph, or replaces it with a worse one.
  claim every method {
    every picture: Picture { is_no_worse(old self, self, picture) }
  }

pub Best is Json

spec fn is_no_worse(was: Best, now: Best, picture: Picture) -> Bool {
  if was.lineup(picture) is some(held) {
    now.lineup(picture) is some(kept)
      and score_of(kept, solution(picture)) >= score_of(held, solution(picture))
  }
}

pub fn Best.new() -> Best { Best {} }

pub fn Best.lineup(self, picture: Picture) -> List<Runner>? {
  restore(try @codes.get(picture.name), solution(picture))
}

pub fn Best.enter(edit self, picture: Picture, raced: List<Runner>) {
  spec model = solution(picture)
  spec held = (old self).lineup(picture)
  spec wins = has_same_shapes(raced, model)
    and not (held is some(holder) and score_of(holder, model) >= score_of(raced, model))
  claim if wins { @lineup(picture) == raced } else { identical(self, old self) }
  claim every other: Picture {
    other == picture or @lineup(other) == (old self).lineup(other)
  }

  if @is_record(picture, raced) { @codes[picture.name] = encode(raced) }
}

pub fn Best.is_record(self, picture: Picture, raced: [Runner]) -> Bool {
  beats(raced, @lineup(picture), solution(picture))
}

// Other shapes can't hold a record, since it would be ignored when it was read back.
pub fn beats(raced: [Runner], held: List<Runner>?, model: [Runner]) -> Bool {
  if not has_same_shapes(raced, model) { return false }
  holder = held else return true
  score_of(raced, model) > score_of(holder, model)
}

// A challenge's record is kept by itself, as a code. This gives that code after a race.
pub fn record_after(record: Str, raced: List<Runner>, model: [Runner]) -> Text {
  require 1 <= model.size <= most_runners

  spec held = restore(record, model)
  spec wins = has_same_shapes(raced, model)
    and not (held is some(holder) and score_of(holder, model) >= score_of(raced, model))
  claim if wins { restore(result, model) == raced } else { result == record }

  // No race loses a challenge's best photograph, or replaces it with a worse one.
  claim if held is some(holder) {
    restore(result, model) is some(kept) and score_of(kept, model) >= score_of(holder, model)
  }

  if beats(raced, restore(record, model), model) { encode(raced) } else { record }
}
