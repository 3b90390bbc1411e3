// A record is the best lineup that has been raced for a target, painted by the races since. Only
// its code is kept, and it's judged afresh, so a score always belongs to its photograph.
import json { Json }
import ./codes { encode, most_runners, restore }
import ./colors { differs_only_in_color }
import ./judge { Medal, medal_for }
import ./pictures { Picture, solution }
import ./runners { Runner }
import ./scoring { score_of }
import ./twins { has_right_colors, has_same_shapes, repainted }

// How a race compares with the lineup that holds the record. Other shapes can't hold one, since it
// would be ignored when it was read back.
type Standing = other_shapes | better | tied | worse(holder: List<Runner>, has_medal: Bool)

fn standing(raced: [Runner], held: List<Runner>?, model: [Runner]) -> Standing {
  if not has_same_shapes(raced, model) { return :other_shapes }
  holder = held else return :better
  (score, to_beat) = (score_of(raced, model), score_of(holder, model))
  if score > to_beat { return :better }
  if score == to_beat { :tied } else { :worse(copy holder, medal_for(score) is not none) }
}

// This decides whether an old race is saved again. A tie doesn't count here, though it does for a
// new race, or two tabs with equal records would go on saving over each other.
pub fn beats(raced: [Runner], held: List<Runner>?, model: [Runner]) -> Bool {
  claim result
    == (has_same_shapes(raced, model)
      and not (held is some(holder) and score_of(holder, model) >= score_of(raced, model)))

  standing(raced, held, model) is :better
}

// The lineup that holds a record after a new race. A tie takes it, so that a player can hang
// exactly what they see.
pub fn holder_after(held: List<Runner>?, raced: List<Runner>, model: [Runner]) -> List<Runner>? {
  require if held is some(holder) { has_same_shapes(holder, model) }
  spec counts = has_same_shapes(raced, model)
  claim if not counts { result == held }
  claim if counts and held is none { result == raced }

  claim if counts { result is some(kept) and has_same_shapes(kept, model) }

  claim if counts and held is some(holder) and result is some(kept) {
    (score, to_beat) = (score_of(raced, model), score_of(holder, model))
    score_of(kept, model) == max(score, to_beat)
      and if score >= to_beat {
        kept == raced
      } else {
        differs_only_in_color(kept, holder)
          and has_right_colors(kept, holder, raced, score >= Medal.bronze.least)
      }
  }

  match standing(raced, held, model) {
    :other_shapes => held
    :better | :tied => raced
    :worse(holder, has_medal) => {
      card = repainted(holder, raced, has_medal)

      // Painting the record doesn't change its score.
      proof colors.moves_no_image(card, holder)

      card
    }
  }
}

// A record's code after a race, in the gallery or on a challenge.
pub fn record_after(record: Str, raced: List<Runner>, model: [Runner]) -> Text {
  require 1 <= model.size <= most_runners

  spec before = restore(record, model)
  claim restore(result, model) == holder_after(before, raced, model)
  claim if restore(result, model) == before { result == record }

  // No race loses the best photograph, or replaces it with a worse one.
  claim if before is some(holder) {
    restore(result, model) is some(kept) and score_of(kept, model) >= score_of(holder, model)
  }

  held = restore(record, model)
  holder = holder_after(held, raced, model) else return record
  if holder != held { encode(holder) } else { record }
}

// The gallery's records, which are kept together. Each picture's name has its record's code.
pub type Best { codes: Map<Text, Text> = Map() }
  // Nothing loses a picture's best photograph, or replaces it with a worse one.
  claim every method {
    every picture: Picture { is_no_worse(old self, self, picture) }
  }

pub Best is Json

spec fn is_no_worse(was: Best, now: Best, picture: Picture) -> Bool {
  if was.lineup(picture) is some(held) {
    now.lineup(picture) is some(kept)
      and score_of(kept, solution(picture)) >= score_of(held, solution(picture))
  }
}

pub fn Best.new() -> Best { Best {} }

pub fn Best.lineup(self, picture: Picture) -> List<Runner>? {
  restore(try @codes.get(picture.name), solution(picture))
}

pub fn Best.enter(edit self, picture: Picture, raced: List<Runner>) {
  spec before = (old self).lineup(picture)
  claim @lineup(picture) == holder_after(before, raced, solution(picture))
  claim if @lineup(picture) == before { identical(self, old self) }
  claim every other: Picture {
    other == picture or @lineup(other) == (old self).lineup(other)
  }

  record: Text = @codes.get(picture.name) else ""
  next = record_after(record, raced, solution(picture))
  if next != record { @codes[picture.name] = next }
}
