// The judge sees only where the two silhouettes overlap, and never the settings or the colors.
import ./camera { Photo, columns, nobody, rows }

// Whether each point of a photograph is marked, a column at a time.
pub type Silhouette = List<Bool> where it.size == columns * rows

pub fn silhouette(photo: Photo) -> Silhouette {
  claim every column in 0..columns {
    every row in 0..rows {
      result[column * rows + row] == (photo[column][row] != nobody)
    }
  }

  List.filled_by(columns * rows, point => photo[point / rows][point % rows] != nobody)
}

// How many points are marked in both pictures, only in the target, and only in the photograph.
data Overlap { shared: Size, missed: Size, spilled: Size }

spec fn points() -> [Int] { range_list(0, columns * rows) }

fn compare(photo: Silhouette, target: Silhouette) -> Overlap {
  claim result.shared == points().count(point => photo[point] and target[point])
  claim result.missed == points().count(point => target[point] and not photo[point])
  claim result.spilled == points().count(point => photo[point] and not target[point])

  var shared = 0, missed = 0, spilled = 0
  for point in 0..columns * rows {
    if photo[point] and target[point] {
      shared += 1
    } else if target[point] {
      missed += 1
    } else if photo[point] {
      spilled += 1
    }
  }

  Overlap { shared, missed, spilled }
}

// A score is in tenths of a percent.
pub const perfect = 1000
pub type Score = Int where 0 <= it <= perfect

// What the pictures share, out of all that either covers, rounded down.
fn Overlap.score(self) -> Score {
  spec whole = @shared + @missed + @spilled
  claim if whole > 0 { result * whole <= @shared * perfect < (result + 1) * whole }
  claim (result == perfect) == (@missed == 0 and @spilled == 0)

  wrong = Int(@missed) + @spilled
  if wrong == 0 { perfect } else { Int(@shared) * perfect / (@shared + wrong) }
}

// Whether `score` is the area that both silhouettes cover, out of the area that either does.
pub spec fn is_overlap(score: Int, made: Silhouette, target: Silhouette) -> Bool {
  both = points().count(point => made[point] and target[point])
  either = points().count(point => made[point] or target[point])
  if either > 0 { score * either <= both * perfect < (score + 1) * either }
}

// The counting is private, so every score on the page comes from here.
pub fn score_photo(photo: Photo, target: Silhouette) -> Score {
  claim is_overlap(result, silhouette(photo), target)

  // Rounding never awards 100% to a near miss, and an exact copy never gets less.
  claim (result == perfect) == (silhouette(photo) == target)

  compare(silhouette(photo), target).score()
}

pub table Medal | label: Str | least: Score {
  bronze        | "Bronze"   | 700
  silver        | "Silver"   | 850
  gold          | "Gold"     | 950
}

pub fn medal_for(score: Score) -> Medal? {
  claim every medal: Medal {
    (score >= medal.least) == (result is some(won) and won.least >= medal.least)
  }

  Medal.all.last_where(medal => score >= medal.least)
}

pub fn percent(score: Score) -> Text {
  if score % 10 == 0 { "{score / 10}%" } else { "{score / 10}.{score % 10}%" }
}
