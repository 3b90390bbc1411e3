// A lineup's score, which is the judge's for its photograph against its target's.
import ./camera { columns, first_tick, preview, rows }
import ./judge { Score, Silhouette, is_overlap, perfect, score_photo, silhouette }
import ./runners { Runner }

// Whether the runner is over the slit at one of a silhouette's points.
spec fn marks(runner: Runner, point: Int) -> Bool {
  runner.covers(runner.pose(first_tick + point / rows), point % rows)
}

pub fn silhouette_of(lineup: [Runner]) -> Silhouette {
  claim every point in 0..columns * rows {
    result[point] == any runner in lineup { marks(runner, point) }
  }

  silhouette(preview(lineup))
}

pub fn score_of(lineup: [Runner], solution: [Runner]) -> Score {
  claim is_overlap(result, silhouette_of(lineup), silhouette_of(solution))
  claim (result == perfect) == (silhouette_of(lineup) == silhouette_of(solution))
  claim never panics
  claim terminates

  score_photo(preview(lineup), silhouette_of(solution))
}

// Whether each runner is among the others with all of its settings, in any color.
spec fn is_among(lineup: [Runner], others: [Runner]) -> Bool {
  every runner in lineup {
    any other in others { runner == Runner { ..other, color: runner.color } }
  }
}

// Nobody gains or loses by how a silhouette was made, such as by its colors or which is in front.
pub proof fn only_silhouettes_count(lineup: [Runner], other: [Runner], solution: [Runner]) {
  claim if silhouette_of(lineup) == silhouette_of(other) {
    score_of(lineup, solution) == score_of(other, solution)
  }

  claim if is_among(lineup, other) and is_among(other, lineup) {
    silhouette_of(lineup) == silhouette_of(other)
  }
}
