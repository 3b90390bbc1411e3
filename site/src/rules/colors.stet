// Painting gives shapes new colors, and leaves all else as it was.
import ./camera { preview }
import ./runners { Color, Runner }

pub spec fn has_same_colors(lineup: [Runner], other: [Runner]) -> Bool {
  lineup.size == other.size and every at, runner in lineup { runner.color == other[at].color }
}

// Whether each runner has the kind, the size and every setting of the one at its position.
pub spec fn differs_only_in_color(lineup: [Runner], other: [Runner]) -> Bool {
  lineup.size == other.size
    and every at, runner in lineup { runner == Runner { ..other[at], color: runner.color } }
}

pub fn painted(take lineup: List<Runner>, position: Int, color: Color) -> List<Runner> {
  require 0 <= position < lineup.size
  claim differs_only_in_color(result, old lineup) and result[position].color == color
  claim every at, runner in result { at == position or runner == (old lineup)[at] }

  lineup[position].color = color
  lineup
}

// Every point of the photograph shows the same shape, so painting can't change a score.
pub proof fn moves_no_image(lineup: [Runner], other: [Runner]) {
  require differs_only_in_color(lineup, other)
  claim preview(lineup) == preview(other)

  camera.depends_only_on_images(lineup, other)
}
