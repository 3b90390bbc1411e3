// Painting gives shapes new colors, and leaves all else as it was.
import ./runners { Color, Runner }

pub fn painted(take lineup: List<Runner>, position: Int, color: Color) -> List<Runner> {
  require 0 <= position < lineup.size

  lineup[position].color = color
  lineup
}

// Each shape takes the color of the one that has its position in `other`.
pub fn painted_like(lineup: [Runner], other: [Runner]) -> List<Runner> {
  require lineup.size == other.size

  List.filled_by(lineup.size, at => Runner { ..lineup[at], color: other[at].color })
}
