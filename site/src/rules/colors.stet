// Painting gives shapes new colors, and leaves all else as it was.
import ./runners { Color, Runner }

pub fn painted(take lineup: List<Runner>, position: Int, color: Color) -> List<Runner> {
  require 0 <= position < lineup.size

  lineup[position].color = color
  lineup
}
