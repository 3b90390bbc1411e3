// What a picture or a challenge is called.
import unicode

pub const longest_name = 40

// A letter can have any number of accents, and a browser freezes as it lays out very many.
pub const most_name_bytes = 2000

// A character is what a reader sees as one, such as a flag or a letter with its accents.
pub type Name = Text
  where it.size <= most_name_bytes
    and unicode.trim(it) == it
    and unicode.grapheme_count(it) <= longest_name

// This is none if what's typed is too long.
pub fn name_from(typed: Str) -> Name? { Name.of(unicode.trim(typed)) }

// Every name that's shown on a card, a screen or a tab comes through one of these two.
pub fn picture_title(name: Name) -> Str {
  claim result.size <= most_name_bytes

  if name.is_empty() { "Untitled" } else { name }
}

pub fn challenge_title(name: Name) -> Str {
  claim result.size <= most_name_bytes

  if name.is_empty() { "A challenge" } else { name }
}
