// What a picture or a challenge is called.
import unicode

pub const longest_name = 40

// A character is what a reader sees as one, such as a flag or a letter with its accents.
pub type Name = Text where unicode.trim(it) == it and unicode.grapheme_count(it) <= longest_name

// This is none if what's typed is too long.
pub fn name_from(typed: Str) -> Name? { Name.of(unicode.trim(typed)) }

pub fn picture_title(name: Str) -> Str {
  if name.is_empty() { "Untitled" } else { name }
}

pub fn challenge_title(name: Str) -> Str {
  if name.is_empty() { "A challenge" } else { name }
}
