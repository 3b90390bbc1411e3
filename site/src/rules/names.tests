test "spaces are dropped at the ends of a name, and nowhere else" {
  expect name_from("  Two  eggs\u{3000}") == "Two  eggs" and name_from("   ") == ""
}

test "a name has up to forty characters, even if each takes many bytes" {
  character = each("x", "卵", "🥚", "e\u{301}", "🇳🇿", "👩‍👩‍👧‍👦")
  expect name_from(" {character.repeat(40)} ") == character.repeat(40)
  expect name_from(character.repeat(41)) is none
}

expect picture_title("") == "Untitled" and picture_title("Egg") == "Egg"
expect challenge_title("") == "A challenge" and challenge_title("Egg") == "Egg"

test "a name has up to 2,000 bytes, once the spaces at its ends are dropped" {
  accents = "\u{301}".repeat(999)
  expect name_from(" aa{accents} ") == "aa{accents}" and name_from("a\u{301}{accents}") is none
}
