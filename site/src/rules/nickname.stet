// The names that a player gives.
import unicode

// These are characters as a reader counts them, so an accent or a flag adds no more than it shows.
pub const max_characters = 16

pub type Nickname = Text where not it.is_empty() and unicode.grapheme_count(it) <= max_characters

// `hatched_with` asks for the name that the caterpillar had at first.
pub type Naming = hatched_with | nickname(Nickname)

// Reads what a player has typed, and returns none if it's too long.
pub fn read_name(typed: Str) -> Naming? {
  spec trimmed = unicode.trim(typed)
  claim match result {
    none => unicode.grapheme_count(trimmed) > 16
    some(:hatched_with) => trimmed.is_empty()
    some(:nickname(name)) => name == trimmed and unicode.grapheme_count(name) <= 16
  }

  name = unicode.trim(typed)
  if name.is_empty() { return :hatched_with }
  :nickname(try Nickname.of(name))
}
