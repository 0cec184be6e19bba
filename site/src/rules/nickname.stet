// The names that a player gives.
import unicode

// These are characters as a reader counts them, so an accent or a flag adds no more than it shows.
pub const max_characters = 16

// A pointed Hebrew letter or a Tibetan stack may need this many marks, and the longest emoji has
// this many code points.
pub const max_marks = 4
pub const max_parts = 10

// This is what a save may hold. An older one may have a name that isn't showable, and has to
// open.
pub type Nickname = Text where not it.is_empty() and unicode.grapheme_count(it) <= max_characters

pub type ShowableName = Nickname where is_showable(it)

// `hatched_with` asks for the name that the caterpillar had at first.
pub type Naming = hatched_with | nickname(ShowableName)

pub type Refusal = too_long | sets_direction | piles_marks | chains_parts

// Reads what a player has typed.
pub fn read_name(typed: Str) -> Naming {
  spec trimmed = unicode.trim(typed)
  claim fails
    == (has_ink(trimmed) and (unicode.grapheme_count(trimmed) > 16 or not is_showable(trimmed)))
  claim if succeeds {
    if result is :nickname(name) { name == trimmed } else { not has_ink(trimmed) }
  }

  name = unicode.trim(typed)
  if not has_ink(name) { return :hatched_with }
  if unicode.grapheme_count(name) > max_characters { fail Refusal.too_long }
  if sets_direction(name) { fail Refusal.sets_direction }
  if piles_marks(name) { fail Refusal.piles_marks }
  if chains_parts(name) { fail Refusal.chains_parts }
  :nickname(name)
}

// Whether a name can be seen, and can neither reverse nor cover the text around it.
pub fn is_showable(name: Str) -> Bool {
  has_ink(name) and not sets_direction(name) and not piles_marks(name) and not chains_parts(name)
}

fn has_ink(name: Str) -> Bool { name.chars.any(is_visible) }

// Unicode counts a blank in braille or in music, and an object's placeholder, as ordinary symbols.
fn is_visible(c: Char) -> Bool {
  not (c.is_space()
    or unicode.is_default_ignorable(c)
    or unicode.category(c) is :control | :format
    or c is '\u{2800}' | '\u{1d159}' | '\u{fffc}')
}

// Unicode's embeddings, overrides and isolates can last to the end of the paragraph.
fn sets_direction(name: Str) -> Bool {
  name.chars.any(c => c is '\u{202a}'..='\u{202e}' | '\u{2066}'..='\u{2069}')
}

// Marks that take no room of their own stack up, even with something invisible between them.
fn piles_marks(name: Str) -> Bool {
  var pile = 0
  for c in name.chars {
    if not is_visible(c) { continue }
    match unicode.mark_category(c) {
      none => pile = 0
      some(:spacing_mark) => {}
      some(_) => pile += 1
    }

    if pile > max_marks { return true }
  }

  false
}

// Emoji or letters can be joined without end into what counts as one character, which can't wrap.
fn chains_parts(name: Str) -> Bool {
  unicode.graphemes(name).any(it => it.char_count() > max_parts)
}
