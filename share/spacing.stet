// What counts as spacing, wherever blank text is refused or spacing is ignored. Text is still saved
// and shown as it was typed, since emoji and some scripts need characters that are invisible alone.
import unicode

// The text without its invisible characters, and with a plain space for each blank one.
pub fn drawn(text: Str) -> Text {
  var kept = ""
  for char in text.chars {
    if is_space(char) {
      kept.push(' ')
    } else if not unicode.is_default_ignorable(char) {
      kept.push_char(char)
    }
  }

  kept
}

// Two texts differ only in spacing just if this gives the same for both.
pub fn squeezed(text: Str) -> Text { unicode.words(drawn(text)).join(" ") }

pub fn is_blank(text: Str) -> Bool {
  text.chars.all(char => is_space(char) or unicode.is_default_ignorable(char))
}

// U+2800 is the blank Braille cell.
fn is_space(char: Char) -> Bool { char.is_space() or char == '\u{2800}' }
