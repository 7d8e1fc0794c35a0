// How the register reads a grower's name or estate.
import unicode

// Two names give the same text if they have the same words in the same order. Case and marks that
// aren't drawn make no difference, but an accent does.
pub fn as_read(name: Str) -> Text {
  var drawn = ""
  for c in unicode.name_key(name).chars {
    if unicode.is_default_ignorable(c) { continue }
    drawn.push_char(if is_punctuation(c) { ' ' } else { c })
  }

  unicode.words(drawn).join(" ")
}

// Unicode counts some dashes and apostrophes as symbols, and these apostrophes as letters.
fn is_punctuation(c: Char) -> Bool {
  unicode.is_punctuation_or_symbol(c)
    or c is '\u{2b9}'..='\u{2bf}' | '\u{2c8}' | '\u{2ca}' | '\u{2cb}' | '\u{2ee}' | '\u{a78c}'
}

pub fn is_one_line(text: Str) -> Bool { not text.chars.any(is_line_break) }

pub fn is_line_break(c: Char) -> Bool {
  c is '\n' | '\r' | '\u{b}' | '\u{c}' | '\u{85}' | '\u{2028}' | '\u{2029}'
}
