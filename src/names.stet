// When two names read the same, and which characters a new name may have.
import calls
import unicode

// What names are compared by: the characters that a shopper can see, in any case or style.
pub fn reading_of(name: Str) -> Text {
  var visible = ""
  for c in unicode.nfkd(name).chars {
    if has_ink(c) { visible.push_char(c) }
  }

  unicode.name_key(visible)
}

// An empty Braille cell, and the marks for annotations and embedded objects. Unicode doesn't call
// these ignorable, but they're drawn as nothing.
fn is_drawn_blank(c: Char) -> Bool { c is '\u{2800}' | '\u{fff9}'..='\u{fffc}' }

fn has_ink(c: Char) -> Bool {
  not (c.is_space()
    or unicode.is_default_ignorable(c)
    or unicode.category(c) is :control
    or is_drawn_blank(c))
}

// That includes one in another style, such as a mathematical bold alpha, which has no script
// itself.
pub fn has_cyrillic_or_greek(name: Str) -> Bool {
  for c in "{name}{unicode.nfkd(name)}".chars {
    if unicode.is_letter(c) and unicode.script(c) is :cyrillic | :greek { return true }
  }

  false
}

// These can turn a name round, so that it's drawn as another. They're Unicode's Bidi_Control.
fn has_direction_mark(name: Str) -> Bool {
  for c in name.chars {
    if c is '\u{61c}' | '\u{200e}' | '\u{200f}' | '\u{202a}'..='\u{202e}'
        | '\u{2066}'..='\u{2069}' {
      return true
    }
  }

  false
}

// The types of names can't say this, since those that are already saved stay.
pub fn is_legible(name: Str) -> Bool {
  not has_direction_mark(name) and not reading_of(name).is_empty()
}

pub fn check_is_legible(name: Str, field: Literal) {
  claim succeeds == is_legible(name)

  if has_direction_mark(name) {
    fail calls.invalid(
      "A name can't have an invisible direction mark, since that can make it pass for another. If you pasted it, try typing it.",
      field: field,
    )
  }

  if reading_of(name).is_empty() {
    fail calls.invalid("A name needs something visible.", field: field)
  }
}
