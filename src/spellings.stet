// How a cell reads to a person: whether there's anything to see in it, and when two names read the
// same though their characters differ.
import unicode

// Names that read the same, apart from case, have the same key. Text that's pasted from a page or a
// document often has no-break spaces or invisible characters, which a technician can't see to mend.
// The invisible ones go first, since one may be keeping an accent from its letter.
pub fn key_of(name: Str) -> Text { with_hyphens(single_spaced(unicode.name_key(visible(name)))) }

pub fn read_the_same(one: Str, other: Str) -> Bool {
  one == other or reading_of(one) == reading_of(other)
}

// The micro sign is read as the Greek letter mu. NFKD would do that too, but also drop differences
// that can be seen.
fn reading_of(name: Str) -> Text {
  unicode.nfd(with_hyphens(single_spaced(visible(name)))).replace("\u{b5}", "\u{3bc}")
}

pub fn visible(text: Str) -> Text {
  claim if every c in text.chars { not unicode.is_default_ignorable(c) } { result == text }

  var kept = Text("")
  for c in text.chars {
    invariant if every each in text.chars { not unicode.is_default_ignorable(each) } {
      kept.bytes + _rest.bytes == text.bytes
        and every each in _rest.chars { not unicode.is_default_ignorable(each) }
    }

    if not unicode.is_default_ignorable(c) { kept.push_char(c) }
  }

  kept
}

fn single_spaced(text: Str) -> Text { unicode.words(text).join(" ") }

// A word processor may turn a hyphen into any of these dashes, or a minus sign.
fn with_hyphens(text: Str) -> Text {
  var plain = Text("")
  for c in text.chars {
    plain.push_char(if c is '\u{2010}'..='\u{2015}' | '\u{2212}' { '-' } else { c })
  }

  plain
}

pub fn looks_empty(cell: Str) -> Bool { cell.chars.all(c => is_unseen(c)) }

pub fn is_unseen(c: Char) -> Bool { c.is_space() or unicode.is_default_ignorable(c) }

// These are the characters that always end a line in Unicode.
pub fn has_line_break(cell: Str) -> Bool {
  cell.chars.any(c => c is '\n' | '\u{b}' | '\u{c}' | '\r' | '\u{85}' | '\u{2028}' | '\u{2029}')
}
