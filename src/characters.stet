// The rules for the characters in a candidate's name.
//
//     Character                      When declared  In comparing  In a message  Width
//     > or =                         refused                      as it is
//     a control character            refused                      left to the log
//     a line or paragraph separator  refused                      its code
//     a direction override           refused                      its code
//     a direction mark               allowed        ignored       its code      none
//     any other invisible character  allowed        ignored       its code      Unicode's
//     an unusual space               allowed        a space       its code      Unicode's
//
// Embeddings and isolates count as overrides. A name is compared in this way only with the other
// declared names, so ballots, the lot and --withdraw need its exact spelling.
import unicode

pub fn is_refused(c: Char) -> Bool {
  c is '>' | '=' or (c.is_unsafe_to_print() and not is_direction_mark(c))
}

// Hebrew and Arabic names often have one. It acts as an invisible letter, and overrides nothing.
fn is_direction_mark(c: Char) -> Bool { c is '\u{200e}' | '\u{200f}' | '\u{61c}' }

// Names that look alike, apart from case, have the same key. An invisible name's is empty.
pub fn lookalike_key(name: Str) -> Text {
  visible = unicode.split_where(name, unicode.is_default_ignorable).join("")
  unicode.name_key(unicode.words(visible).join(" "))
}

// A name in a message may look just like another, so what's hidden in it is written as its code.
pub fn quoted(name: Str) -> Text {
  var shown = ""
  for c in name.chars {
    if is_hidden(c) { shown.add("<U+{Int(c).hex(4).upper_ascii()}>") } else { shown.push_char(c) }
  }

  "\"{shown}\""
}

// Control characters are left to the log, though some of them count as spaces.
fn is_hidden(c: Char) -> Bool {
  unicode.is_default_ignorable(c) or (c.is_space() and c != ' ' and unicode.category(c) != :control)
}

// `unicode.display_width` would give U+061C a column.
pub fn width_of(cell: Str) -> Int {
  if cell.is_ascii() { return cell.size }
  unicode.display_width(unicode.split_where(cell, is_direction_mark).join(""))
}
