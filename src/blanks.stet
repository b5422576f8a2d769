// The characters that make no difference to a code or a name, since nobody can see them.
import unicode

// Unicode counts these as letters, marks or symbols: an empty Braille cell, two Egyptian blanks, a
// Khitan filler and a musical note with no head.
const drawn_empty = ['\u{2800}', '\u{13441}', '\u{13442}', '\u{16fe4}', '\u{1d159}']

pub fn is_blank(c: Char) -> Bool {
  c.is_space() or unicode.is_default_ignorable(c) or drawn_empty.has(c)
}
