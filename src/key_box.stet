// A key box's code. It's private, and nothing here looks inside it: codes are only compared.
import calls
import unicode
import server/private_rows { Private }
import server/store
import ./blanks { is_blank }

pub type Code = Text
  where not unicode.trim(it).is_empty() and it.char_count() <= 20,
    "Enter a code of up to 20 characters."

// Only this module can make one, so a code can't be saved as it was typed.
pub type PlainCode { pub readonly text: Text }

// Version 2 kept the characters that are drawn empty, such as a blank Braille cell, and this drops
// them. It also accepted an accent by itself, such as "´", and saved that as a space with the
// accent over it. `plain` would drop that space and put the accent on the character before, which
// would be another code. So it's only applied between the spaces.
pub PlainCode is store.Row {
  version = 3
  fn upgrade(take old: PlainCodeV2) -> PlainCode {
    PlainCode { text: old.text.split(' ').list().map(part => plain(part)).join(" ") }
  }
}

data PlainCodeV2 { text: Text }

// Version 1 was bare text, which could have any kind of space but the ordinary one.
pub PlainCodeV2 is store.Row {
  version = 2
  fn upgrade(take old: Text) -> PlainCodeV2 { PlainCodeV2 { text: plain(old) } }
}

pub data KeyBox { code: Private<PlainCode>, saved_at: Moment }

pub fn sealed(owner_id: Str, code: Code) -> Private<PlainCode> {
  text = plain(code)

  // Code's `where` doesn't test this, since the page would need 50 KB of Unicode's tables.
  if text.is_empty() {
    fail calls.invalid("Enter a code of up to 20 characters.", field: "code")
  }

  // Folding turns an accent by itself, such as "´", into a space with that accent over it.
  if visible(text) != text {
    fail calls.invalid("Use just the digits, letters and signs that are on the box.", field: "code")
  }

  Private(owner_id, PlainCode { text })
}

// A box has no space bar and no small letters, so "c 12" and "C12" are the same code. A phone or a
// paste may also bring other kinds of space, marks that can't be seen, or wide digits.
fn plain(typed: Str) -> Text { unicode.upper(unicode.nfkc(visible(typed))) }

fn visible(typed: Str) -> Text {
  claim utf8_chars(result) == utf8_chars(typed).filter(is_kept)

  var kept = ""
  for c in typed.chars {
    invariant utf8_chars(kept) + utf8_chars(_rest).filter(is_kept)
      == utf8_chars(typed).filter(is_kept)

    if is_visible(c) {
      proof utf8_push(kept, Int(c))
      kept.push_char(c)
    }
  }

  kept
}

fn is_visible(c: Char) -> Bool { unicode.is_printable(c) and not is_blank(c) }

spec fn is_kept(point: Int) -> Bool {
  0 <= point < 0x11_0000 and Char.of(u32(point)) is some(c) and is_visible(c)
}

// Otherwise a seen code could pass for a new one.
pub proof fn spaces_make_no_difference(
  owner_id: Str,
  spaced: Code,
  joined: Code,
  start: Str,
  space: Char,
  end: Str,
) {
  require space.is_space() and spaced == "{start}{space}{end}" and joined == "{start}{end}"

  claim if sealed(owner_id, spaced) returns one and sealed(owner_id, joined) returns other {
    one == other
  }

  utf8_push(start, Int(space))
  utf8_chars_join(start, end)
  utf8_chars_join("{start}{space}", end)
  prove not is_kept(Int(space))
  prove utf8_chars(spaced) == utf8_chars(start) + [Int(space)] + utf8_chars(end)
  prove utf8_chars(spaced).filter(is_kept) == utf8_chars(joined).filter(is_kept)
  utf8_back(visible(spaced), visible(joined))
}
