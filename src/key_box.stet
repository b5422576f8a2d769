// A key box's code. It's private, and nothing here looks inside it: codes are only compared.
import unicode
import server/private_rows { Private }

pub type Code = Text
  where not unicode.trim(it).is_empty() and it.char_count() <= 20,
    "Enter a code of up to 20 characters."

pub data KeyBox { code: Private<Text>, saved_at: Moment }

// A box has no space bar and no small letters, so "c 12" and "C12" are the same code.
pub fn sealed(owner_id: Str, code: Code) -> Private<Text> {
  Private(owner_id, code.replace(" ", "").upper_ascii())
}
