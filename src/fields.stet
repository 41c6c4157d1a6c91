// Inputs and replies that many routes share.
import json { Json }
import sql { Row }
import server/owned
import ./stock { Kit }

// Reads a list's `after` and `limit` from the query string.
pub type Paging = owned.Wanted<200>

pub data Added is Json, Row { id: Int }

// Far more than a van holds, and so small that no total can overflow.
pub const max_quantity = 1_000_000

pub type PartList = Kit
  where is_part_list(it), "must have at least one part, and at most 1,000,000 of each"

fn is_part_list(parts: Kit) -> Bool {
  not parts.is_empty() and parts.all((_, quantity) => quantity <= max_quantity)
}

pub type Name = Text where 1 <= it.char_count() <= 200

// Names a part or a symptom. It's safe to put in a path.
pub type Code = Text
  where is_code(it), "must be 1 to 64 letters, digits, dots, dashes or underscores"

fn is_code(text: Str) -> Bool {
  1 <= text.size <= 64
    and text != "."
    and text != ".."
    and text.bytes.all(byte => byte.is_letter() or byte.is_digit() or byte is '.' | '-' | '_')
}

expect ["W10-295.a_b", "7", "x".repeat(64)].all(text => is_code(text))
expect not ["", ".", "..", "a b", "a/b", "é", "x".repeat(65)].any(text => is_code(text))
