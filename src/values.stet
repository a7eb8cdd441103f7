// The small values that the rest of the program is made of. Each is checked as it's read.
import json { Json }

// What a caller chooses to identify something by. It's used in paths, and has only one spelling.
pub type Code = Text
  where 1 <= it.size <= 64 and it.bytes.all(byte => byte is 'a'..='z' | '0'..='9' | '-' | '_'),
    "must be 1 to 64 lower-case letters, digits, hyphens or underscores"

pub type Name = Text
  where not it.is_blank() and it.char_count() <= 200, "must have 1 to 200 characters"

pub type FiscalYear = Int where 1900 <= it <= 9999

pub type Dollars = Decimal(2)

// Any one figure that a caller sends. The limit keeps the largest budget's total in range.
pub type Amount = Dollars where 0 <= it <= 100_000_000_000

pub type PositiveAmount = Dollars where 0 < it <= 100_000_000_000

// A running sum of amounts.
pub type Total = Dollars where it >= 0

pub type Description = Text
  where not it.is_blank() and it.char_count() <= 2_000, "must have 1 to 2,000 characters"

// Who did something, and when.
pub data Stamp is Json { by: Text, at: Moment }
