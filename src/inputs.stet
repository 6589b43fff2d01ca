// What several routes read from their callers.
import server/owned

// What people call something.
pub type Name = Text where 1 <= it.char_count() <= 100

// Names a product, a family, a store, a region or a period, and can go in a path as it is.
pub type Code = Text where is_code(it), "must be 1 to 40 letters, digits, hyphens or underscores"

fn is_code(text: Str) -> Bool {
  1 <= text.size <= 40 and text.bytes.all(b => b.is_letter() or b.is_digit() or b is '-' | '_')
}

expect is_code("2027-W09") and is_code("cola_2l") and is_code("x".repeat(40))
expect not is_code(each("", "..", "a/b", "a b", "café", "x".repeat(41)))

// A list's `after` and `limit`, from the query string.
pub type Paging = owned.Wanted<200>
