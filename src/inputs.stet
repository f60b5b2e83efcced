// The types that several routes read from a request.
import server/owned

pub type Name = Text where 1 <= it.char_count() <= 100

// A list's `after` and `limit`, from the query string.
pub type Paging = owned.Wanted<100>

// A tracking number has only one spelling, so that none can be reused under another.
pub type Number = Text
  where 1 <= it.size <= 40 and it.bytes.all(byte => byte is 'A'..='Z' | '0'..='9'),
    "has to be 1 to 40 capital letters and digits"
