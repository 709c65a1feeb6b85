// The kinds of input that several routes take.
import time
import unicode
import server/owned

pub type Name = Text where is_name(it), "must have 1 to 200 characters, and not be blank"

fn is_name(text: Str) -> Bool {
  text.char_count() <= 200 and not unicode.trim(text).is_empty()
}

pub type Notes = Text where it.char_count() <= 4000

pub type Day = time.Date where 1900 <= it.year <= 9999, "must be in the years 1900 to 9999"

pub const page_size = 200

// A list's `after` and `limit`, from the query string.
pub type Paging = owned.Wanted<page_size>
