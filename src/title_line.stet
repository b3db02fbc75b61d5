// Reads a title's line, such as "# Club final". A line is a title if the first thing that can be
// seen on it is a #.
import unicode
import ./tidy

pub fn is_title(line: Str) -> Bool { after_hash(line) is not none }

// Returns the tidied title, or none if the line isn't one.
pub fn parse(line: Str) -> Text? { tidy.text(try after_hash(line)) }

// Nothing unseen can hide the #, or a sheet could show a name that begins with one, and so can't be
// typed back in.
fn after_hash(line: Str) -> Str? { unicode.trim_where(line, tidy.is_unseen).strip_prefix("#") }
