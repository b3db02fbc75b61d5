// Tidies a name or a title, so that what can't be seen in it makes no difference.
import unicode

// Drops the invisible characters, and leaves one space between the words.
pub fn text(typed: Str) -> Text {
  // This is only for speed. Most text is ASCII, which has nothing to drop, and so needn't be
  // searched and copied.
  if typed.is_ascii() { return single_spaced(typed) }
  single_spaced(unicode.split_where(typed, is_dropped).join(""))
}

fn single_spaced(typed: Str) -> Text { unicode.words(typed).join(" ") }

// Whether there's nothing to see of a character at the start or the end of a name.
pub fn is_unseen(c: Char) -> Bool { c.is_space() or is_dropped(c) }

// These come along with pasted text, as the marks around a right-to-left name on a sheet do.
// Joiners aren't among them, since they change how a word or an emoji looks.
fn is_dropped(c: Char) -> Bool {
  Int(c) is 0xad | 0x61c | 0x200b | 0x200e | 0x200f | 0x202a..=0x202e | 0x2060 | 0x2066..=0x2069
    | 0xfeff
}
