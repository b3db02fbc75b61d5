// Decides which names are one team in the standings, and how that team is spelled there.
import unicode

// Two tidied names are one team exactly when they have the same key.
pub fn key(name: Str) -> Text { unicode.fold_simple(name) }

// Chooses the spelling to show for each key. `typed` has a name once for each of its games.
pub fn usual_spellings(typed: [Str]) -> Map<Text, Text> {
  var counts = Map<Text, Int>(), chosen = Map<Text, Text>()
  for name in typed { counts.increment(name) }
  for name, _ in counts {
    edit best = chosen.get_or_insert(key(name), name)
    if preference(name, counts) < preference(best, counts) { best = name }
  }

  chosen
}

// The least is shown. The name itself settles a tie, so that the order of the games can't.
fn preference(name: Str, counts: Map<Text, Int>) -> (Int, Bool, Str) {
  (-counts[name], not has_capital(name), name)
}

// A title-case letter, such as ǅ, begins with a capital but isn't upper case.
fn has_capital(name: Str) -> Bool {
  name.chars.any(c => unicode.is_upper(c) or unicode.category(c) is :titlecase_letter)
}
