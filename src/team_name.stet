// Decides which names are one team in the standings, and how that team is spelled there.
import unicode

// Two tidied names are one team exactly when they have the same key.
// Accents are split off before folding, since a letter such as ǰ has no capital of one character.
// unicode.name_key won't do, because it takes Weiß for Weiss.
pub fn key(name: Str) -> Text {
  unicode.fold_simple(unicode.nfd(straighten_apostrophes(name)))
}

fn straighten_apostrophes(name: Str) -> Text {
  // This is only for speed. Most names are ASCII, which has no curly apostrophes, and each search
  // would make a copy.
  if name.is_ascii() { return name }
  name.replace("\u{2018}", "'").replace("\u{2019}", "'")
}

// Whether two names differ only in capitals, the kind of apostrophe and how accents are encoded.
pub spec fn is_respelling(a: Str, b: Str) -> Bool {
  unicode.equals_no_case(
    unicode.nfd(straighten_apostrophes(a)),
    unicode.nfd(straighten_apostrophes(b)),
  )
}

pub proof fn key_ignores_just_spelling(a: Str, b: Str) {
  claim (key(a) == key(b)) == is_respelling(a, b)
}

spec fn beats(a: Str, b: Str, typed: [Str]) -> Bool {
  if typed.count_of(a) != typed.count_of(b) { return typed.count_of(a) > typed.count_of(b) }
  if has_capital(a) != has_capital(b) { return has_capital(a) }
  a < b
}

// Whether a name was really typed for a team, and beats each of that team's other spellings.
pub spec fn is_usual(name: Str, team_key: Str, typed: [Str]) -> Bool {
  typed.has(name) and key(name) == team_key and every other in typed {
    if key(other) == team_key and other != name { beats(name, other, typed) }
  }
}

// Chooses the spelling to show for each key. `typed` has a name once for each of its games.
pub fn usual_spellings(typed: [Str]) -> Map<Text, Text> {
  claim every name in typed { result.has(key(name)) }
  claim every team_key, name in result { is_usual(name, team_key, typed) }

  counts = count_each(typed)
  var chosen = Map<Text, Text>()
  for name, _ in counts {
    invariant every team_key, best in chosen { counts.has(best) and key(best) == team_key }
    invariant every other, _ in counts {
      _rest.has(other)
        or (chosen.get(key(other)) is some(best) and (best == other or beats(best, other, typed)))
    }

    edit best = chosen.get_or_insert(key(name), name)
    if preference(name, counts) < preference(best, counts) { best = name }
  }

  chosen
}

fn count_each(typed: [Str]) -> Map<Text, Int> {
  claim every name in typed { result.has(name) }
  claim every name, count in result { typed.has(name) and count == typed.count_of(name) }

  var counts = Map<Text, Int>()
  for at, name in typed {
    invariant every other: Text { (counts.get(other) else 0) == typed[..at].count_of(other) }
    invariant every other: Text { counts.has(other) == typed[..at].has(other) }

    counts.increment(name)
  }

  counts
}

// The least is shown. The name itself settles a tie, so that the order of the games can't.
fn preference(name: Str, counts: Map<Text, Int>) -> (Int, Bool, Str) {
  proved require counts.get(name) is some(count) and count >= 0

  (-counts[name], not has_capital(name), name)
}

// A title-case letter, such as ǅ, begins with a capital but isn't upper case.
fn has_capital(name: Str) -> Bool {
  name.chars.any(c => unicode.is_upper(c) or unicode.category(c) is :titlecase_letter)
}

// A team's spelling doesn't depend on the order that the names were typed in.
pub proof fn order_is_ignored(a: [Str], b: [Str], team_key: Str, from_a: Str, from_b: Str) {
  require is_permutation(a, b), is_usual(from_a, team_key, a), is_usual(from_b, team_key, b)
  claim from_a == from_b
}
