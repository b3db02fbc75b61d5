// Decides which names are one team in the standings.
import unicode

// Two tidied names are one team exactly when they have the same key.
pub fn key(name: Str) -> Text { unicode.fold_simple(name) }
