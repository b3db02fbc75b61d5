test "names that differ only in capitals have one key, in any alphabet" {
  (a, b) = each(
    ("MacDonald", "Macdonald"),
    ("MÜLLER", "Müller"),
    ("ОРЛОВ", "Орлов"),
    ("ΝΊΚΟΣ", "Νίκος"),
    ("WEIẞ", "Weiß"),
    ("ǄEKO", "ǅeko"),
    ("ᏣᎳᎩ", "ꮳꮃꭹ"),
    ("𐐔𐐇", "𐐼𐐯"),
  )
  expect key(a) == key(b)
}

test "names that differ in more than their spelling have different keys" {
  (a, b) = each(
    ("Muller", "Müller"),
    ("Weiss", "Weiß"),
    ("WEISS", "Weiß"),
    ("ﬁfe", "fife"),
    ("e", "e\u{301}"),
    ("ONeil", "O'Neil"),
    ("IŞIK", "Işık"),
    ("İpek", "ipek"),
    ("\u{ff21}", "A"),
    ("\u{410}", "A"),
    ("Mac Donald", "MacDonald"),
    ("\u{7}", "\u{1}"),
  )
  expect key(a) != key(b)
}

// Also checks that the names give the same answer in reverse.
fn shown(typed: [Str]) -> List<Text> {
  expect usual_spellings(typed) == usual_spellings(typed.reversed())
  usual_spellings(typed).values()
}

test "each team gets the spelling that was typed most, even one with no capital" {
  expect shown(["ANN", "bo", "Ann", "Bo", "bo", "Ann", "Cy"]) == ["Ann", "bo", "Cy"]
  expect shown([]).is_empty()
}

test "of equally common spellings, one with a capital beats one with none" {
  // The last four capitals come after their small letters in code point order.
  (small, capital) =
    each(("zed", "Zed"), ("de vries", "de Vries"), ("ÿ", "Ÿ"), ("ß", "ẞ"), ("ა", "Ა"), ("ᾀ", "ᾈ"))
  expect shown([small, capital]) == [capital]
}

test "a small letter isn't a capital just because folding changes it" {
  expect shown(["ςÿ", "σŸ"]) == ["σŸ"]
}

test "beyond that, the spelling that's first in code point order is shown" {
  expect shown(["Macdonald", "MacDonald"]) == ["MacDonald"]
  expect shown(["Ann", "aNN", "ANN", "aNN", "Ann"]) == ["Ann"]
  expect shown(["οσ", "ος"]) == ["ος"]
}

test "each apostrophe and each encoding counts as its own spelling" {
  expect shown(["O'Neil", "O’Neil", "O‘Neil", "O’Neil"]) == ["O’Neil"]
  expect shown(["É", "É", "é", "e\u{301}", "é", "e\u{301}"]) == ["É"]
  expect shown(["é", "e\u{301}"]) == ["e\u{301}"]
}
