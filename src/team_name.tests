test "names that differ only in capitals have one key, in any alphabet" {
  (a, b) = each(
    ("MacDonald", "Macdonald"),
    ("MÜLLER", "Müller"),
    ("ОРЛОВ", "Орлов"),
    ("ΝΊΚΟΣ", "Νίκος"),
    ("WEIẞ", "Weiß"),
    ("ǄEKO", "ǅeko"),
    ("ᏣᎳᎩ", "ꮳꮃꭹ"),
    ("𐐔𐐇", "𐐼𐐯"),
  )
  expect key(a) == key(b)
}

test "names that differ in anything more have different keys" {
  (a, b) = each(
    ("Muller", "Müller"),
    ("Weiss", "Weiß"),
    ("WEISS", "Weiß"),
    ("ﬁfe", "fife"),
    ("é", "e\u{301}"),
    ("IŞIK", "Işık"),
    ("İpek", "ipek"),
    ("\u{ff21}", "A"),
    ("\u{410}", "A"),
    ("Mac Donald", "MacDonald"),
    ("\u{7}", "\u{1}"),
  )
  expect key(a) != key(b)
}
