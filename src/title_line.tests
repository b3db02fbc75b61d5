test "a title is what follows the #, tidied" {
  expect parse(each("# Week 3", "#Week  3 ", " \u{200b}# Week 3")) == "Week 3"
  expect parse("#") == ""
}

test "a # after anything that can be seen doesn't make a title" {
  line = each("", "Rink #2*: 1", "*# 2")
  expect not is_title(line) and parse(line) is none
}
