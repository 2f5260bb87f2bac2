import ./samples { invisibles }

test "spaces, controls and invisible marks show nothing" {
  expect not is_visible("") and not is_visible(invisibles.join(""))
}

test "one letter, digit or sign is enough, in any script" {
  around = each(invisibles)
  expect is_visible(around + each("a", "é", "李", "ع", "7", "-") + around)
}

test "each word for nobody counts in any case, and with outer spaces" {
  word = each("-", "N/A", "NA", "no", "none", "nobody", "no one")
  space = each("", " ", "\t\n", "\u{A0}")
  expect means_nobody(space + each(word, word.lower_ascii(), word.upper_ascii()) + space)
}

test "only a whole entry means nobody" {
  expect not means_nobody(
    each("", " ", "Nona Park", "Mary-Jo", "Na Li", "no one but Jo", "--", "n")
  )
}

test "what can't be seen is ignored around a name, even outside its outer spaces" {
  unseen = each(invisibles)
  expect name_key("{unseen} Mr. Bell {unseen}") == "mr. bell"
  expect means_nobody("{unseen} N/A{unseen}")
}

test "inside a name, spaces count and other unseen characters don't" {
  unseen = each(invisibles)
  expect (name_key("Jo{unseen}Ann") != name_key("JoAnn")) == unseen.chars.all(c => c.is_space())
}

test "an unseen character doesn't part a letter from its accent, or stand for a space" {
  expect name_key("Ine\u{200B}\u{300}s") == name_key("Inès")
  expect means_nobody("no\u{200B} one") and not means_nobody("no\u{200B}one")
}
