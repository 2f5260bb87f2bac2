import ./samples { invisibles }

test "spaces, controls and invisible marks show nothing" {
  expect not is_visible("") and not is_visible(invisibles.join(""))
}

test "one letter, digit or sign is enough, in any script" {
  around = each(invisibles)
  expect is_visible(around + each("a", "é", "李", "ع", "7", "-") + around)
}

test "each word for nobody counts in any case, and with outer spaces" {
  word = each("-", "N/A", "NA", "no", "none", "nobody", "no one")
  space = each("", " ", "\t\n", "\u{A0}")
  expect means_nobody(space + each(word, word.lower_ascii(), word.upper_ascii()) + space)
}

test "only a whole entry means nobody" {
  expect not means_nobody(
    each("", " ", "Nona Park", "Mary-Jo", "Na Li", "no one but Jo", "--", "n")
  )
}
