import ./samples { invisibles }

test "spaces, controls and invisible marks show nothing" {
  expect not is_visible("") and not is_visible(invisibles.join(""))
}

test "one letter, digit or sign is enough, in any script" {
  around = each(invisibles)
  expect is_visible(around + each("a", "é", "李", "ع", "7", "-") + around)
}
