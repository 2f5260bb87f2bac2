import random
import unicode

import ./samples { invisibles }

test "spaces, controls and invisible marks show nothing" {
  expect not is_visible("") and not is_visible(invisibles.join(""))
}

test "one letter, digit or sign is enough, in any script" {
  around = each(invisibles)
  expect is_visible(around + each("a", "é", "李", "ع", "7", "-") + around)
}

test "each word for nobody counts in any case, and with outer spaces" {
  word = each("-", "N/A", "NA", "no", "none", "nobody", "no one")
  space = each("", " ", "\t\n", "\u{A0}")
  expect means_nobody(space + each(word, word.lower_ascii(), word.upper_ascii()) + space)
}

test "only a whole entry means nobody" {
  expect not means_nobody(
    each("", " ", "Nona Park", "Mary-Jo", "Na Li", "no one but Jo", "--", "n")
  )
}

test "what can't be seen is ignored around a name, even outside its outer spaces" {
  unseen = each(invisibles)
  expect name_key("{unseen} Mr. Bell {unseen}") == "mr. bell"
  expect means_nobody("{unseen} N/A{unseen}")
}

test "inside a name, spaces count and other unseen characters don't" {
  unseen = each(invisibles)
  expect (name_key("Jo{unseen}Ann") != name_key("JoAnn")) == unseen.chars.all(c => c.is_space())
}

test "an unseen character doesn't part a letter from its accent, or stand for a space" {
  expect name_key("Ine\u{200B}\u{300}s") == name_key("Inès")
  expect means_nobody("no\u{200B} one") and not means_nobody("no\u{200B}one")
}

// Each row has the ways to write one letter.
const alphabet: List<List<Text>> = [
  ["i", "I", "ı", "İ", "i\u{307}", "I\u{307}", "ı\u{307}", "İ\u{307}"],
  ["í", "Í", "ı\u{301}", "İ\u{301}"],
  ["í\u{307}", "Í\u{307}"],
  ["î", "Î", "ı\u{302}", "İ\u{302}"],
  ["ï", "Ï"],
  ["ị", "Ị", "ı\u{323}", "İ\u{323}"],
  ["į", "Į", "İ\u{328}"],
  ["e", "E"],
  ["é", "É", "e\u{301}"],
  ["ė", "Ė"],
  ["s", "S"],
  ["ş", "Ş"],
  ["и", "И"],
  ["й", "Й"],
  ["α", "Α", "ά", "Ά", "ἆ", "ᾱ", "α\u{301}"],
  ["ι", "Ι", "ί", "ϊ", "Ϊ", "ΐ"],
  ["ρ", "Ρ", "ῥ", "Ῥ"],
  ["σ", "ς", "Σ"],
]

// Writes these letters of the alphabet, each in any of its ways.
fn typed(letters: [Int], edit rng: random.Rng) -> Text {
  letters.map(at => alphabet[at][rng.below(alphabet[at].size)]).join("")
}

test "two names are the same exactly when their letters are, however they're written" (seed: u64) {
  var rng = random.new(seed)
  letters = List.filled_by(1 + rng.below(6), _ => rng.below(alphabet.size))
  key = name_key(typed(letters, edit rng))
  changed_at = rng.below(letters.size)
  for letter in 0..alphabet.size {
    var others = copy letters
    others[changed_at] = letter
    expect (name_key(typed(others, edit rng)) == key) == (others == letters)
  }
}

test "every letter is the same in each of its cases, and however its accents are typed" {
  for code in 0..0x2_0000 {
    c = Char.of(u32(code)) else continue
    if not unicode.is_upper(c) and not unicode.is_lower(c) { continue }

    letter = "{c}"
    for other in [unicode.upper(letter), unicode.lower(letter), unicode.nfd(letter)] {
      expect name_key(other) == name_key(letter)
    }
  }
}

test "a mark makes no difference on a Greek letter, and counts on any other" {
  for code in 0..0x2_0000 {
    c = Char.of(u32(code)) else continue
    if not unicode.is_upper(c) and not unicode.is_lower(c) { continue }

    // U+0345 has a case, but it's a mark itself, so it needs a letter. The micro sign is a μ.
    letter = if c == '\u{345}' { "α{c}" } else { "{c}" }
    is_greek = (unicode.is_letter(c) and unicode.script(c) == :greek) or c is 'µ' | '\u{345}'
    for marks in ["\u{301}", "\u{308}\u{301}", "\u{313}\u{342}", "\u{323}", "\u{20DD}", "\u{903}"] {
      expect (name_key(letter + marks) == name_key(letter)) == is_greek
    }
  }
}

test "an iota that's written under a letter is the iota of its capitals" {
  expect name_key("Ἡρῴδης") == name_key(each("ΗΡΩΙΔΗΣ", "Ἡρώιδης"))
  expect name_key("Μαίρα") != name_key("Μάρα")
}
