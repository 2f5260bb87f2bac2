// Tells a name from text that only looks empty, and from the words that people write for nobody.

import unicode

pub fn is_visible(text: Str) -> Bool { text.chars.any(c => can_be_seen(c)) }

// Pasted text can carry zero-width spaces and direction marks, which aren't spaces to `trim`.
fn can_be_seen(c: Char) -> Bool {
  // To Unicode these are symbols: the empty Braille cell, and what a pasted picture leaves.
  if c is '\u{2800}' | '\u{FFFC}' { return false }
  not (c.is_space() or c.is_unsafe_to_print() or unicode.is_default_ignorable(c))
}

// Two names have the same key if they differ only in case, outer spaces and characters that can't
// be seen. Those go first, since one could shield an outer space or part a letter from its accent.
pub fn name_key(name: Str) -> Text {
  var kept = ""
  for c in name.chars {
    if c.is_space() or can_be_seen(c) { kept.push_char(c) }
  }

  folded = unicode.name_key(kept)
  if folded.is_ascii() { folded } else { merge_letters(folded) }
}

// Unicode's case folding leaves some names apart from their own capitals. Turkish pairs i with İ
// and ı with I, so all four are one letter here, and Greek drops its marks in capitals. Folding has
// made İ an i with a dot above it, and an iota under a letter an ι of its own.
fn merge_letters(folded: Str) -> Text {
  var merged = "", is_on_i = false, is_on_greek = false
  for c in unicode.nfd(folded).chars {
    if (is_on_i and c == '\u{307}') or (is_on_greek and is_mark(c)) { continue }

    letter = if c == 'ı' { 'i' } else { c }
    merged.push_char(letter)
    is_on_i = letter == 'i' or (is_on_i and sorts_before_dot(c))
    is_on_greek = unicode.is_letter(c) and unicode.script(c) == :greek
  }

  merged
}

fn is_mark(c: Char) -> Bool {
  unicode.category(c) is :nonspacing_mark | :spacing_mark | :enclosing_mark
}

// NFD puts some marks, such as those below a letter, between it and its dot.
fn sorts_before_dot(c: Char) -> Bool { unicode.nfd("\u{307}{c}") == "{c}\u{307}" }

const words_for_nobody: List<Text> = ["-", "n/a", "na", "no", "none", "nobody", "no one"]

// Only a whole entry counts, so "Nona Park" is a name.
pub fn means_nobody(entry: Str) -> Bool { words_for_nobody.has(name_key(entry)) }
