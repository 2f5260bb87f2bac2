// Tells a name from text that only looks empty, and from the words that people write for nobody.

import unicode

pub fn is_visible(text: Str) -> Bool { text.chars.any(c => can_be_seen(c)) }

// Pasted text can carry zero-width spaces and direction marks, which aren't spaces to `trim`.
fn can_be_seen(c: Char) -> Bool {
  not (c.is_space() or c.is_unsafe_to_print() or unicode.is_default_ignorable(c))
}

// Two names have the same key if they differ only in case, outer spaces and characters that can't
// be seen. Those go first, since one could shield an outer space or part a letter from its accent.
pub fn name_key(name: Str) -> Text {
  var kept = ""
  for c in name.chars {
    if c.is_space() or can_be_seen(c) { kept.push_char(c) }
  }

  unicode.name_key(kept)
}

const words_for_nobody: List<Text> = ["-", "n/a", "na", "no", "none", "nobody", "no one"]

// Only a whole entry counts, so "Nona Park" is a name.
pub fn means_nobody(entry: Str) -> Bool { words_for_nobody.has(name_key(entry)) }
