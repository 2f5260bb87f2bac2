// Tells a name from text that only looks empty, and from the words that people write for nobody.

import unicode

// Pasted text can carry zero-width spaces and direction marks, which aren't spaces to `trim`.
pub fn is_visible(text: Str) -> Bool {
  text.chars.any(c => {
    not (c.is_space() or c.is_unsafe_to_print() or unicode.is_default_ignorable(c))
  })
}

const words_for_nobody: List<Text> = ["-", "n/a", "na", "no", "none", "nobody", "no one"]

// Only a whole entry counts, so "Nona Park" is a name.
pub fn means_nobody(entry: Str) -> Bool { words_for_nobody.has(unicode.name_key(entry)) }
