// Tells text that a person can see from text that only looks empty.

import unicode

// Pasted text can carry zero-width spaces and direction marks, which aren't spaces to `trim`.
pub fn is_visible(text: Str) -> Bool {
  text.chars.any(c => {
    not (c.is_space() or c.is_unsafe_to_print() or unicode.is_default_ignorable(c))
  })
}
