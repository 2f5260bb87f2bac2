// A limit that several lemmas name.

// The most items that a list can have when the code runs. A proof's lists have no limit, so a lemma
// that passes one to ordinary code has to say that it fits. It's Stet's limit, and not a trip's.
pub const max_list_size = 1 << 48
