// Players' browsers hold texts like these, so every later version of the page has to read them.
// Never change one.

// The page wrote these, each under the key that's its file's name, once each part had its own key.
// They're 250 notes over Am F/A C G7, with some jumps.
pub const in_parts = embed "kept_texts/in_parts/"
pub const in_parts_midi: [u8] = embed "kept_texts/in_parts.mid"
