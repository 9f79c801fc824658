// The page once kept all of a line's earlier parts in one text, with a newline after each. Nothing
// adds to such a text now, but players' browsers still hold them. New parts follow on from it, so
// that it needn't be written again.
must not panic

import ./chain { Chain, Item, no_stamp }

pub const key = "eight-keys.earlier"

// Does what `chain.find` does, in a storage that has such a text.
pub fn find(stored: Map<Text, Text>) -> Chain? {
  text = try stored.get(key)

  // Unlike a part, it ends with its own stamp.
  stamp = chain.stamp_in(text)
  var found = try chain.follow(stored, stop_at: stamp)

  // The player has started over since.
  if found.latest is not none and found.follows == no_stamp { return found }

  // If the latest part doesn't lead back to the text, the line is just what's in the text.
  if found.follows != stamp { found = Chain {} }
  Chain {
    earlier: text.lines().map(part => Text(part)) + found.earlier,
    latest: found.latest,
    sources: [Item { key, text }] + found.sources,
  }
}
