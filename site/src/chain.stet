// Where a line's parts are in the browser's storage. The latest part has a key of its own, and ends
// with the stamp of the part before it. That part is under its stamp, and ends with the next one
// back, and so on to the line's first part:
//
//     eight-keys.latest    {…,"stamp":52}
//     eight-keys.part.52   {…,"stamp":41}
//     eight-keys.part.41   {…,"stamp":0}
must not panic

const key_prefix = "eight-keys."
pub const latest_key = "eight-keys.latest"

// A line's first part ends with this.
pub const no_stamp: u32 = 0

pub fn key_of(stamp: u32) -> Text { "{key_prefix}part.{stamp}" }

pub fn is_key(key: Str) -> Bool { key.starts_with(key_prefix) }

// A part's text ends with its stamp, so this needn't decode it.
pub fn stamp_in(text: Str) -> u32? {
  digits = try text.trim().strip_suffix("}")?.cut_last(':').1
  u32.of(try digits.to_int())
}

pub data Item { key: Text, text: Text }

// The parts that were found. The earlier ones are in the order that they were played, and so are
// the `sources` that they came from. `follows` is the stamp that the first of them ends
// with, so the line is whole if that's `no_stamp`.
pub data Chain {
  earlier: List<Text> = [],
  latest: Text? = none,
  sources: List<Item> = [],
  follows: u32 = no_stamp,
}

pub fn Chain.is_empty(self) -> Bool { @sources.is_empty() and @latest is none }

// Follows the stamps back from the latest part, to the first, to a missing one, or to `stop_at`.
// It's none if a part has no stamp, or they go round in a ring.
pub fn follow(stored: Map<Text, Text>, stop_at: u32? = none) -> Chain? {
  latest = stored.get(latest_key) else return Chain {}
  var found = Chain { latest, follows: try stamp_in(latest) }, seen = Set<u32>()
  while found.follows != no_stamp and found.follows != stop_at {
    key = key_of(found.follows)
    part = stored.get(key) else break
    if not seen.add(found.follows) { return none }
    found.sources.push(Item { key, text: part })
    found.earlier.push(part)
    found.follows = try stamp_in(part)
  }

  found.earlier.reverse()
  found.sources.reverse()
  found
}

// The line that's kept, which is empty if there's none. It's none if the line is damaged.
pub fn find(stored: Map<Text, Text>) -> Chain? {
  found = try follow(stored)
  if found.follows == no_stamp { found } else { none }
}
