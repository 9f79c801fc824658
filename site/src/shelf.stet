// Puts a line's texts in the browser's storage.
//
// Chromium puts only about 3 KB a second on disk, and a large write holds up all that come after
// it. So a part is written once, and stays until its room is needed, since Undo or another tab may
// want it again. The latest part goes last, so a browser that's killed between any two writes has a
// whole line.
must not panic

import page { Storage }
import ./chain { Chain, Item, latest_key }
import ./kept { Earlier, Opened }
import ./one_text

pub fn all() -> Map<Text, Text> {
  var texts = Map<Text, Text>()
  for key in Storage.keys(:local) {
    if chain.is_key(key) and Storage.get(:local, key) is some(text) { texts[key] = text }
  }

  texts
}

pub type Contents = nothing | unreadable | line(Opened)

pub fn contents_of(stored: Map<Text, Text>) -> Contents {
  found = line_in(stored) else return :unreadable
  if found.is_empty() { return :nothing }
  :line(kept.read(found) else return :unreadable)
}

fn line_in(stored: Map<Text, Text>) -> Chain? {
  if stored.has(one_text.key) { one_text.find(stored) } else { chain.find(stored) }
}

// Makes this the line that's kept, and gives whether there was room. It tries three times, and each
// try takes more room from other lines than the one before.
pub fn put(earlier: Earlier, latest: Str) -> Bool {
  if write(earlier, latest) { return true }

  // Once this line has filled the storage, every press comes here, and mustn't read it all again.
  if not Storage.keys(:local).any(key => is_foreign(key, earlier)) { return false }
  if write_over_spare_parts(earlier, latest) { return true }
  write_over_kept_line(earlier, latest)
}

// The newest part goes first, since it's the likeliest to be refused.
fn write(earlier: Earlier, latest: Str) -> Bool {
  for item in reverse items_of(earlier) {
    if is_missing(item) and not Storage.set(:local, item.key, item.text) { return false }
  }

  Storage.set(:local, latest_key, latest)
}

// A part is spare if it's in neither this line nor the kept one.
fn write_over_spare_parts(earlier: Earlier, latest: Str) -> Bool {
  stored = all()
  in_kept_line = Set.of((line_in(stored)?.sources else []).map(item => item.key))
  spare = stored.keys().filter(key => is_foreign(key, earlier) and not in_kept_line.has(key))
  if spare.is_empty() { return false }
  for key in spare { _ = Storage.set(:local, key, none) }

  write(earlier, latest)
}

// The kept line is only given up if that makes room for the whole of this one.
fn write_over_kept_line(earlier: Earlier, latest: Str) -> Bool {
  line = line_in(all()) else return false
  freed = line.sources.filter(item => is_foreign(item.key, earlier))
  needed = items_of(earlier).filter(is_missing) + [Item { key: latest_key, text: latest }]
  if size_of(freed) < size_of(needed) { return false }

  // Once an empty line is kept in its place, its parts are spare.
  if not Storage.set(:local, latest_key, kept.empty_line()) { return false }
  write_over_spare_parts(earlier, latest)
}

fn items_of(earlier: Earlier) -> List<Item> { earlier.texts.map((key, text) => Item { key, text }) }

fn is_missing(item: Item) -> Bool { Storage.get(:local, item.key) != item.text }

// Whether the key is that of another line's part.
fn is_foreign(key: Str, earlier: Earlier) -> Bool {
  chain.is_key(key) and key != latest_key and not earlier.texts.has(key)
}

fn size_of(items: [Item]) -> i128 { items.sum(item => i128(item.key.size + item.text.size)) }
