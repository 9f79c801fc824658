// Puts a line's texts in the browser's storage.
//
// Chromium puts only about 3 KB a second on disk, and a large write holds up all that come after
// it. So a part is written once, and stays until its room is needed, since Undo or another tab may
// want it again. The latest part goes last, so a browser that's killed between any two writes has a
// whole line.
must not panic

import page { Storage }
import ./kept { Earlier, latest_key }

pub fn all() -> Map<Text, Text> {
  var texts = Map<Text, Text>()
  for key in Storage.keys(:local) {
    if kept.is_key(key) and Storage.get(:local, key) is some(text) { texts[key] = text }
  }

  texts
}

// Makes this the line that's kept, and gives whether there was room.
pub fn put(earlier: Earlier, latest: Str) -> Bool {
  if write(earlier, latest) { return true }

  // Once this line has filled the storage, every press comes here, and mustn't read it all again.
  if not Storage.keys(:local).any(key => is_foreign(key, earlier)) { return false }
  if remove_spare_parts(earlier) and write(earlier, latest) { return true }
  give_up_kept_line(earlier, latest) and remove_spare_parts(earlier) and write(earlier, latest)
}

// The newest part goes first, since it's the likeliest to be refused.
fn write(earlier: Earlier, latest: Str) -> Bool {
  for (key, text) in reverse parts_of(earlier) {
    if is_missing(key, text) and not Storage.set(:local, key, text) { return false }
  }

  Storage.set(:local, latest_key, latest)
}

fn parts_of(earlier: Earlier) -> List<(Text, Text)> {
  earlier.texts.map((key, text) => (Text(key), Text(text)))
}

fn is_missing(key: Str, text: Str) -> Bool { Storage.get(:local, key) != text }

// Removes the parts that are in neither this line nor the kept one, and gives whether there were
// any.
fn remove_spare_parts(earlier: Earlier) -> Bool {
  stored = all()
  in_kept_line = Set.of((kept.line_in(stored) else []).map(part => part.0))
  spare = stored.keys().filter(key => is_foreign(key, earlier) and not in_kept_line.has(key))
  for key in spare { _ = Storage.set(:local, key, none) }

  not spare.is_empty()
}

// Puts an empty line in the kept one's place, but only if that makes room for the whole of this
// one.
fn give_up_kept_line(earlier: Earlier, latest: Str) -> Bool {
  line = kept.line_in(all()) else return false
  freed = size_of(line.filter(part => is_foreign(part.0, earlier)))
  needed =
    size_of(parts_of(earlier).filter(part => is_missing(part.0, part.1)) + [(latest_key, latest)])
  freed >= needed and Storage.set(:local, latest_key, kept.empty_line())
}

// Whether the key is that of another line's part.
fn is_foreign(key: Str, earlier: Earlier) -> Bool {
  kept.is_key(key) and key != latest_key and not earlier.texts.has(key)
}

fn size_of(parts: [(Text, Text)]) -> i128 { parts.sum(part => i128(part.0.size + part.1.size)) }
