// Keeps the line in the browser. It's only read back as the page opens, so no other tab can change
// this one. That's why it isn't in a `storage.slot`.
must not panic

import ./kept { Earlier, Opened }
import ./performance { Performance, Place }
import ./picker { Pick }
import ./recording { Recording, Wait }
import ./songs { Song }

const earlier_key = "eight-keys.earlier"
const latest_key = "eight-keys.latest"

// It lasts until a save succeeds.
pub type Trouble = refused | unreadable
pub var trouble: Trouble? = none

// The two texts of this tab's line. The browser may have another tab's by now.
var earlier = Earlier()
var latest: Text? = none

// What was last read or saved. Every press and choice changes `place`, `last` or `song`. The other
// two can change as a note ends, which the player may not have asked for.
data Mark { place: Place, last: Pick?, song: Frozen<Song>?, cue_count: Size, left_lifted_ms: Wait? }

var saved = mark_of(Performance(), Recording(), none)

fn mark_of(progress: Performance, recorded: Recording, song: Frozen<Song>?) -> Mark {
  Mark {
    place: progress.place(),
    last: progress.last,
    song,
    cue_count: recorded.cues.size,
    left_lifted_ms: recorded.left_lifted_ms(),
  }
}

pub fn open() -> Opened? {
  claim Storage.set never called

  earlier_text = Storage.get(:local, earlier_key)
  @latest = Storage.get(:local, latest_key)
  if earlier_text is none and @latest is none { return none }
  opened = kept.read(earlier_text else "", @latest) else {
    @trouble = :unreadable
    return none
  }

  @earlier = opened.earlier
  @saved = mark_of(opened.progress, opened.recorded, opened.song)
  opened
}

// It only knows a new line from the last by being given it while it's still empty.
pub fn save(progress: Performance, recorded: Recording, song: Frozen<Song>?) {
  mark = mark_of(progress, recorded, song)
  if mark == @saved { return }
  is_players_change = (mark.place, mark.last, mark.song) != (@saved.place, @saved.last, @saved.song)
  @saved = mark
  has_earlier = Storage.get(:local, earlier_key) is some(stored) and @earlier.is_same_as(stored)
  if not is_players_change and not (has_earlier and Storage.get(:local, latest_key) == @latest) {
    return
  }

  is_kept = if has_earlier and @earlier.is_close_behind(recorded) {
    set_latest(@earlier.latest(progress, recorded, song))
  } else {
    @earlier.catch_up(progress, recorded, song)
    Storage.set(:local, earlier_key, @earlier.text) and set_latest(none)
  }

  @trouble = if is_kept { none } else { :refused }
}

fn set_latest(take text: Text?) -> Bool {
  if not Storage.set(:local, latest_key, text) { return false }
  @latest = text
  true
}
