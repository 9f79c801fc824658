// Keeps the line in the browser. It's only read back as the page opens, so no other tab can change
// this one. That's why it isn't in a `storage.slot`.
must not panic

import ./chain { latest_key }
import ./kept { Earlier }
import ./performance { Place }
import ./picker { Pick }
import ./recording { Wait }
import ./session { Session }
import ./shelf
import ./songs { Song }

// It lasts until a save succeeds.
pub type Trouble = refused | unreadable
pub var trouble: Trouble? = none

// This tab's line, and the latest part that it read or wrote. The browser may have another tab's by
// now.
pub var earlier = Earlier()
var latest_part: Text? = none

// What was last read or saved. Every press and choice changes `place`, `last` or `song`. The other
// two can change as a note ends, which the player may not have asked for.
data Mark { place: Place, last: Pick?, song: Frozen<Song>?, cue_count: Size, left_lifted_ms: Wait? }

var saved = mark_of(Session {})

fn mark_of(session: Session) -> Mark {
  Mark {
    place: session.progress.place(),
    last: session.progress.last,
    song: session.song,
    cue_count: session.recorded.cues.size,
    left_lifted_ms: session.recorded.left_lifted_ms(),
  }
}

pub fn open() -> Session? {
  claim Storage.set never called

  stored = shelf.all()
  @latest_part = stored.get(latest_key)
  match shelf.contents_of(stored) {
    :nothing => none
    :unreadable => {
      @trouble = :unreadable
      none
    }
    :line(opened) => {
      @earlier = opened.earlier
      @saved = mark_of(opened.session)
      opened.session
    }
  }
}

// It only knows a new line from the last by being given it while it's still empty.
pub fn save(session: Session) {
  mark = mark_of(session)
  if mark == @saved { return }
  is_players_change = (mark.place, mark.last, mark.song) != (@saved.place, @saved.last, @saved.song)
  @saved = mark
  own = if Storage.get(:local, latest_key) == @latest_part { @latest_part } else { none }
  if not is_players_change and own is none { return }
  @earlier.add_part_if_due(session)
  text = @earlier.encode_rest(session)

  // Looking for every part of a long line would slow each press.
  has_earlier = own is some(before) and @earlier.is_followed_by(before)
  is_kept = (has_earlier and Storage.set(:local, latest_key, text)) or shelf.put(@earlier, text)
  if is_kept { @latest_part = text }
  @trouble = if is_kept { none } else { :refused }
}

// Goes back to the parts of a line that was cleared, so that they needn't be written again.
pub fn go_back_to(take parts: Earlier) { @earlier = parts }
