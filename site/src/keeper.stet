// Keeps the player's session in the browser. It's only read back as the page opens, so no other tab
// can change this one. That's why it isn't in a `storage.slot`.
must not panic

import ./chain { latest_key }
import ./kept { Earlier }
import ./my_song
import ./performance { Place }
import ./picker { Pick }
import ./player
import ./recording { Wait }
import ./session { Session }
import ./shelf
import ./songs { Song }

// It lasts until a save succeeds.
pub type Trouble = refused | unreadable
pub var trouble: Trouble? = none

// This tab's line, and the latest part that it read or wrote. The browser may have another tab's by
// now.
var earlier = Earlier()
var latest_part: Text? = none

// The parts of the line that was last cleared, so that Undo needn't write them again.
var set_aside = Earlier()

// Whatever switches the player to another line also tells the keeper.
tested claim @earlier.fits(players_session())

pub fn begin_new_line() { @set_aside = replace(edit @earlier, Earlier()) }

pub fn return_to_cleared_line() { @earlier = replace(edit @set_aside, Earlier()) }

// What was last read or saved. A press or a choice shows in `place`, `last` or `song`. The other
// two can change as a note ends, which the player may not have asked for.
data Mark { place: Place, last: Pick?, song: Frozen<Song>?, cue_count: Size, left_lifted_ms: Wait? }

var saved = mark_of(Session {})

fn mark_of(session: Session) -> Mark {
  Mark {
    place: session.progress.place(),
    last: session.progress.last,
    song: session.song,
    cue_count: session.recorded.cues.size,
    left_lifted_ms: session.recorded.left_lifted_ms(),
  }
}

task reopen {
  session = open() else return
  player.switch_to(session.progress, session.recorded)
  if session.song is some(song) { my_song.set(song) }
}

// This follows the vars, so no way of changing them is left out, and it runs after a note has
// sounded.
task keep {
  restart on mark_of(players_session())

  save(players_session())
}

fn players_session() -> Session {
  Session { progress: player.progress, recorded: player.recorded, song: my_song.last_used }
}

fn open() -> Session? {
  claim Storage.set never called

  stored = shelf.all()
  @latest_part = stored.get(latest_key)
  match shelf.contents_of(stored) {
    :nothing => none
    :unreadable => {
      @trouble = :unreadable
      none
    }
    :line(opened) => {
      @earlier = opened.earlier
      @saved = mark_of(opened.session)
      opened.session
    }
  }
}

fn save(session: Session) {
  mark = mark_of(session)
  if mark == @saved { return }
  is_players_change = (mark.place, mark.last, mark.song) != (@saved.place, @saved.last, @saved.song)
  @saved = mark
  own_part = if Storage.get(:local, latest_key) == @latest_part { @latest_part } else { none }

  // The end of a note doesn't replace another tab's line.
  if not is_players_change and own_part is none { return }
  @trouble = if write(session, own_part) { none } else { :refused }
}

// Gives whether the session was kept. `own_part` is the browser's latest part, if it's this tab's.
fn write(session: Session, own_part: Str?) -> Bool {
  // Only a switch of lines that the keeper wasn't told of could make this so.
  if not @earlier.fits(session) { return false }
  @earlier.add_part_if_due(session)
  text = @earlier.encode_rest(session)

  // Looking for every part of a long line would slow each press.
  has_earlier = own_part is some(before) and @earlier.is_followed_by(before)
  is_kept = (has_earlier and Storage.set(:local, latest_key, text)) or shelf.put(@earlier, text)
  if is_kept { @latest_part = text }
  is_kept
}
