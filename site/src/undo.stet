// Start over, and the Undo that brings back what it cleared.
must not panic

import ./keeper
import ./performance { Performance }
import ./player
import ./recording { Recording }
import ./replay

data Cleared { progress: Performance, recorded: Recording }

var cleared: Cleared? = none
pub live is_possible = @cleared is not none

pub fn start_over() {
  player.fall_silent()
  @cleared = Cleared { progress: player.progress, recorded: player.recorded }
  var progress = copy player.progress
  progress.start_over()
  player.switch_to(progress, Recording())
  keeper.begin_new_line()
}

pub fn bring_back() {
  var before = @cleared.take() else return
  replay.stop()
  before.progress.take_choices_from(player.progress)
  player.switch_to(before.progress, before.recorded)
  keeper.return_to_cleared_line()
}

// A press begins the new line, which Undo mustn't erase.
pub fn forget() { @cleared = none }
