// All that the player has played, chosen and typed. It's what the browser keeps between visits.
import ./performance { Performance }
import ./recording { Recording }
import ./songs { Song }

// `song` is the player's own, whichever progression is chosen.
pub data Session {
  progress: Performance = Performance(),
  recorded: Recording = Recording(),
  song: Frozen<Song>? = none,
}
