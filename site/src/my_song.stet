// The player's song, as they last used it in the field. It has a file to itself, so that a claim
// can say what may change it.
import ./songs { Song }

pub var last_used: Frozen<Song>? = none

pub fn set(take song: Frozen<Song>) { @last_used = song }
