// The latest version of the player's song. It has a file to itself, so that a claim can say what
// may change it.
import ./songs { Song }

pub var latest: Frozen<Song>? = none

pub fn set(take song: Frozen<Song>) { @latest = song }
