// What the player can choose between presses. choices.stet draws the controls.
must not panic

import ./gestures { Jump }
import ./left_hand { Style }
import ./my_song
import ./performance { Pace }
import ./player
import ./progressions { Progression }
import ./replay
import ./songs { Song }

pub fn choose(progression: Progression) { player.make_choice(it => it.choose(progression)) }

// It fails, and changes nothing, unless the text is a song.
pub fn use_song(text: Str) { choose(:song(replace_song(text))) }

// This starts and stops no actions, so a claim can follow its calls.
fn replace_song(text: Str) -> Frozen<Song> {
  claim if fails { my_song.set never called }
  claim before my_song.set(song) { songs.read(text: text) returned song.value }

  song = Frozen.of(songs.read(text))
  my_song.set(song)
  song
}

pub fn set_pace(pace: Pace) { player.make_choice(it => it.set_pace(pace)) }

pub fn set_style(style: Style) {
  player.make_choice(it => it.set_style(style))
  player.lift_left_hand()
}

pub fn toggle_jump(jump: Jump) { player.make_choice(it => it.toggle_jump(jump)) }

// A replay shows the chords that it was played over, which may not be the player's any more.
pub fn skip_to(progression: Progression, position: Int) {
  require 0 <= position < progression.chords().size

  player.make_choice(it => it.choose(progression, position: position))
}

pub fn skip_to_next_chord() {
  if replay.progress is some(shown) { skip_to(shown.progression, shown.position) }
  player.make_choice(it => it.skip_to_next_chord())
}
