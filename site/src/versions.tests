// Opens the page on a line that each of its versions kept.
import codec
import test_tabs { css, open_tab, role, wait }
import ./helpers {
  Listener, all_stored, chosen_progression, lit_octave, play, saved_midi, saved_tune, song_text,
  use_chords, wait_and_reload,
}
import ./kept_texts
import ./speaker { Speaker }

with test_tabs, Speaker = Listener {}

test "a line that was kept before there were songs opens as it was, and goes on over one" {
  tab = open_tab("/")
  tab.store(:local, "eight-keys.earlier", kept_texts.before_songs_earlier)
  tab.store(:local, "eight-keys.latest", kept_texts.before_songs_latest)
  wait_and_reload(tab)
  expect saved_tune(tab) == "D4 F♯4 A4"
    and codec.hex(saved_midi(tab)) == kept_texts.before_songs_midi
  expect chosen_progression(tab) == "Canon"
    and tab.count(role(:alert)) == 0
    and song_text(tab) is none
  use_chords(tab, "F")
  play(tab, "6")
  wait_and_reload(tab)
  expect saved_tune(tab) == "D4 F♯4 A4 A4" and tab.texts(css(".roll text")) == ["F", "D"]
}

test "a line that was kept before there were jumps opens as it was, and goes on with one" {
  tab = open_tab("/")
  tab.store(:local, "eight-keys.earlier", kept_texts.before_jumps_earlier)
  tab.store(:local, "eight-keys.latest", kept_texts.before_jumps_latest)
  wait_and_reload(tab)
  expect codec.hex(saved_midi(tab)) == kept_texts.before_jumps_midi and lit_octave(tab) == ""
  expect tab.texts(css(".why dd"))[3] == "That points at D4, and the F chord pulls it to C4."
  play(tab, "x6")
  wait_and_reload(tab)
  expect saved_tune(tab) == "C4 E4 C4 F5" and song_text(tab) == "Am F"
}

test "a line that was kept in three parts opens as it was" {
  tab = open_tab("/")
  for (key, text) in kept_texts.in_parts() { tab.store(:local, key, text) }

  wait_and_reload(tab)
  expect saved_midi(tab) == kept_texts.in_parts_midi and song_text(tab) == "Am F/A C G7"
}

test "the same playing is still kept as the same three texts" {
  set_time_limit(5m)
  tab = open_tab("/")
  tab.set_frame_rate(1)
  use_chords(tab, "Am F/A C G7")
  for i in 0..250 {
    if i % 25 == 10 {
      play(tab, if i % 2 == 0 { "x" } else { "z" })
    }

    key = "{1 + (i * i + i / 8) % 8}"
    tab.key_down(key)
    wait(40ms * (1 + i % 3))
    tab.key_up(key)
    wait(30ms * (i % 5))
  }

  expect all_stored(tab).sorted() == kept_texts.in_parts().sorted()
}
