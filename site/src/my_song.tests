// Plays over songs on the page itself.
import random
import test_tabs { BrowserTab, open_tab, wait }
import ./helpers { Listener, chord_strip, on_offer, play, saved_midi, use_chords }
import ./speaker { Speaker }

with test_tabs, Speaker = Listener {}

// What's heard from Show me, and then the file for a shape with some Spaces in it.
fn outcome_over(tab: BrowserTab) -> (List<(speaker.Hand, Text)>, List<u8>) {
  already = Speaker.heard.size
  tab.click("Show me")
  wait(20s)
  var whim = random.new(1)
  for _ in 0..60 {
    tab.press(if whim.chance(0.1) { "space" } else { "{whim.below(8) + 1}" })
  }

  (Speaker.heard[already..], saved_midi(tab))
}

test "Anthem's chords, once typed, play just as Anthem does" {
  set_time_limit(120s)
  tab = open_tab("/")
  use_chords(tab, "c - g | Am,\nF")
  expect outcome_over(tab) == outcome_over(open_tab("/", browser: "other"))
}

test "a line opens on the notes of any kind of chord, named to suit it" {
  set_time_limit(120s)
  tab = open_tab("/")
  for (typed, shown, offered) in [
    ("Bdim", "Bdim", "B3 D4 F4 B4"),
    ("Caug", "Caug", "C4 E4 G♯4 C5"),
    ("Dsus2", "Dsus2", "D4 E4 A4 D5"),
    ("Dsus4", "Dsus4", "D4 G4 A4 D5"),
    ("A7sus4", "A7sus4", "D4 E4 G4 A4"),
    ("Cadd9", "Cadd9", "C4 D4 E4 G4"),
    ("f#m7b5", "F♯m7♭5", "C4 E4 F♯4 A4"),
    ("bb6", "B♭6", "B♭3 D4 F4 G4"),
    ("Fm", "Fm", "C4 F4 A♭4 C5"),
  ] {
    use_chords(tab, typed)
    expect chord_strip(tab) == shown and on_offer(tab)[..4].join(" ") == offered
  }
}

test "from the piano's last key, a repeat stays put over dim, and a leap goes back five" {
  set_time_limit(120s)
  (way_there, chord, repeat_and_leap, expected) = each(
    ("7418563412345342312342345", "C#dim", "58", "C8 C8 G7"),
    ("12815816581436587654324354321324354", "Ddim", "41", "A0 A0 D1"),
  )
  tab = open_tab("/")
  use_chords(tab, "C")
  play(tab, way_there)
  use_chords(tab, chord)
  play(tab, repeat_and_leap)
  expect Speaker.played_by(:right).ends_with(expected)
}

test "away from the ends, the tune keeps to each chord and the song's key" {
  set_time_limit(120s)
  (song, allowed) = each(
    ("G B C Cm", "C D E F♯ G A B,B C D♯ F♯ G A,C D E F♯ G A B,C E♭ F♯ G A B"),
    ("Em7 G Dsus4 A7sus4 Cadd9", "C D E G A B,C D E G A B,C D E G A B,C D E G A B,C D E G A B"),
  )
  tab = open_tab("/")
  use_chords(tab, song)
  tab.click("I say so")
  for names in allowed.split(',') {
    for key in "4543212345676542".chars {
      for name in on_offer(tab) { expect names.split(' ').list().has(name[..name.size - 1]) }

      play(tab, "{key}")
    }

    tab.press("space")
  }
}

test "a slash moves the bass, and leaves the tune alone" {
  tab = open_tab("/")
  use_chords(tab, "C C/B")
  tab.click("I say so")
  tab.click("Block chords")
  play(tab, "12")
  tab.press("space")
  play(tab, "2")
  expect Speaker.played_by(:right) == "C4 D4 D4" and Speaker.held_by(:left) == "B2 C4 G3 E3"
  for key in "8141526373848".chars {
    play(tab, "{key}")
    expect Speaker.latest % 12 is 0 | 4 | 7
  }
}

test "a repeat stays put from C♯ to D♭, even on a note that's in neither" {
  tab = open_tab("/")
  use_chords(tab, "C# Db")
  play(tab, "12")
  tab.press("space")
  play(tab, "2")
  expect Speaker.played_by(:right) == "C♯4 D♯4 D♯4" and on_offer(tab)[0] == "D♭4"
}
