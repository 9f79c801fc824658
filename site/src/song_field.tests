import test_tabs { css, open_tab, role, wait }
import ./helpers {
  Listener, chord_strip, chosen_progression, current_chord, open_field, play, use_chords,
}
import ./speaker { Speaker }

with test_tabs, Speaker = Listener {}

fn field() -> Text { css("textarea") }

test "My song opens the field the first time, and chooses the song after that" {
  tab = open_tab("/")
  expect not tab.is_visible("Edit") and tab.count(field()) == 0
  tab.click("My song")
  expect tab.is_focused(field())
    and tab.value(field()) == ""
    and chosen_progression(tab) == "Anthem"
  expect tab.texts(css(".kinds")) == ["m, 7, maj7, m7, 6, add9, sus2, sus4, 7sus4, dim, aug, m7b5"]
  tab.type(field(), "c - g | Am,\nF")
  tab.click("Use these chords")
  expect tab.count(field()) == 0
    and chord_strip(tab) == "C G Am F"
    and chosen_progression(tab) == "My song"
  play(tab, "12345678")
  expect Speaker.played_by(:right) == "C4 D4 E4 G4 A4 C5 E5 G5"
  tab.click("Canon")
  tab.click("My song")
  expect tab.count(field()) == 0 and chord_strip(tab) == "C G Am F" and current_chord(tab) == "C"
  tab.click("Edit")
  expect tab.value(field()) == "c - g | Am,\nF"
}

test "text that's refused stays in the field, and changes nothing" {
  tab = open_tab("/")
  play(tab, "13")
  tab.click("My song")
  for (text, message) in [
    ("Asus4 D H7 Fx", "“H7” isn't a chord."),
    ("CM7", "“CM7” isn't a chord."),
    ("C9", "“C9” isn't a chord."),
    ("C/", "“C/” isn't a chord."),
    ("", "A song has 1 to 64 chords."),
    ("C ".repeat(65)[..], "A song has 1 to 64 chords, and this has 65."),
  ] {
    tab.type(field(), text)
    tab.click("Use these chords")
    expect tab.texts(role(:alert)) == [message] and tab.value(field()) == text
  }

  tab.press("escape")
  expect tab.count(field()) == 0
    and not tab.is_visible("Edit")
    and chosen_progression(tab) == "Anthem"
  expect current_chord(tab) == "C" and tab.count(css(".pips .used")) == 2
  play(tab, "3")
  expect Speaker.played_by(:right) == "C4 E4 E4"
}

test "Cancel and Escape throw away what was typed, and its message" {
  tab = open_tab("/")
  use_chords(tab, "G D")
  tab.press("space")
  use_chords(tab, "E H")
  tab.type(field(), "E A")
  if each(false, true) { tab.click("Cancel") } else { tab.press("escape") }
  expect chord_strip(tab) == "G D" and current_chord(tab) == "D"
  tab.click("Edit")
  expect tab.value(field()) == "G D" and tab.count(role(:alert)) == 0
}

test "no key plays or changes the chord while the field is open" {
  tab = open_tab("/")
  tab.click("My song")
  tab.click(field())
  play(tab, "asd7")
  tab.press("space")
  expect tab.value(field()) == "asd7 "
  tab.click(css(".kinds"))
  play(tab, "a1")
  tab.press("space")
  tab.press_in("Cancel", "a")
  expect Speaker.heard.is_empty() and current_chord(tab) == "C"
}

test "however the field closes, the keys and Space work at once" {
  set_time_limit(120s)
  tab = open_tab("/")
  way = each("click", "tap", "enter", "space", "escape")
  for button in ["Cancel", "Use these chords", "Cancel"] {
    tab.click("Anthem")
    tab.press_in(if tab.is_visible("Edit") { "Edit" } else { "My song" }, "enter")
    tab.type(field(), "C G")
    match way {
      "click" => tab.click(button)
      "tap" => tab.tap(button)
      else => tab.press_in(button, way)
    }

    tab.press("space")
    expect tab.count(field()) == 0 and current_chord(tab) == "G"
    heard = Speaker.heard.size
    play(tab, "a")
    expect Speaker.heard.size > heard
  }
}

test "opening the field lets go of a key, and stops a replay" {
  tab = open_tab("/")
  if each(false, true) { tab.key_down("a") } else { tab.click("Show me") }
  open_field(tab)
  wait(5s)
  expect Speaker.played_by(:right) == "C4" and Speaker.held_by(:right) == ""
}
