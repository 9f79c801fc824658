// Each way to type a note, with how it's shown and its semitones above C.
fn every_note() -> List<(Text, Text, Int)> {
  var found = List<(Text, Text, Int)>()
  for (letter, white) in [("C", 0), ("D", 2), ("E", 4), ("F", 5), ("G", 7), ("A", 9), ("B", 11)] {
    for (typed, sign, shift) in [
      ("", "", 0), ("#", "♯", 1), ("♯", "♯", 1), ("b", "♭", 11), ("♭", "♭", 11),
    ] {
      found.push(("{letter}{typed}", "{letter}{sign}", (white + shift) % 12))
      found.push(("{letter.lower_ascii()}{typed}", "{letter}{sign}", (white + shift) % 12))
    }
  }

  found
}

const kinds: List<(Text, Quality)> = [
  ("", :major),
  ("m", :minor),
  ("7", :seventh),
  ("maj7", :major_seventh),
  ("m7", :minor_seventh),
  ("6", :sixth),
  ("add9", :added_ninth),
  ("sus2", :suspended_second),
  ("sus4", :suspended_fourth),
  ("7sus4", :suspended_seventh),
  ("dim", :diminished),
  ("aug", :augmented),
  ("m7b5", :half_diminished),
  ("m7♭5", :half_diminished),
]

// Every word that's a chord, with how it's shown, and its root, kind and slash.
fn every_chord() -> Map<Text, (Text, Int, Quality, Int?)> {
  var found = Map<Text, (Text, Int, Quality, Int?)>()
  basses = every_note()
  for (root, shown_root, pitch) in every_note() {
    for (kind, quality) in kinds {
      shown = shown_root + kind.replace("b", "♭")
      found[root + kind] = (shown, pitch, quality, none)
      for (bass, shown_bass, bass_pitch) in basses {
        found["{root}{kind}/{bass}"] = ("{shown}/{shown_bass}", pitch, quality, bass_pitch)
      }
    }
  }

  found
}

test "every way to type a chord is read as that chord, and shown with a capital, ♯ and ♭" {
  set_time_limit(120s)
  words = every_chord()
  expect words.size == 70 * 14 * 71
  for word, expected in words {
    symbol = read(word) else panic("{word} was refused")
    slash = symbol.slash.map(bass => Int(bass.pitch()))
    expect (symbol.text(), Int(symbol.root.pitch()), symbol.quality, slash) == expected
  }
}

test "nothing else that's made of up to four pieces is a chord" {
  set_time_limit(120s)
  words = every_chord()
  pieces = "|A|a|B|b|H|#|♯|♭|/|m|M|7|maj|Maj7|5|9|add|sus|4|dim|DIM|.".split('|').list()
  pairs = pieces.flat_map(first => pieces.map(second => "{first}{second}"))
  for start in pairs {
    for end in pairs {
      expect (read(start + end) is not none) == words.has(start + end)
    }
  }
}

expect ["C/E/G", "C/Em", "C/Ebb", "/E", "Cm7B5", "Ç"].all(word => read(word) is none)
