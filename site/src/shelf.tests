import page { StorageArea }
import ./recording { Cue }
import ./session { Session }

// A browser's storage with so much room. A killed browser could be left with any of its `states`.
data Disk { room: Int, texts: Map<Text, Text> = Map(), states: List<Map<Text, Text>> = [] }

fn room_for(texts: Map<Text, Text>) -> Int { texts.map((key, text) => key.size + text.size).sum() }

Disk is Storage {
  fn get(edit self, _area: StorageArea, key: Str) -> Text? { @texts.get(key) }

  fn keys(edit self, _area: StorageArea) -> List<Text> { @texts.keys().sorted() }

  fn set(edit self, _area: StorageArea, key: Str, value: Str?) -> Bool {
    var after = copy @texts
    if value is some(text) { after[key] = text } else { _ = after.swap_remove(key) }
    if value is not none and room_for(after) > @room { return false }
    @texts = after
    @states.push(copy @texts)
    true
  }

  forward set_if_unchanged, get_file, set_file, files
}

data Line { session: Session = Session {}, earlier: Earlier = Earlier() }

// Each press comes after the same wait, which tells one tab's notes from another's.
fn Line.play(edit self, count: Int, wait_ms: Int) {
  for _ in 0..count {
    beat = @session.recorded.cues.size
    stroke = @session.progress.press(beat % 8)
    @session.recorded.add(beat * wait_ms, :press(:pointer(1), stroke, copy @session.progress))
    @earlier.add_part_if_due(@session)
  }
}

fn Line.put(self) -> Bool { put(@earlier, @earlier.encode_rest(@session)) }

fn cues_in(stored: Map<Text, Text>) -> List<Cue> {
  match contents_of(stored) {
    :nothing => []
    :unreadable => panic("the kept line can't be read")
    :line(opened) => opened.session.recorded.cues
  }
}

type Deed = play_one | play_many | start_over | open
type Deeds = List<(Bool, Deed)> where it.size <= 8

// A part takes about 9,000.
table Room | size: Int {
  tiny     | 50
  short    | 15_000
  tight    | 35_000
  ample    | 5_000_000
}

test "a browser that's killed at any write has one tab's whole line" (deeds: Deeds, room: Room) {
  set_time_limit(5m)
  with Storage = Disk { room: room.size } {
    var tabs = [Line {}, Line {}]
    for (is_first, deed) in deeds {
      edit line = tabs[if is_first { 0 } else { 1 }]
      match deed {
        :play_one => line.play(1, if is_first { 100 } else { 200 })
        :play_many => line.play(220, if is_first { 100 } else { 200 })
        :start_over => line = Line {}
        :open => if contents_of(all()) is :line(opened) {
          line = Line { session: opened.session, earlier: opened.earlier }
        }
      }

      (before, state_count) = (cues_in(Storage.texts), Storage.states.size)
      is_kept = line.put()
      expect cues_in(Storage.texts) == if is_kept { line.session.recorded.cues } else { before }
      for cues in Storage.states[state_count..].map(cues_in) {
        expect cues == before
          or cues == line.session.recorded.cues
          or (cues == [] and room != :ample)
      }

      if room == :ample { expect is_kept }
    }
  }
}

test "lines that were cleared give up their room, however many there are" {
  with Storage = Disk { room: 35_000 } {
    for wait_ms in 1..10 {
      var line = Line {}
      expect line.put()
      line.play(620, wait_ms)
      expect line.put() and cues_in(Storage.texts) == line.session.recorded.cues
    }
  }
}

test "another tab's line gives up its room, but only to one that will fit" {
  with Storage = Disk { room: 35_000 } {
    var first = Line {}, second = Line {}
    first.play(620, 100)
    second.play(420, 200)
    expect first.put() and second.put() and cues_in(Storage.texts) == second.session.recorded.cues
    first.play(400, 100)
    expect not first.put() and cues_in(Storage.texts) == second.session.recorded.cues
  }
}

test "a browser that refuses every write keeps the line that it had" {
  with Storage = Disk { room: 35_000 } {
    var line = Line {}
    line.play(420, 100)
    expect line.put()
    Storage.room = 0
    expect not Line {}.put() and cues_in(Storage.texts) == line.session.recorded.cues
  }
}
