// Players' browsers hold texts like these, so every later version of the page has to read them.
// Never change one. They go from the oldest version to today's, and each MIDI file is the one that
// its version saved.

// The page wrote these before it had songs, when the earlier parts were all in one text.
const before_songs_place =
  `{"progression":"canon","pace":"every_eight","style":"rolling","position":0,"count":`

pub const before_songs_earlier =
  `{"entries":[],"place":` + before_songs_place + `0},"stamp":971771027}` + "\n"

pub const before_songs_latest = [
  `{"entries":[{"p":[0,"Digit1",0,62,[],[38,50],` + before_songs_place + `1}]},{"l":[0,"Digit1"]},`,
  `{"p":[300,"Digit4",3,66,[69,74],[],null]},{"l":[0,"Digit4"]},`,
  `{"p":[300,"Digit6",5,69,[67,71],[45],null]},{"l":[0,"Digit6"]}],`,
  `"place":` + before_songs_place + `3},"stamp":971771027}`,
].join("")

pub const before_songs_midi = [
  "4d546864000000060000000101f44d54726b0000003600903e560091263a0091323a00803e00",
  "822c90426100804200822c90456000912d3a00804500008126000081320000812d0000ff2f00",
].join("")

// It wrote these once it had songs, and before it had jumps.
const before_jumps_place = `{"pace":"every_eight","style":"rolling","position":`

pub const before_jumps_earlier = `{"entries":[],"place":`
  + before_jumps_place
  + `0,"count":0},"song":"Am F","stamp":400705584}`
  + "\n"

pub const before_jumps_latest = [
  `{"entries":[{"p":[0,"Digit1",0,60,[],[45,57],` + before_jumps_place + `0,"count":1}]},`,
  `{"l":[0,"Digit1"]},{"p":[300,"Digit4",3,64,[69,72],[],null]},{"l":[0,"Digit4"]},`,
  `{"p":[300,"Digit3",2,60,[62,57],[41,53],`
    + before_jumps_place
    + `1,"count":1}]},{"l":[0,"Digit3"]}],`,
  `"place":` + before_jumps_place + `1,"count":1},"stamp":400705584}`,
].join("")

pub const before_jumps_midi = [
  "4d546864000000060000000101f44d54726b0000003e00903c5600912d3a0091393a00803c00822c9040610080",
  "4000822c812d000081390000903c580091293a0091353a00803c00008129000081350000ff2f00",
].join("")

// These were written by hand, as the last version that had one text would have written them.
pub const canon_place =
  `{"progression":"canon","pace":"every_four","style":"off","position":0,"count":1}`

pub const one_text_plain = `{"entries":[{"p":[0,"KeyA",0,62,[],[],`
  + canon_place
  + `]}],"place":`
  + canon_place
  + `,"stamp":41}`
  + "\n"

pub const latest_after_41 =
  `{"entries":[{"l":[90,"KeyA"]},{"b":5}],"place":` + canon_place + `,"stamp":41}`

const song_place = `{"pace":"by_hand","style":"off","position":1,"count":1}`

// Its note was played over the F of an earlier version of the song, and it was left on the last
// one's G.
pub const one_text_with_song = `{"entries":[{"v":"Am F"},{"p":[0,1,0,60,[],[],`
  + song_place
  + `]},{"v":"d, g"}],"place":`
  + song_place
  + `,"song":"d, g","stamp":41}`
  + "\n"

// Its first note jumped up from D4, and its second didn't. It was left with Octave down lit.
pub const one_text_with_jump = `{"entries":[{"i":62},{"p":[0,1,0,74,[],[],`
  + canon_place
  + `]},{"p":[0,1,0,74,[],[],null]}],"place":`
  + `{"progression":"canon","pace":"every_four","style":"off","position":0,"count":2,"jump":"down"}`
  + `,"stamp":41}`
  + "\n"

pub fn one_text_of_2000_notes() -> Text {
  first = `{"p":[0,"Digit1",0,62,[],[38,50],` + before_songs_place + `1}]},{"l":[0,"Digit1"]}`
  rest = `,{"p":[300,"Digit1",0,62,[],[],null]},{"l":[0,"Digit1"]}`.repeat(1999)
  `{"entries":[` + first + rest + `],"place":` + before_songs_place + `2000},"stamp":41}` + "\n"
}

// Today each earlier part is under its own key. This one was written by hand.
pub const keyed_first_part = one_text_plain.trim().replace(":41", ":0")

// The page wrote these for 250 notes over Am F/A C G7, with some jumps. A file's name is its key.
const part_files = embed "kept_texts/in_parts/"

pub fn in_parts() -> List<(Text, Text)> {
  part_files.map(((key, bytes)) => (Text(key), bytes.utf8_lossy()))
}

pub const in_parts_midi: [u8] = embed "kept_texts/in_parts.mid"
