# Reviews

## 2027-01-08, at 94ac99f

### What I tried

I played the built page in Chromium, with keys, a mouse and an emulated touch screen. No real phone was tried, and nobody listened to it.

- 3,000 random presses from A0 to C8, among jumps, random songs, choices, replays, Undo and reloads. Rules 1 to 3 held, each key played what it offered, all 254 jumps were an octave, and Save MIDI had the same notes.
- Songs with odd white space, C♭ and E♯, 65 chords, and 300,000 spaces. Two tabs. Storage that was full, forbidden or cut short. The focus after each dialog and button, and five sizes of screen.
- 30,000 notes over 64 chords, which Start over and Undo brought back whole. A tap took about 10 ms at 10,000 notes, and about 20 ms at 30,000. I didn't reach the 60,000 that README.md gives.

### Bugs, worst first

**1. A tap on a chord is ignored while another finger holds a key.**
- Input: on a touch screen, in a new browser, hold key 1. Tap Am with a second finger, let go of key 1, and tap key 5.
- Right answer: the chord becomes Am, and key 5 plays A4, as it does when the taps don't overlap. README.md says that a tap on a chord "changes it at any time", and on a phone there's no Space to use instead.
- What it did: the chord stayed on C with no sign of the tap, and key 5 played G4. That was so at 320×640, 390×800 and 800×390. Such a tap on Canon or Play it back is lost too, though Octave up takes it.

**2. A last note that was held at a reload comes back with no length.**
- Input: in a new browser, hold key 1 for three seconds, and reload while it's down. Then press Save MIDI, or Play it back.
- Right answer: C4 and its bass last two seconds. README.md says that "a note or bass that was still held ends halfway through the break", and that a break counts as four.
- What it did: the file starts and ends C4, C2 and C3 all at 0 ms, and the replay is over at once. They only get their two seconds once another key has been played.

### For the owner to decide

README.md gives the first four as deliberate. I saw each of them.

- **One key in an old tab erases a song and a line, with no warning or Undo.** Open two tabs. In one, type a song, play, and close it. Press X in the other. A new tab then has no notes and is back on Anthem. Should a choice that plays nothing replace them?
- **A lit jump can wait where the ticket doesn't say that it does.** Keys 1, 3, X, 2 end on D4 with the light still on. This is README.md's open question.
- **Coming back to a key within one chord may give another note.** Over C, keys 1, 2, 3, 4, 1 play C4 D4 E4 G4 E4. README.md takes SPEC.md's "repeating a key" to mean twice in a row.
- **A hyphen always parts chords.** `C- F- G7`, which is how many jazz charts write Cm Fm G7, is taken without a word as C F G7.
- **Enter on a colored key records a note of about 1 ms,** however long it's held, so the MIDI file of someone who plays that way has next to no tune.
