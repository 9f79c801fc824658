# Eight Keys, Whole Piano

This is a web page for someone who can't play the piano. You pick some chords, and mash eight keys in any rising or falling shape. The page turns each press into a piano note that suits the chord, and shows why it picked that one. The rhythm is all yours, and the page synthesizes its own sound.

## Start it, and play

The page is written in Stet, so you need `stet`, and Node 22.15 or later. Run this command here, and open the address that it prints:

    stet run --watch

1. Press the keys **1** to **8** in turn. You'll hear C4 D4 E4 G4 A4 C5 E5 G5, over a bass.
2. Press **Save MIDI**. The browser saves those notes and their bass as eight-keys.mid.

**A S D F J K L ;** are the same eight keys, and you can also tap the colored keys or slide along them. All that you've played is called your *line*, and the browser keeps it for your next visit.

- **Show me** plays a few bars before you begin, and **Play it back** plays your line. Each is called a *replay*.
- The chord changes after 4, 8 or 16 notes, after a pause, or when you say so. **Space**, or a tap on a chord, changes it at any time.
- **My song** lets you type your own chords, such as `G D/F# Em7 Cadd9`.
- **Octave down** and **Octave up**, or **Z** and **X**, make the tune jump.
- **Start over** clears your line, and **Undo** brings it back.

The bright thread leads to the last note, and carries the four things that were weighed: direction, leap, room and chord. Dotted threads lead to its runners-up, and faint ones to what each key would play next. Your latest notes rise above the piano as beads, which are solid for notes of the chord and hollow for the others.

## The rules

1. **A higher key gives a higher note, and a lower key a lower one,** unless the piano has run out.
2. **Repeating a key within one chord repeats its note exactly.**
3. **A large leap, of three keys or more, always lands on a note of the chord.**
4. **Timing stays entirely in your hands.** Every note, even the bass's, starts on your press without waiting for a beat, unless you ask for a replay.
5. **No key goes dead** because the page's code has panicked, which means stopped on an error of its own.
6. **An octave button makes one jump at most,** and never changes a note that you've played. If you press neither, no note jumps.
7. **One tap does one thing, once,** whatever your other fingers are doing.
8. **A replay never hurries to catch up,** and a page that you've left comes back silent.
9. **A page that opens gets one tab's line, with no gap in it,** even after the browser was killed.

Rules 1 to 3 are proved for any keys and chords, though across a reload, a replay or Undo they're only tested. Rule 5 is proved for the page's own code, and so are parts of rules 4 and 6. Rules 7 to 9 are only tested, and so are the controls, the screen and the sound. [What's proved](#whats-proved) has the details. Stet's pages are experimental, and this one has only been tried in Chromium.

## The fine points

### Notes and chords

- Rules 1 to 3 are about any two of your presses in a row, whatever comes between them, even a reload or an octave button. Only Start over begins a new line, whose first press follows nothing.
- A step only runs out of piano at the very last key. A large leap runs out when no note of the chord is left that way. It then plays the outermost one, even if that's up to four semitones back, or five over dim, so a leap down from A0 over C plays C1. Either way, the note is on one of the five keys at that end, or six over dim.
- To repeat a key is to press it twice in a row, so keys 1, 2, 3, 1 may end on a new note. If the chord has changed, a repeated note moves by four semitones at most. So on the piano's very last key it stays put, if a dim chord has no note that near.
- A chord goes by its root and kind. So a repeated note stays put from C to C/E, from C♯ to D♭, and from Anthem's G to Canon's G, even if it's outside the new scale.
- A pause is half a second with no key down.

### Space and taps

- Space presses a control that you've tabbed to, until a mouse or a finger is put down on it. On a colored key, use Enter.
- During a replay, Space and a tap go by the chords on show, and bring their progression with them.
- A button takes a tap as the finger lifts. A finger that slides off it, or scrolls, presses nothing.

### Replays and Save MIDI

- Play it back and Save MIDI keep every wait of up to 30 seconds, from one press or release to the next. A longer wait is a *break*, which counts as four seconds. So is one across a reload or a visit to another address.
- Save MIDI ends whatever is held as if you'd let go at the click, though the note plays on and the line doesn't change.
- Leaving the page stops a replay, but in a hidden tab it plays on. If it's held up, as in a frozen tab, it goes on from where it was. So that it doesn't drift, it does make up for a timer that's up to 30 ms late.
- The eight keys stay put when a replay starts or stops.

### Undo, reloads and tabs

- Undo is on offer for ten seconds, or until a press or a reload. It keeps the chords, pace and bass that you've chosen since Start over, with one exception under [Limits](#limits).
- The page comes back as you left it when it's reloaded, opened again or reached by Back. It has the line, the progression, the place in it, the count of notes in that chord, the pace, the bass, a lit octave button and your song. Show me is never kept.
- Time away counts as a pause. A note or bass that was still held ends halfway through the break, and Save MIDI and Play it back give a held note and its bass that half straight away.
- A browser keeps one line, and an open tab never changes because of another. A page that opens gets all that was left by the tab where you last changed something, with one exception under Limits. So a change in one tab replaces what another had kept. That includes its song, even if this tab has an older one or none. Opening or closing a tab, a replay, or the end of a note replaces nothing.
- If what was kept can't be read, the page opens empty and says so. Your next change replaces it.

### Jumping an octave

- An octave button lights, and the tune jumps that way as soon as it can. The note that jumps is exactly twelve semitones from the one that its key would have played. The light then goes out, and the line carries on from there. The bass and the chords aren't affected.
- A jump waits if it would leave the piano or break a rule. The key then plays as usual, and the light stays on. So a jump comes on a line's first note, or on a key that goes its way. A repeated key never jumps, and a key that goes the other way only does if its move is wider than an octave. The keys and the faint threads show what each would really play.
- Pressing a lit button puts it out, and pressing the other moves the light. Holding one counts once. They make no sound, and they stop a replay.
- The light lasts through a pause and another choice. Start over puts it out, and Undo leaves it as it is. A replay neither makes the jump nor uses it up.
- A note's reasons say that it jumped, under Chord, and do so in a replay and after a reload too. Its runners-up jump with it, and any that couldn't are left out.

### My song

- The first time, My song opens a field. **Use these chords** starts at the first of them, and your line goes on. **Cancel** or Escape throws away what you've typed. From then on, My song chooses them like any progression, and **Edit** reopens the text that you last used.
- Opening the field lets go of any key and stops a replay. No key plays or changes the chord until it closes.
- A song has 1 to 64 chords, parted by white space, commas, hyphens or `|`. A chord is a letter from A to G in either case, an optional #, ♯, b or ♭, and a kind, whose case matters: none, m, 7, maj7, m7, 6, add9, sus2, sus4, 7sus4, dim, aug, or m7b5 (or m7♭5). The page takes all of your chords or none. It quotes the first word that isn't a chord, or else gives the limit.
- A slash and a note, as in D/F#, start the bass on that note. It plays nothing lower, and otherwise keeps to the chord. The tune ignores the slash, and so does the song's key.
- A song has one key, which is the major scale that has the most of its chords' notes, counting each chord as often as it's typed. If scales tie, the key has only the notes that they share.
- Away from the piano's ends, a step lands in the chord or the key. Where a chord has a note outside the key, steps avoid that note's two neighbors, unless they're in the chord. So `G B C Cm` is in G major, and over its B the tune has D♯, but no D or E.
- Chords show as typed, with a capital, ♯ and ♭. A chord's black notes are named from its root, so B♭aug has B♭ and F♯. Other black notes are flats if the chords write more of the key's notes as flats than as sharps. A white note always has its plain name.
- A long song scrolls sideways, and the current chord and the next stay in view.
- Your song outlasts Start over and Undo, and is kept whichever progression is chosen. A note keeps the chord that it was played over. While a replay shows an earlier version of the song, Space or a tap plays on over that version, and My song goes back to the latest.

## Limits

- The browser decides how much it keeps, which in Chromium is about 60,000 notes. If it won't keep the line, the page says so, and playing and Save MIDI still work. A reload then brings back the last that it did keep. But with storage full, Start over and Undo lose what was kept.
- A browser that crashes or is killed loses two minutes at most, however long the line is, while it has room. That goes for a line that an earlier version of the page kept too, from the first visit on. But if that version has just been saving a long line, Chromium may be behind until it's restarted, by about twelve minutes for each time that it wrote 30,000 notes. The twelve minutes were worked out, and not measured.
- A line that's been cleared or replaced stays in the browser's storage until its room is needed, though no page opens it. That lets Undo or another tab go back to it without writing it all again. If its room has been taken, it is written again, and Chromium falls behind in the same way.
- Over a one-chord song with A pause, repeated notes aren't kept once another tab has changed something.
- Undo drops a choice of the progression's first chord.
- On a phone of 375×553, the keys start at the screen's bottom edge, so you have to scroll to them.
- Enter on a colored key records a note of about 1 ms, however long it's held.
- `C- F- G7` is read as C F G7, though some charts mean minor chords by it.
- A touch screen allows no sound until the first finger lifts, and the page doesn't ask for a tap first. So a visit's first tap sounds late, and a first slide is silent but for its last note.
- The keys' letters are always QWERTY's, and keys go by their places. On a French keyboard, the one that's shown as A is marked Q.

## What's proved

`stet prove` proves the claims in the code. All of the proofs share three gaps.

- It's only tested that each key, finger and button asks for the right thing, once, and that the page draws the answer. The page clicks a button itself for a tap, and it's only tested that it does so at no other time.
- The proofs follow one line as it's played. They wouldn't notice if the page swapped that line for another, as Undo and a reload do on purpose. That it keeps the right last note, light and place through those, and through a replay, is only tested.
- The proofs end where a note is sent to the speaker. That you hear that note, and no other, is only tested.

| Proved | Where the proof stops |
|-|-|
| **Rules 1 to 3 hold** over any chords, with or without a jump. Each kind of chord has the right notes above its root ([rules.stet](site/src/rules.stet)). | How far a note moves is only tested, so the proof would let a small step cross the piano. Each progression's chords, and their names, are only tested too. |
| **A jump is exactly twelve semitones, and is made once,** by the first press that can take it. Any other press plays its usual note. Only the two buttons and the keyboard can ask for one ([performance.stet](site/src/performance.stet), [app.stet](site/src/app.stet)). | It's only tested that a button changes no note that you've played and makes no sound, that a jump leaves the bass alone, and that a replay doesn't use it up. |
| **The last note and a waiting jump are remembered** through a pause, and any change of chord, progression, pace or bass. An octave button keeps the last note too. Only the toolbar can start over (performance.stet, app.stet). | It stops at the second gap above. |
| **A press moves to the next chord just when that's due,** and plays the note that was worked out for its key beforehand (performance.stet). | What counts as a pause is only tested. So is changing the chord by Space or a tap. |
| **A song has exactly the chords that were typed,** in order, each with its word's root, kind and bass. It's refused just when a word isn't a chord, or there aren't 1 to 64 ([songs.stet](site/src/songs.stet)). | Splitting the text into words, and telling which chord a word means, are only tested, though on every way to type a chord. So are the message, the names and the key. |
| **Only the field changes your song,** once the page has opened, and only to one that it has read whole (app.stet, [chooser.stet](site/src/chooser.stet)). | It's only tested that Cancel and Escape use nothing, that no key plays while you type, and that an edit leaves what you've played alone. |
| **A press sends its note at once.** Only the keyboard, the colored keys and a replay can send a note to the speaker. Only the toolbar and the panel with Show me can start a replay (app.stet, [keyboard.stet](site/src/keyboard.stet), [pads.stet](site/src/pads.stet)). | It's only tested that a press plays just one note of the tune and leaves nothing to sound later, that nothing but a press plays one, that a slide plays, and that letting go ends a note. |
| **The speaker is sent the notes that were picked.** Unless the bass is off, a chord's first press starts it on the root or slash note, and its other notes are higher ones of the chord ([player.stet](site/src/player.stet), [stage.stet](site/src/stage.stet), [left_hand.stet](site/src/left_hand.stet)). | Which of those the bass plays, and when, is only tested. |
| **A wait is recorded whole,** unless it's a break, which is recorded as four seconds ([recording.stet](site/src/recording.stet)). | It's only tested that each press and release is recorded at the right time, that a replay and the MIDI file follow the recording, and where they end a note that's still held. |
| **A kept line is only loaded as the page opens** (app.stet). | It's only tested that the line comes back as it was, that the right tab's is kept, and that opening a tab replaces nothing. |
| **The page's code can't panic** in handling a press, or in picking, sounding, recording or drawing its note. Nor can it in a tap, a choice, reading a song, a replay, writing the MIDI file, saving the line, or reading whatever was kept. Picking a note always ends. | The browser and Stet's runtime aren't covered, so Web Audio could still throw an error, or memory could run out. Nor are the libraries that app.stet, toolbar.stet and song_field.stet call, such as Undo's toast and the field's dialog. |

The proofs about the controls take it that Stet's pages behave as its guide says. One thing is checked at run time, on every save: that the line is no shorter than the parts already made of it. It's only tested that this always holds. If it didn't, the page would say that the line isn't being kept.

## What's only tested

`stet test --scripts` runs the tests, some of which need Chromium and Python 3. The scripts in slow/ are run by hand.

- All 88 notes are tuned to equal temperament. [test/sound.py](test/sound.py) measures at least fifty as Web Audio renders them, though not the bass or the outermost ones. Each is within a tenth of a semitone, and starts within 10 ms of its press, not counting the device's own delay.
- Rules 1 to 4 are tried on the page itself, with every control used between presses ([player.tests](site/src/player.tests)).
- Rule 7 is tried on every button, on an emulated touch screen ([taps.tests](site/src/taps.tests)).
- Rule 8 is tried by leaving, freezing, stalling and hiding the page ([test/leaving.py](test/leaving.py)).
- Rule 9 is tried after every write to a fake storage, with and without room ([shelf.tests](site/src/shelf.tests)). [slow/killed.py](slow/killed.py) kills Chromium on a line of over 30,000 notes. The two minutes rest on Chromium's writing to its disk about once a minute.
- Random lines, and those of earlier versions, come back as they were. So do 10,000 notes, where a press writes as little as on a short line ([test/long_line.py](test/long_line.py), [slow/long_song.py](slow/long_song.py)).
- A song's key is compared with a slow model ([songs.tests](site/src/songs.tests)), and Anthem's chords, once typed, play just as Anthem does.
- At 320×640, 390×800, 800×390 and 1366×768, the eight keys stay put, and are in view with both octave buttons, the current chord and the next ([screens.tests](site/src/screens.tests)).
- Other tests check that a move keeps to the scale away from the ends, and that all 88 notes can be reached. They also read the explanations, the drawings and the MIDI file.

## The code

The page is all in site/src, where the eight small keys are called pads.

| Job | Files |
|-|-|
| Picking a note | notes, chords, progressions, gestures, **picker**, **rules**, reasons |
| My song | symbols, songs, my_song, and the view song_field |
| A performance | performance, left_hand, dynamics, recording, demo, midi |
| What the player does | keyboard, taps, **player** (presses), chooser, undo, leaving, replay |
| Keeping the line | session (what's kept), keeper (when), kept (a part's text), chain (the parts' keys), shelf (the storage and its room), one_text (the old format) |
| Sound | stage, tone, speaker |
| Drawing | layout and trail, and the views app, piano, pads, threads, roll, why, choices, toolbar, notice |

A file's tests are beside it. The tests of jumps, screens, two_tabs and versions cut across the files. The page tests share helpers.tests, and kept_texts.tests has the texts that players' browsers hold. Every script runs the browser through [test/chromium.py](test/chromium.py). Keep rules.stet, the spec functions, and the tests' slow models and songbooks apart from the code that they check, so that one slip can't change both.

The page uses Stet's look, icons, toasts and dialog. It leaves out these parts:

- widgets/shortcuts goes by the character that's typed, and an instrument needs each key's place and its release.
- widgets/menus would put a choice more than one tap away in the middle of a tune.
- widgets/combobox's chips wouldn't let Edit give back a song just as it was typed.
- A toast about the kept line would have to stay, and would cover the keys when a phone is scrolled.
- `storage.slot` and `storage.records` follow other tabs, and the `:unsent` area copies all its texts at each write, so the line is in plain `Storage`.
