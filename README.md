# Eight Keys, Whole Piano

Mash eight keys in any rising or falling shape, and hear it turned into a piano line over changing chords. The page synthesizes its own sound. It's written in Stet, whose pages are experimental, and it has only been tried in Chromium.

    stet run --watch     # serves the page
    stet test --scripts  # runs the tests, some of which need Python 3
    stet prove           # proves the claims

## Playing

- Pick your chords, and press **A S D F J K L ;** or **1** to **8**. You can also tap the colored keys, or slide along them. **Show me** plays a few bars first.
- The chord changes after 4, 8 or 16 notes, or after a pause of half a second, as you choose. **Space**, or a tap on a chord, changes it at any time, except that Space presses a control that you've tabbed to, until a mouse or a finger is put down on it. (On a colored key, use Enter.) During a replay, Space and a tap go by the chords on show, and bring their progression with them. While you play, every note starts on one of your presses, and that includes the bass.
- **Every button takes a tap** as the finger lifts, whether or not another holds a key. A finger that slides off a button, or scrolls, presses nothing.
- The bright thread leads to the last note, and carries the four things that were weighed: direction, leap, room and chord. Dotted threads lead to its runners-up, and faint ones to what each key would play next.
- Your line rises above the piano. Solid beads are notes of the chord, and hollow ones lie between them.
- **Play it back** and **Save MIDI** keep your timing, with rests and held notes of up to 30 seconds. Save MIDI ends whatever is held as if you'd let go at the click, though the note plays on and the line doesn't change. The eight keys stay put when a replay starts or stops.
- **Leaving the page stops Show me and Play it back.** In a hidden tab they play on. If they're held up, as in a frozen tab, they go on from where they were, in their own timing.
- **The page comes back as you left it** when it's reloaded, opened again or reached by Back: the line, the progression, the place in it, the count of notes in that chord, the pace, the bass, a lit octave button and your song. It comes back silent, and time away counts as a pause. In the line, a note or bass that was still held ends halfway through the break, and Save MIDI and Play it back give a held note and its bass that half straight away. Show me is never kept.
- **Undo** brings back the line that **Start over** cleared, and keeps any chords, pace or bass that you've chosen since, but for the first chord (see Limits). It's on offer for ten seconds, or until a press or a reload.

## Jumping an octave

- **Octave down** and **Octave up,** or **Z** and **X,** light a button, and the tune jumps that way, once, as soon as it can. The note that jumps is exactly twelve semitones from the one that its key would have played. The light then goes out, and the line carries on from there. The bass and the chords aren't affected.
- **A jump waits if it would leave the piano, or break one of the rules below.** It never outranks them. The key then plays as usual, and the light stays on. So a jump comes on a line's first note, or on a key that goes its way. A repeated key never jumps, and a key that goes the other way only does if its move is wider than an octave. The keys and the faint threads show what each would really play.
- **Pressing a lit button puts it out,** and pressing the other moves the light. Holding one counts once. They make no sound, and they stop a replay.
- **The light lasts** through a pause, another choice and a reload. Start over puts it out, and Undo leaves it as it is. Show me and a replay neither make the jump nor use it up.
- **A note's reasons say that it jumped,** under Chord, and do so in a replay and after a reload too. Its runners-up jump with it, and any that couldn't are left out.

## My song

- **My song** opens a field for your own chords. **Use these chords** starts at the first of them, and your line goes on. **Cancel** or Escape throws away what you've typed. From then on, My song chooses them like any progression, and **Edit** reopens the text that you last used. Opening the field lets go of any key and stops a replay, and no key plays or changes the chord until it closes.
- **A song has 1 to 64 chords,** parted by white space, commas, hyphens or `|`. A chord is a letter from A to G in either case, an optional #, ♯, b or ♭, and a kind, whose case matters: none, m, 7, maj7, m7, 6, add9, sus2, sus4, 7sus4, dim, aug, or m7b5 (or m7♭5). The page takes all of your chords or none. It quotes the first word that isn't a chord, or else gives the limit.
- **A slash and a note,** as in D/F#, start the bass on that note. It plays nothing lower, and otherwise keeps to the chord. The tune ignores the slash, and so does the song's key.
- **A song has one key:** the major scale that has the most of its chords' notes, counting each chord as often as it's typed. If scales tie, the key has only the notes that they share. Away from the piano's ends, a step lands in the chord or the key. Where a chord has a note outside the key, steps avoid that note's two neighbors, unless they're in the chord. So `G B C Cm` is in G major, and over its B the tune has D♯, but no D or E.
- **Chords show as typed,** with a capital, ♯ and ♭. A chord's black notes are named from its root, so B♭aug has B♭ and F♯. Other black notes are flats if the chords write more of the key's notes as flats than as sharps. A white note always has its plain name.
- **A long song scrolls sideways,** and the current chord and the next stay in view.
- **Your song outlasts** a reload, Start over and Undo, whichever progression is chosen. A note keeps the chord that it was played over. While a replay shows an earlier version, Space or a tap plays on over that version, and My song goes back to the latest.

## The rules

1. **A higher key gives a higher note, and a lower key a lower one,** unless the piano has run out. A step only runs out at the very last key. A large leap runs out when no note of the chord is left that way, and then plays the outermost one, even if that's up to four semitones back, or five over dim: a leap down from A0 over C plays C1. Either way, it's on one of the five keys at that end, or six over dim.
2. **Repeating a key within one chord repeats its note exactly.** That means twice in a row, so keys 1, 2, 3, 1 may end on a new note. If the chord has changed, the note moves by four semitones at most. (So on the piano's very last key it stays put, if a dim chord has no note that near.) A chord goes by its root and kind, so a repeated note stays put from C to C/E, from C♯ to D♭, and from Anthem's G to Canon's G, even if it's outside the new scale.
3. **A large leap always lands on a note of the chord.** That's a move of three or more of the eight keys.
4. **Timing stays entirely in the player's hands.** A note starts on your press, without waiting for a beat. Nothing else starts one, unless you ask for **Play it back** or **Show me**.
5. **No key goes dead** because the page's code has panicked.
6. **An octave button makes one jump at most,** and never changes a note that you've played. If you press neither, no note jumps.
7. **One tap does one thing, once,** whatever your other fingers are doing.
8. **A replay never hurries to catch up,** and a page that you've left comes back silent. So that a replay doesn't drift, it does make up for a timer that's up to 30 ms late.
9. **A page that opens gets one tab's line, with no gap in it,** even after the browser was killed.

The first three are about any two of your presses in a row, whatever comes between them, even a reload or an octave button. Only **Start over** begins a new line, whose first press follows nothing, and **Undo** goes back to the old one.

### What's proved, and where each proof stops

Three gaps are shared by all of these proofs:

- **The controls and the screen.** It's only tested that each key, finger and button asks for the right thing, once, and that the page draws the answer, such as a light or a thread. The page clicks a button itself for a tap, and it's only tested that it does so at no other time.
- **What comes between two presses.** The proofs follow one line as it's played. They wouldn't notice if the page swapped that line for another, as Undo and a reload do on purpose. That it keeps the right last note, light and place in the chords is only tested.
- **The sound.** The proofs end where a note is sent to the speaker. That you hear that note, and no other, is only tested.

| Proved | Where the proof stops |
|-|-|
| **Rules 1 to 3,** over any chords, and with or without a jump. Each kind of chord has the right notes above its root ([rules.stet](site/src/rules.stet)). | How far a note moves is only tested, so the proof would let a small step cross the piano. Which chords are in each progression, and their names, are only tested too. |
| **A jump is exactly twelve semitones, and is made once.** It comes on the first press that can take it without leaving the piano or breaking rules 1 to 3. That press uses it up, and any other plays its usual note. A waiting jump lasts through a pause, and a change of chord, progression, pace or bass. Only the two buttons and the keyboard can ask for one ([performance.stet](site/src/performance.stet), [app.stet](site/src/app.stet)). | The rest of rule 6, that a button never changes a note that you've played, is only tested. It's also only tested that a button makes no sound, that a jump leaves the bass alone, and that Show me and a replay don't use it up. |
| **A song has exactly the chords that were typed,** in order, each with its word's root, kind and bass. It's refused just when a word isn't a chord, or there aren't 1 to 64 ([songs.stet](site/src/songs.stet)). | Splitting the text into words, and telling which chord a word means, are only tested, though on every way to type a chord. So are the message, the names and the key. |
| **Only the field changes your song,** once the page has opened, and only to one that it has read whole ([app.stet](site/src/app.stet), [player.stet](site/src/player.stet)). | It's only tested that Cancel and Escape use nothing, that no key plays while you type, and that an edit leaves the notes that you've played and their chords alone. |
| **The last note is remembered** through a pause, and any change of chord, progression, pace, bass or octave button. Only the toolbar can start over ([performance.stet](site/src/performance.stet), [app.stet](site/src/app.stet)). | That it's remembered through a replay, Undo and a reload is only tested. |
| **A press moves to the next chord just when that's due,** by the count of notes or after a pause. It plays the note that was worked out for its key beforehand ([performance.stet](site/src/performance.stet)). | What counts as a pause is only tested. So is changing the chord by Space or a tap. |
| **Part of rule 4.** Only the keyboard, the eight colored keys and a replay can send a note to the speaker. Only the toolbar and the panel with Show me can start a replay. A press sends its note at once ([app.stet](site/src/app.stet), [keyboard.stet](site/src/keyboard.stet), [pads.stet](site/src/pads.stet)). | It's only tested that a press plays just one note of the tune and leaves nothing behind to sound later, that nothing but a press plays one, that a slide plays, and that letting go ends a note. |
| **The speaker is sent the notes that were picked.** Unless the bass is off, a chord's first press starts it on the root or slash note. It plays nothing lower, and otherwise keeps to the chord ([player.stet](site/src/player.stet), [stage.stet](site/src/stage.stet), [left_hand.stet](site/src/left_hand.stet)). | Which of the chord's notes the bass plays after that, and when, is only tested. |
| **A wait is recorded whole** up to 30 seconds, and as four seconds if it's longer or spans a reload ([recording.stet](site/src/recording.stet)). | The proof covers only the length of the wait. It's only tested that each press and release is recorded, at the right time, that a replay and the MIDI file follow the recording, and where they end a note that's still held. |
| **A kept line is only loaded as the page opens** ([app.stet](site/src/app.stet)). | Nothing is proved about what's saved. It's only tested that the line comes back as it was, that the right tab's is kept, and that opening a tab replaces nothing. |
| **Rule 5.** The page's code can't panic, which means stop on an error of its own, in handling a press, picking its note, making its sound, recording it or drawing it. Nor can it in hearing a tap, a choice of chords, an octave button, reading a song, a replay, writing the MIDI file, saving the line, or reading whatever was kept. Picking a note always ends. | The browser and Stet's runtime aren't covered, so Web Audio could still throw an error, or memory could run out. Nor are the libraries that app.stet, toolbar.stet and song_field.stet call, such as the toast that offers Undo, and the field's dialog. |

The proofs about the controls take it that Stet's experimental pages behave as its guide says. No rule relies on a check at run time.

### What's only tested

- **The sound.** All 88 notes are tuned to equal temperament, and sample waves have the right pitch and decay. [test/sound.py](test/sound.py) plays the built page in Chromium, and measures what Web Audio renders for at least fifty notes of the tune. Each is within a tenth of a semitone of the lit key, and starts within 10 ms of its press, not counting the device's own delay. It leaves out the pitch of the bass and the outermost notes, which use the same code. It also hears that one note is damped when it's let go, and that presses don't pile up before the browser allows sound.
- **Rules 1 to 4 on the page itself,** with the controls used, songs typed and the page reloaded between presses ([player.tests](site/src/player.tests)).
- **Rule 7.** On an emulated touch screen, each button is tapped and slid off, with a key held and without, and a tap has to do just what a click does ([taps.tests](site/src/taps.tests)). No button keeps the focus from a pointer, wherever that's let go ([test/called_off.py](test/called_off.py) too).
- **Rule 8.** [test/leaving.py](test/leaving.py) leaves the built page in Chromium while it's sounding, comes Back, and measures that it's silent. It also freezes, stalls and hides a replay, and times its notes.
- **Keeping the line.** Drawn lines read back the same, a reload comes to the same as a break, and two tabs take turns at random. [test/long_line.py](test/long_line.py) plays 10,000 notes in Chromium, reloads, and gets the same MIDI file. It checks that a press writes as little there as on a short line, and prints how long each takes. [slow/long_song.py](slow/long_song.py), which is run by hand, does the same over 64 chords, with jumps. A line that was kept before there were songs, or jumps, gives the same MIDI file.
- **Rule 9, and the two minutes.** Two tabs' drawn lines go in a fake storage, with and without room, and are read back after every write ([shelf.tests](site/src/shelf.tests)). On a long line, no press, Start over, Undo or change of tab writes much. [slow/killed.py](slow/killed.py), which is run by hand, plays for ten minutes on a line of 30,000 notes and kills Chromium. The two minutes rest on how often Chromium writes to its disk, which is about once a minute.
- **A song's key.** The steps over drawn songs are compared with a slow model of the rule ([songs.tests](site/src/songs.tests)), and Anthem's chords, once typed, play just as Anthem does.
- **The screen.** At 320×640, 390×800, 800×390 and 1366×768, the eight keys, the current chord and the next stay in view all through 64 chords, and the keys don't move. Both octave buttons are in view with them, with a mouse or a touch screen.
- **The rest:** that a move keeps to the scale away from the ends, that all 88 notes can be reached, the explanations, the drawings, the keys' place, playback, and what's in the MIDI file.

## Limits

- **A long wait is a break.** Play it back and Save MIDI keep every wait of up to 30 seconds whole, between one press or release and the next. A longer wait, or one across a reload or a visit to another address, counts as four seconds.
- **A browser keeps one line.** An open tab never changes because of another. A page that opens gets all that was left by the tab where you last changed something, never a mix of two, so a change in one tab replaces what another had kept. A song goes with its tab's line, so yours is replaced too, even if this tab has an older one or none. Opening or closing a tab, a replay, or the end of a note replaces nothing. Over a one-chord song with A pause, repeated notes aren't kept once another tab has changed something.
- **The browser decides how much it keeps,** which in Chromium is about 60,000 notes. If it won't keep the line, the page says so, and playing and Save MIDI still work. A reload then brings back the last that it did keep. But with storage full, Start over and Undo lose what was kept.
- **A browser that crashes or is killed loses two minutes at most,** however long the line is, while it has room. That goes for a line that an earlier version of the page kept too, from the first visit on. But if that version has just been saving a long line, Chromium may still be behind, by about 12 minutes for each time that it wrote 30,000 notes, until the browser is restarted. The twelve minutes were worked out, and not measured.
- **A line that's been cleared or replaced stays in the browser's storage** until its room is needed, though no page opens it. That lets Undo or another tab go back to it without writing it all again. If its room has been taken, it is written again, and Chromium falls behind in the same way.
- **If what was kept can't be read,** the page opens empty and says so. Your next change replaces it.
- **A touch screen doesn't ask for a tap first.** A browser allows no sound until the first finger lifts, so a visit's first tap sounds late, and a first slide is silent but for its last note.
- **Undo drops a choice of the progression's first chord.**
- **On a phone of 375×553, the keys start at the screen's bottom edge.**
- **Enter on a colored key records a note of about 1 ms,** however long it's held.
- **A hyphen always parts chords,** so `C- F- G7` is read as C F G7.
- **The keys' letters are always QWERTY's,** and keys go by their places. On a French keyboard, the one that's shown as A is marked Q.

## The code

The page is all in site/src, where the eight small keys are called pads.

| Job | Files |
|-|-|
| Picking a note | notes, chords, progressions, gestures, **picker**, **rules**, reasons |
| My song | symbols, songs, my_song, and the view song_field |
| A performance | performance, left_hand, touch, recording, demo, midi |
| Keeping the line | kept, shelf, keeper |
| Sound | tone, speaker |
| The page's state | player, stage, replay, keyboard, taps |
| Drawing | layout and trail, and the views app, piano, pads, threads, roll, why, choices, toolbar, notice |

The page uses Stet's look, icons, toasts and dialog. It leaves out widgets/shortcuts, which runs a command when a character is typed, since an instrument needs each key's place on the keyboard, even for Z and X, and a note needs its release too. The choices are plain buttons and not widgets/menus, so that each is one tap away in the middle of a tune. The song's field is a plain text area and not widgets/combobox's chips, since Edit gives back the text just as it was typed. The messages about the kept line aren't toasts, since one that stayed would cover the keys when a phone is scrolled. The line is in plain `Storage`, since `storage.slot` and `storage.records` follow other tabs, and not in its `:unsent` area, which copies all its texts at each write.
