# Eight Keys, Whole Piano

Mash eight keys in any rising or falling shape, and hear it turned into a piano line over changing chords. The page synthesizes its own sound. It's written in Stet, whose pages are experimental, and it has only been tried in Chromium.

    stet run --watch     # serves the page
    stet test --scripts  # runs the tests, one of which needs Python 3
    stet prove           # proves the claims

## Questions for the owner

The spec doesn't settle these. Each says what the page does today.

1. **Should a line be harder to lose?** A reload forgets it without warning. After **Start over**, Undo lasts for ten seconds or until the next press, even a stray one. The page could keep lines in the browser instead.
2. **May a large leap go the wrong way at an end of the piano?** If no note of the chord is left ahead, it goes back as far as three semitones to land on one: a leap down from A0 over C plays C1. Keeping its direction would mean landing outside the chord.
3. **Does "repeating a key" mean twice in a row?** It does here. Keys 1, 2, 3, 1 may end on a new note within one chord, which is how eight keys reach eighty-eight.
4. **Should a touch screen ask for a tap first?** A browser allows no sound until the first finger lifts. So a visit's first tap sounds late, and a first slide is silent but for its last note.
5. **Should the keys' letters follow the keyboard's layout?** They're always QWERTY's, and keys go by their places. On a French keyboard, the one that's shown as A is marked Q.

## Playing

- Pick your chords, and press **A S D F J K L ;** or **1** to **8**. You can also tap the colored keys, or slide along them. **Show me** plays a few bars first.
- The chord changes after 4, 8 or 16 notes, or after a pause of half a second, as you choose. **Space**, or a tap on a chord, changes it at any time, except that Space presses a control that you've tabbed to. (On a colored key, use Enter.) During a replay, Space and a tap go by the chords on show, and bring their progression with them. While you play, every note starts on one of your presses, and that includes the bass.
- The bright thread leads to the last note, and carries the four things that were weighed: direction, leap, room and chord. Dotted threads lead to its runners-up, and faint ones to what each key would play next.
- Your line rises above the piano. Solid beads are notes of the chord, and hollow ones lie between them.
- **Play it back** and **Save MIDI** keep every wait of up to 30 seconds whole, between one press or release and the next. A longer one is a break, and counts as four seconds. A reload forgets the line.
- **Undo** brings back the line that **Start over** cleared, and keeps any chords, pace or bass that you've chosen since.

## The rules

1. **A higher key gives a higher note, and a lower key a lower one,** unless the piano has run out. A step only runs out at the very last key. A large leap runs out when no note of the chord is left that way, and then plays the outermost one, even if that's a little way back. Either way, it's on one of the five keys at that end.
2. **Repeating a key within one chord repeats its note exactly.** If the chord has changed, the note moves by four semitones at most.
3. **A large leap always lands on a note of the chord.**
4. **Timing stays entirely in the player's hands.** A note starts on your press, without waiting for a beat. Nothing else starts one, unless you ask for **Play it back** or **Show me**.
5. **No key goes dead** because the page's code has panicked.

The first three are about any two of your presses in a row, whatever comes between them. Only **Start over** begins a new line, whose first press follows nothing, and **Undo** goes back to the old one.

### What's proved, and where each proof stops

| Proved | Where the proof stops |
|-|-|
| **Rules 1 to 3,** over any chords ([rules.stet](site/src/rules.stet)). Each kind of chord has the right notes above its root. | The proof would let a small step cross the piano, since how far a note moves is only tested. The roots, kinds and names of the chords in each progression are only tested too. |
| **The last note is remembered** through a pause, and any change of chord, progression, pace or bass. Only the toolbar can start over ([performance.stet](site/src/performance.stet), [app.stet](site/src/app.stet)). | Code in player.stet could still swap the whole performance for another, as Undo does. That it keeps the right one is only tested, after every event of every page test. |
| **A press moves to the next chord just when that's due,** by the count of notes or after a pause, and plays the note that was worked out for its key beforehand. | What counts as a pause is only tested. So is the drawing of that note as a faint thread. |
| **Rule 4.** A note can be started only by way of the keyboard's handler, the eight colored keys, or a replay. Only the toolbar and the invitation can start a replay. A key, a click or a touch has sent its note to the speaker before its handler returns ([app.stet](site/src/app.stet), [keyboard.stet](site/src/keyboard.stet), [pads.stet](site/src/pads.stet)). | It's only tested that a press plays just one note of the tune and leaves nothing behind to sound later, that the handlers play nothing on any other event, that a slide plays, and that letting go ends a note. On a touch screen, the browser holds back all sound until the first finger lifts. |
| **The speaker is sent the notes that were picked,** and the bass notes are all in the chord ([player.stet](site/src/player.stet), [stage.stet](site/src/stage.stet)). | Which key or finger means which of the eight is only tested, as is the sound that the speaker makes. |
| **Rule 5.** Nothing can panic in handling a press, picking its note, making its wave, recording it, or drawing its keys, threads, reasons and bead. Nor can a choice of chords, a replay or writing the MIDI file. Picking a note always ends. | The browser and Stet's runtime aren't covered, so Web Audio could still throw an error, or memory could run out. In app.stet and toolbar.stet, the proof covers the page's own code but not the libraries that it calls, such as the toast that offers Undo. |

The proofs about handlers take it that vars, actions and views behave as Stet's experimental model says. No rule relies on a check at run time.

### What's only tested

- **The sound.** All 88 notes are tuned to equal temperament, and sample waves have the right pitch and decay. [test/sound.py](test/sound.py) plays the built page in Chromium, and measures what Web Audio renders for at least fifty notes of the tune. Each is within a tenth of a semitone of the lit key, and starts within 10 ms of its press, not counting the device's own delay. It leaves out the pitch of the bass and the outermost notes, which use the same code. It also hears that one note is damped when it's let go, and that presses don't pile up before the browser allows sound.
- **Rules 1 to 4 on the page itself,** with the controls used between presses ([player.tests](site/src/player.tests)).
- **The rest:** that a move keeps to the scale away from the ends, that all 88 notes can be reached, the explanations, the drawings, playback, and what's in the MIDI file.

### Where the spec was open

- "One chord" goes by its name, so Anthem's G and Canon's G are one. A repeated note stays put between them, even if it's outside the new scale.
- A "large leap" is a move of three or more of the eight keys.

## The code

The page is all in site/src, where the eight small keys are called pads.

| Job | Files |
|-|-|
| Picking a note | notes, chords, progressions, gestures, **picker**, **rules**, reasons |
| A performance | performance, left_hand, touch, recording, demo, midi |
| Sound | tone, speaker |
| The page's state | player, stage, replay, keyboard |
| Drawing | layout and trail, and the views app, piano, pads, threads, roll, why, choices, toolbar |

The page uses Stet's look, icons and toasts. It leaves out widgets/shortcuts, which runs a command when a character is typed, since an instrument needs each key's place on the keyboard and its release too. The choices are plain buttons and not widgets/menus, so that each is one tap away in the middle of a tune.
