# Eight Keys, Whole Piano

Mash eight keys in any rising or falling shape, and hear it turned into a piano line over changing chords. The page synthesizes its own sound. It's written in Stet, whose pages are experimental, and it has only been tried in Chromium.

    stet run --watch    # serves the page
    stet test           # runs the tests
    stet prove          # proves the claims

## Playing

- Pick your chords, and press **A S D F J K L ;** or **1** to **8**. You can also tap the colored keys, or slide along them. **Show me** plays a few bars first.
- The chord changes after 4, 8 or 16 notes, or after a pause of half a second, as you choose. **Space**, or a tap on a chord, changes it at any time. While you play, every note starts on one of your presses, and that includes the bass.
- The bright thread leads to the last note, and carries the four things that were weighed: direction, leap, room and chord. Dotted threads lead to its runners-up, and faint ones to what each key would play next.
- Your line rises above the piano. Solid beads are notes of the chord, and hollow ones lie between them.
- **Play it back** and **Save MIDI** keep your timing, except that any wait is cut to four seconds. A reload forgets the line.

## The rules

These are proved for any two presses in a row, over any chords ([rules.stet](site/src/rules.stet)). **Start over** begins a new line, whose first press follows nothing.

1. **A higher key gives a higher note, and a lower key a lower one,** unless the piano has run out. A step only runs out at the very last key. A large leap runs out when no note of the chord is left that way, and then plays the outermost one, even if that's a little way back. Either way, it's on one of the five keys at that end.
2. **Repeating a key within one chord repeats its note exactly.** If the chord has changed, the note moves by four semitones at most.
3. **A large leap always lands on a note of the chord.**

It's also proved that a press picks the same note that was worked out for that key beforehand, and that the bass notes picked for a press are all in its chord. The proofs cover calls that return, and don't rule out a panic.

The rest is only tested: which notes make up each chord, when chords change, that the line keeps to the scale away from the ends, that all 88 notes can be reached, the explanations, the drawings, the handling of keys and fingers, playback, the MIDI file, and that the picked note is the one sent to the speaker. Tests check the pitch and decay of the synthesized waves, but of the Web Audio code that plays them, only that it runs.

### Where the spec was open

- "Repeating a key" is read as pressing it twice in a row. Coming back to a key after others may give a new note, which is how eight keys reach eighty-eight.
- A "large leap" is a move of three or more of the eight keys.
- At an end of the piano, landing a leap in the chord comes before keeping its direction.

## The code

It's all in site/src, where the eight small keys are called pads.

| Job | Files |
|-|-|
| Picking a note | notes, chords, progressions, gestures, **picker**, **rules**, reasons |
| A performance | performance, left_hand, touch, recording, demo, midi |
| Sound | tone, speaker |
| The page's state | player, stage, replay, keyboard |
| Drawing | layout and trail, and the views app, piano, pads, threads, roll, why, choices, toolbar |

The page uses Stet's look, icons and toasts. It leaves out widgets/shortcuts, which runs a command when a character is typed, since an instrument needs each key's place on the keyboard and its release too. The choices are plain buttons and not widgets/menus, so that each is one tap away in the middle of a tune.
