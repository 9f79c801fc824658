# Reviews

## 2027-01-08, at 94ac99f

### What I tried

I played the built page in Chromium, with keys, a mouse and an emulated touch screen. No real phone was tried, and nobody listened to it.

- 3,000 random presses from A0 to C8, among jumps, random songs, choices, replays, Undo and reloads. Rules 1 to 3 held, each key played what it offered, all 254 jumps were an octave, and Save MIDI had the same notes.
- Songs with odd white space, C♭ and E♯, 65 chords, and 300,000 spaces. Two tabs. Storage that was full, forbidden or cut short. The focus after each dialog and button, and five sizes of screen.
- 30,000 notes over 64 chords, which Start over and Undo brought back whole. A tap took about 10 ms at 10,000 notes, and about 20 ms at 30,000. I didn't reach the 60,000 that README.md gives.

### Bugs, worst first

**1. A tap on a chord is ignored while another finger holds a key.**
- Input: on a touch screen, in a new browser, hold key 1. Tap Am with a second finger, let go of key 1, and tap key 5.
- Right answer: the chord becomes Am, and key 5 plays A4, as it does when the taps don't overlap. README.md says that a tap on a chord "changes it at any time", and on a phone there's no Space to use instead.
- What it did: the chord stayed on C with no sign of the tap, and key 5 played G4. That was so at 320×640, 390×800 and 800×390. Such a tap on Canon or Play it back is lost too, though Octave up takes it.

**2. A last note that was held at a reload comes back with no length.**
- Input: in a new browser, hold key 1 for three seconds, and reload while it's down. Then press Save MIDI, or Play it back.
- Right answer: C4 and its bass last two seconds. README.md says that "a note or bass that was still held ends halfway through the break", and that a break counts as four.
- What it did: the file starts and ends C4, C2 and C3 all at 0 ms, and the replay is over at once. They only get their two seconds once another key has been played.

### For the owner to decide

README.md gives the first four as deliberate. I saw each of them.

- **One key in an old tab erases a song and a line, with no warning or Undo.** Open two tabs. In one, type a song, play, and close it. Press X in the other. A new tab then has no notes and is back on Anthem. Should a choice that plays nothing replace them?
- **A lit jump can wait where the ticket doesn't say that it does.** Keys 1, 3, X, 2 end on D4 with the light still on. This is README.md's open question.
- **Coming back to a key within one chord may give another note.** Over C, keys 1, 2, 3, 4, 1 play C4 D4 E4 G4 E4. README.md takes SPEC.md's "repeating a key" to mean twice in a row.
- **A hyphen always parts chords.** `C- F- G7`, which is how many jazz charts write Cm Fm G7, is taken without a word as C F G7.
- **Enter on a colored key records a note of about 1 ms,** however long it's held, so the MIDI file of someone who plays that way has next to no tune.

## 2027-01-08, second review, at c4beecb

The code is the same as above, so those two bugs are still open. I looked where that review didn't.

### What I tried

I played the built page in Chromium, with keys, a mouse, and an emulated pen and touch screen. Again no real phone was tried, and nobody listened to it.

- Leaving the page and coming back, a frozen tab, a hidden one, and killing the browser. Double clicks, long presses, and clicks that are dragged off a button. Eighteen more sizes of screen, and forced colors.
- 45,000 presses over the six progressions and 300 random songs, with jumps. The reasons' figures and chord notes were right, steps kept to the song's key away from the ends, and none moved more than seven semitones without a jump.
- A line that grew until storage was really full, at about 77,000 notes. It opened in a second. A tap took about 2 ms at 30,000 notes, and 11 to 16 ms once storage was full.
- All eight keys at once, over block chords, didn't clip.

### Bugs, worst first

**1. On a long line, a killed browser loses many minutes of playing.**
- Input: start Chromium with a kept line of 30,000 notes, which is about two hours of playing. Play about four notes a second for ten minutes. Wait three seconds, kill the browser with SIGKILL, and open the page again.
- Right answer: all but about 240 of the new notes. README.md says that a browser that's killed "may lose its last minute or so".
- What it did: of 2,238 new notes, 220 came back, so nine minutes were lost, and the page said nothing before or after. A run of five minutes lost four. From 10,000 notes, ten minutes' playing lost 108 seconds, and from an empty line it lost three notes. Closing the browser normally lost nothing.

**2. Coming back to a page that was left during a replay strikes all the missed notes at once.**
- Input: in a new browser, press Show me. Two seconds in, press the browser's Back, or go to another address. Ten seconds later, come back with Forward or Back.
- Right answer: silence, since README.md says that a page that's opened again "comes back silent". Even a replay that went on should keep its timing.
- What it did: with no press, it struck 67 notes within a tenth of a second, and played on. Play it back does the same: 19 notes that had been half a second apart came within 2 ms. So does a tab that's frozen for ten seconds, but not one that's only hidden.

**3. A key that's held as the page is left is still down after Back, and pauses stop changing the chord.**
- Input: choose A pause, play 1, and at once hold 3. Go to another address, and let go there. Come back with Back six seconds later, and play 4, 5 and 6, a second apart.
- Right answer: no key is down, and the three notes are over G, Am and F. README.md says that time away counts as a pause, and that a held note ends in the break.
- What it did: key 3 showed as down throughout, and all three notes were over C. In Save MIDI, key 3's E4 lasts ten seconds, under all of them.

**4. Space clears the line after a click on Start over that was called off.**
- Input: play 1, 2, 3. Put the mouse down on Start over, think better of it, and let go above the page. Then press Space. At 1920×1080, letting go in the margin beside the button does it too.
- Right answer: the chord becomes G, as it does if the mouse is let go lower down. README.md says that Space only presses "a control that you've tabbed to".
- What it did: it cleared the line. Undo is offered, but a player's next note ends that offer.

**5. Over a song of one chord, repeated notes aren't kept once another tab has changed something.**
- Input: use the song `Am`, choose A pause, and play 1 twice. Open a second tab, choose Canon there, and close it. In the first, play 1 five more times, and reload. Wait a second after each note.
- Right answer: seven notes over Am, as there are seven with the song `Am F`. README.md says that a page gets what was left "by the tab where you last changed something".
- What it did: it came back with two notes, on Canon, with no message.

**6. Undo drops a choice of the first chord.**
- Input: press Space twice, and play 1, which is over Am. Press Start over, tap C, and press Undo.
- Right answer: the chord is C. README.md says that Undo "keeps any chords, pace or bass that you've chosen since", and a tap on G is kept.
- What it did: the chord went back to Am. It does so too after choosing Canon and then Anthem.

**7. Save MIDI gives no length to a last note that's still held.** This is like the first review's bug 2, but needs no reload.
- Input: in a new browser, hold key 1 for three seconds, and click Save MIDI while it's down.
- Right answer: C4 and its bass last three seconds. README.md says that Save MIDI keeps "held notes of up to 30 seconds".
- What it did: the file starts and ends C4, C2 and C3 all at 0 ms.

### For the owner to decide

I saw each of these, and README.md allows them.

- **One key after Start over loses the old line for good.** Play 1, 2, 3, press Start over, and brush key 1. Undo is gone. Should it last its ten seconds?
- **With storage full, Start over and Undo throw away all that was kept.** A line had 80,084 notes, of which 77,084 were kept. Undo brought them all back, with the same message as before, that the line isn't being kept. A reload then had none.
- **On a short phone, the eight keys start off the screen.** At 375×553, 360×560 and 320×568, their top is 550 pixels down, so the player has to scroll to find them. At 667×331 and 844×340 the keys show, but the current chord is cut off. README.md only promises four sizes, but a browser's own bars can leave this little room.
