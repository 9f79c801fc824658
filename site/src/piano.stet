// The big piano. A brass dot marks each note of the chord.
must not panic

import ./chords { Chord }
import ./layout
import ./notes { Note, highest, lowest }
import ./picker { Pick }

pub view Piano(chord: Chord, last: Pick?, down: [Pick], left_notes: [Note]) {
  <div class="piano" role="img" aria-label="A piano, with the notes of {chord.symbol} marked">
    for note in lowest..=highest {
      pressed = down.last_where(pick => pick.note == note)?.pad
      <PianoKey
        note={note}
        is_in_chord={chord.has(note)}
        is_left_hand={left_notes.has(note)}
        is_down={pressed is not none}
        lit_by={if last?.note == note { last?.pad } else { pressed }}
      />
    }
  </div>
}

view PianoKey(note: Note, is_in_chord: Bool, is_left_hand: Bool, is_down: Bool, lit_by: Int?) {
  <div
    class="key pad-{lit_by else 0}"
    class.black={notes.is_black(note)}
    class.in-chord={is_in_chord}
    class.left-hand={is_left_hand}
    class.lit={lit_by is not none}
    class.down={is_down}
    data-note={notes.name(note, :sharps)}
    style.left="{layout.center(note)}%"
    style.width="{layout.width(note)}%"
  >
    if notes.pitch_of(note) == :c { <span>{notes.name(note, :sharps)}</span> }
  </div>
}
