// What must be true of any two presses in a row. Only claims use this file. It has its own numbers,
// so that a slip in the picker can't change a rule too.
import ./chords { Chord }
import ./gestures { Jump }
import ./notes { Note, highest, lowest }
import ./picker { Pick }

// The rules and the picker share the piano's ends, and `Chord.has`, so both are pinned down here.
claim lowest == 21 and highest == 108

pub spec fn is_in_chord(note: Int, chord: Chord) -> Bool {
  above_root = (note - Int(chord.root)).floor_mod(12)
  match chord.quality {
    :major => above_root is 0 | 4 | 7
    :minor => above_root is 0 | 3 | 7
    :seventh => above_root is 0 | 4 | 7 | 10
    :major_seventh => above_root is 0 | 4 | 7 | 11
    :minor_seventh => above_root is 0 | 3 | 7 | 10
    :sixth => above_root is 0 | 4 | 7 | 9
    :added_ninth => above_root is 0 | 2 | 4 | 7
    :suspended_second => above_root is 0 | 2 | 7
    :suspended_fourth => above_root is 0 | 5 | 7
    :suspended_seventh => above_root is 0 | 5 | 7 | 10
    :diminished => above_root is 0 | 3 | 6
    :augmented => above_root is 0 | 4 | 8
    :half_diminished => above_root is 0 | 3 | 6 | 10
  }
}

pub spec fn are_kept(before: Pick, after: Pick) -> Bool {
  higher_key_goes_higher(before, after)
    and lower_key_goes_lower(before, after)
    and same_key_repeats(before, after)
    and large_leap_lands_in_chord(before, after)
    and only_sticks_at_the_ends(before, after)
    and same_key_slips_four_at_most(before, after)
}

pub spec fn octave_from(note: Int, jump: Jump) -> Int {
  if jump == :up { note + 12 } else { note - 12 }
}

// A jump can be made whenever its note is on the piano, and keeps the rules.
pub spec fn can_jump(last: Pick?, usual: Pick, jump: Jump) -> Bool {
  note = Note.of(octave_from(usual.note, jump)) else return false
  if last is some(before) { are_kept(before, Pick { ..usual, note }) } else { true }
}

spec fn is_large_leap(before: Pick, after: Pick) -> Bool { (after.pad - before.pad).abs() >= 3 }

// A small move may land on any key, so for that the piano only runs out at its very last one.
spec fn may_land_on(note: Int, before: Pick, after: Pick) -> Bool {
  lowest <= note <= highest and (after.chord.has(note) or not is_large_leap(before, after))
}

spec fn higher_key_goes_higher(before: Pick, after: Pick) -> Bool {
  if after.pad > before.pad {
    after.note > before.note or every note in lowest..=highest {
      if may_land_on(note, before, after) { note <= after.note }
    }
  }
}

spec fn lower_key_goes_lower(before: Pick, after: Pick) -> Bool {
  if after.pad < before.pad {
    after.note < before.note or every note in lowest..=highest {
      if may_land_on(note, before, after) { note >= after.note }
    }
  }
}

// A player knows a chord by its name, whatever scale goes with it.
spec fn same_key_repeats(before: Pick, after: Pick) -> Bool {
  is_one_chord =
    after.chord.root == before.chord.root and after.chord.quality == before.chord.quality
  if after.pad == before.pad and is_one_chord { after.note == before.note }
}

spec fn large_leap_lands_in_chord(before: Pick, after: Pick) -> Bool {
  if is_large_leap(before, after) { after.chord.has(after.note) }
}

// The last two aren't in the spec. They're what a player would take for a broken piano, whatever
// "run out" is taken to mean: a line that disobeys anywhere but on the outermost five keys, or six
// for a leap over dim, and a repeated key that flies off when the chord changes.
spec fn only_sticks_at_the_ends(before: Pick, after: Pick) -> Bool {
  most_back = if is_large_leap(before, after) and after.chord.quality == :diminished {
    5
  } else {
    4
  }

  (if after.pad > before.pad and after.note <= before.note { after.note >= 108 - most_back })
    and (if after.pad < before.pad and after.note >= before.note { after.note <= 21 + most_back })
}

spec fn same_key_slips_four_at_most(before: Pick, after: Pick) -> Bool {
  if after.pad == before.pad { (after.note - before.note).abs() <= 4 }
}
