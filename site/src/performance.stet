// Where a player is in a progression, and what they last played. There's no clock here, since
// chords only change when the player does something.
import json { Json }
import ./chords { Chord }
import ./gestures { Jump, Pad }
import ./left_hand { Style }
import ./notes { Note }
import ./picker { Pick }
import ./progressions { Progression }
import ./rules

// When the next chord comes.
pub table Pace  | label: Str | notes: Int? {
  every_four    | "4 notes"  | 4
  every_eight   | "8 notes"  | 8
  every_sixteen | "16 notes" | 16
  on_pause      | "A pause"  | none
  by_hand       | "I say so" | none
}

pub Pace is Json

// What's been chosen, and how far it has got.
pub data Place {
  progression: Progression,
  pace: Pace,
  style: Style,
  position: Int,
  count: Size,
  jump: Jump?,
} where 0 <= position < progression.chords().size

pub fn Place.chord(self) -> Chord { @progression.chords()[@position] }

pub fn Place.one_note_on(self) -> Place { Place { ..self, count: @count.plus_capped(1) } }

// All that one press plays.
pub data Stroke { pick: Pick, left_notes: List<Note>, starts_chord: Bool }

// `count` is how many notes have been played in the chord at `position`. `jump` is the one that's
// been asked for, and hasn't been made yet.
pub type Performance {
  pub readonly progression: Progression = :preset(:anthem),
  pub readonly pace: Pace = :every_eight,
  pub readonly style: Style = :rolling,
  pub readonly position: Int = 0,
  pub readonly count: Size = 0,
  pub readonly jump: Jump? = none,
  pub readonly last: Pick? = none,
  has_paused: Bool = false,
}
  claim 0 <= @position < @progression.chords().size
  // Whatever comes between two presses, the second follows the first, so the rules hold across it.
  claim every method except [press, start_over] { @last == old @last }
  // A jump waits through a pause and any other choice, and none of those asks for one.
  claim every method except [press, toggle_jump, start_over, take_choices_from] {
    @jump == old @jump
  }

pub fn Performance.new() -> Performance { Performance {} }

pub fn Performance.at(place: Place, take last: Pick?) -> Performance {
  Place { progression, pace, style, position, count, jump } = place
  Performance { progression, pace, style, position, count, jump, last }
}

pub fn Performance.place(self) -> Place {
  // With the last note, that's all there is to keep, since time away is a pause in any case.
  claim Performance { ..Performance.at(result, @last), has_paused: @has_paused } == self

  Place {
    progression: @progression,
    pace: @pace,
    style: @style,
    position: @position,
    count: @count,
    jump: @jump,
  }
}

fn Performance.chord_at(self, position: Int) -> Chord {
  require 0 <= position < @progression.chords().size

  @progression.chords()[position]
}

pub fn Performance.chord(self) -> Chord { @chord_at(@position) }

// A chord that's used up still lasts until the next press.
pub fn Performance.is_change_due(self) -> Bool {
  claim result == match @pace {
    :every_four => @count >= 4
    :every_eight => @count >= 8
    :every_sixteen => @count >= 16
    :on_pause => @has_paused and @count >= 1
    :by_hand => false
  }

  if @pace.notes is some(notes) { return @count >= notes }
  @pace == :on_pause and @has_paused and @count > 0
}

pub fn Performance.following_position(self) -> Int { (@position + 1) % @progression.chords().size }

// The place in the progression that the next press will be played over.
pub fn Performance.coming_position(self) -> Int {
  if @is_change_due() { @following_position() } else { @position }
}

// What a pad would play if it were pressed now.
pub fn Performance.preview(self, pad: Pad) -> Pick {
  usual = picker.pick(@last, pad, @chord_at(@coming_position()))
  jump = @jump else return usual
  usual.jumped(jump) else usual
}

pub fn Performance.press(edit self, pad: Pad) -> Stroke {
  claim never panics
  claim terminates
  claim result.pick.pad == pad and result.pick.chord == @chord() and @last == some(result.pick)
  claim if old @last is some(before) { rules.are_kept(before, result.pick) }
  claim result.pick == old @preview(pad)
  claim (@progression, @pace, @style) == old (@progression, @pace, @style)
  claim not @has_paused
  claim if old @is_change_due() {
    @position == (old @position + 1) % @progression.chords().size and @count == 1
  } else {
    @position == old @position and @count == min(old @count + 1, Size.largest())
  }

  // A jump is made as soon as it can be, and is then used up. Any other press plays as usual.
  spec usual = picker.pick(old @last, pad, result.pick.chord)
  claim if old @jump is some(jump) and rules.can_jump(old @last, usual, jump) {
    result.pick.note == rules.octave_from(usual.note, jump)
      and result.pick.instead_of == usual.note
      and @jump is none
  } else {
    result.pick == usual and @jump == old @jump
  }

  // The tune never jumps unasked or twice for one light, and a light never goes out for nothing.
  claim (result.pick.note != usual.note) == (old @jump is not none and @jump is none)

  spec bass = left_hand.lowest_bass + Int(result.pick.chord.bass)
  claim if @count == 1 and @style != :off { result.left_notes.first() == bass }
  claim every note in result.left_notes { note == bass or (note > bass and @chord().has(note)) }

  picked = @preview(pad)
  if @is_change_due() { @skip_to_next_chord() }
  left_notes = @style.notes(picked.chord, @count)
  @count.increment_capped()
  @has_paused = false
  if picked.instead_of is not none { @jump = none }
  @last = picked
  Stroke { pick: picked, left_notes, starts_chord: @count == 1 }
}

pub fn Performance.pause(edit self) {
  claim identical(self, Performance { ..old self, has_paused: true })

  @has_paused = true
}

pub fn Performance.set_pace(edit self, pace: Pace) {
  claim identical(self, Performance { ..old self, pace })

  @pace = pace
}

pub fn Performance.set_style(edit self, style: Style) {
  claim identical(self, Performance { ..old self, style })

  @style = style
}

// Asks for a jump, or takes it back if it's the one that's waiting.
pub fn Performance.toggle_jump(edit self, jump: Jump) {
  claim identical(self, Performance { ..old self, jump: @jump })
  claim if old @jump == jump { @jump is none } else { @jump == jump }

  @jump = if @jump == jump { none } else { jump }
}

fn Performance.skip_to(edit self, position: Int) {
  require 0 <= position < @progression.chords().size
  claim identical(self, Performance { ..old self, position, count: 0 })

  @position = position
  @count = 0
}

pub fn Performance.skip_to_next_chord(edit self) { @skip_to(@following_position()) }

pub fn Performance.choose(edit self, progression: Progression, position: Int = 0) {
  require 0 <= position < progression.chords().size
  claim identical(self, Performance { ..old self, progression, position, count: 0 })

  self = Performance { ..self, progression, position, count: 0 }
}

pub fn Performance.start_over(edit self) {
  claim @jump is none

  self = Performance { progression: @progression, pace: @pace, style: @style }
}

// Takes on what's been chosen in `newer`, which started over from this performance.
pub fn Performance.take_choices_from(edit self, newer: Performance) {
  claim (@progression, @pace, @style) == (newer.progression, newer.pace, newer.style)
  claim @jump == newer.jump

  has_left_start = (newer.progression, newer.position) != (@progression, 0)
  if has_left_start { @choose(newer.progression, position: newer.position) }
  @set_pace(newer.pace)
  @set_style(newer.style)
  @jump = newer.jump
  if newer.has_paused { @pause() }
}
