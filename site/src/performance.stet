// Where a player is in a progression, and what they last played. There's no clock here, since
// chords only change when the player does something.
import ./chords { Chord }
import ./gestures { Pad }
import ./picker { Pick }
import ./progressions { Progression }
import ./rules

// When the next chord comes.
pub table Pace  | label: Str   | notes: Int? {
  every_four    | "4 notes"    | 4
  every_eight   | "8 notes"    | 8
  every_sixteen | "16 notes"   | 16
  on_pause      | "A pause"    | none
  by_hand       | "Space only" | none
}

// `count` is how many notes have been played in the chord at `position`.
pub type Performance {
  pub readonly progression: Progression = :anthem,
  pub readonly pace: Pace = :every_eight,
  pub readonly position: Int = 0,
  pub readonly count: Int = 0,
  pub readonly last: Pick? = none,
  has_paused: Bool = false,
}
  claim 0 <= @position < @progression.chords().size

pub fn Performance.new() -> Performance { Performance {} }

fn Performance.chord_at(self, position: Int) -> Chord { @progression.chords()[position] }

pub fn Performance.chord(self) -> Chord { @chord_at(@position) }

// A chord that's used up still lasts until the next press.
pub fn Performance.is_change_due(self) -> Bool {
  if @pace.notes is some(notes) { return @count >= notes }
  @pace == :on_pause and @has_paused and @count > 0
}

fn Performance.following_position(self) -> Int { (@position + 1) % @progression.chords().size }

// The place in the progression that the next press will be played over.
pub fn Performance.coming_position(self) -> Int {
  if @is_change_due() { @following_position() } else { @position }
}

// What a pad would play if it were pressed now.
pub fn Performance.preview(self, pad: Pad) -> Pick {
  picker.pick(@last, pad, @chord_at(@coming_position()))
}

pub fn Performance.press(edit self, pad: Pad) -> Pick {
  claim result.pad == pad and result.chord == @chord() and @last == some(result)
  claim if old @last is some(before) { rules.are_kept(before, result) }
  claim result == old @preview(pad)

  picked = @preview(pad)
  if @is_change_due() { @skip_to_next_chord() }
  @count += 1
  @has_paused = false
  @last = picked
  picked
}

pub fn Performance.pause(edit self) { @has_paused = true }

pub fn Performance.set_pace(edit self, pace: Pace) { @pace = pace }

// However the chord is changed, the last note is remembered, so the rules hold across the change.
pub fn Performance.skip_to(edit self, position: Int) {
  require 0 <= position < @progression.chords().size
  claim identical(self, Performance { ..old self, position, count: 0 })

  @position = position
  @count = 0
}

pub fn Performance.skip_to_next_chord(edit self) { @skip_to(@following_position()) }

pub fn Performance.choose(edit self, progression: Progression) {
  claim @last == old @last

  self = Performance { progression, pace: @pace, last: @last }
}

pub fn Performance.start_over(edit self) {
  self = Performance { progression: @progression, pace: @pace }
}
