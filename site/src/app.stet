// The toasts keep this from being `must not panic`. So the files that hear a press, or draw what it
// played, each have that line, which also covers all that they import and call.
must only panic explicitly

import widgets/toasts
import ./choices { ChordBar, LeftHandChoices, OctaveChoices, PaceChoices }
import ./chooser
import ./demo
import ./gestures { pad_count }
import ./keeper
import ./kept
import ./keyboard
import ./leaving
import ./my_song
import ./notes
import ./notice { Notice }
import ./pads { Pads }
import ./performance { Performance }
import ./piano { Piano }
import ./player
import ./replay
import ./roll { Roll }
import ./song_field { SongField }
import ./speaker { Speaker, WebAudio }
import ./stage
import ./taps
import ./threads { Threads }
import ./toolbar { Invitation, Toolbar }
import ./undo
import ./why { Why }

with Speaker = WebAudio {}

// Only Start over has a performance forget its last note. The demo does that to a copy.
claim never uses Performance.start_over except [undo.start_over, demo.cues]
claim never uses undo.start_over except [Toolbar]

// Only Start over, Undo and the page's opening swap the line for another.
claim never uses player.switch_to except [undo.start_over, undo.bring_back, keeper.reopen]

// Only a choice is handed the performance to change.
claim never uses player.make_choice except [
  chooser.choose,
  chooser.set_pace,
  chooser.set_style,
  chooser.toggle_jump,
  chooser.skip_to,
  chooser.skip_to_next_chord,
]

// Only the two octave buttons and their keys ask for a jump.
claim never uses Performance.toggle_jump except [chooser.toggle_jump]
claim never uses chooser.toggle_jump except [keyboard.key_down, choices.OctaveButton]

// A kept line is only taken up as the page opens, so no other tab can change this one.
claim never uses Storage except [keeper.open, keeper.save]
claim never uses Performance.at except [kept.read]
claim never uses kept.read except [keeper.open]
claim never uses keeper.open except [keeper.reopen]

// Only the field changes the player's song, once the page has opened with the one that was kept.
claim never uses my_song.set except [chooser.replace_song, keeper.reopen]
claim never uses chooser.replace_song except [chooser.use_song]
claim never uses chooser.use_song except [SongField]

// Timing stays in the player's hands. A note starts only on a press or in a replay, a press comes
// only from the keyboard or the pads, and a replay only from its two buttons. Stopping a replay
// counts as a use of `run`.
claim never uses Speaker.strike except [stage.strike]
claim never uses stage.strike except [player.sound, replay.run]
claim never uses player.sound except [player.press]
claim never uses player.press except [keyboard.key_down, Pads]
claim never uses keyboard.key_down except [Page]
claim never uses replay.run except [replay.start, replay.stop]
claim never uses replay.start except [player.play_back, player.play_demo]
claim never uses player.play_back except [Toolbar]
claim never uses player.play_demo except [Invitation]

// The notes near middle C come first, and the waits leave the page free to answer a press.
task prepare_sounds {
  all = List.filled_by(notes.highest - notes.lowest + 1, i => notes.lowest + i)
  for note in all.sorted_by(it => (it - notes.middle_c).abs()) {
    await sleep(10ms)
    Speaker.prepare(note)
  }
}

// A replay takes over the page for as long as it lasts.
live shown = replay.progress else player.progress

live trail = if replay.is_playing { replay.trail } else { player.recorded.trail }

live down = stage.held.values()

// A press follows the player's own last note, even during a replay.
live previews = List.filled_by(pad_count, pad => player.progress.preview(pad))

view Page() {
  <main
    id="instrument"
    tabindex="-1"
    on.keydown={if not song_field.is_open { keyboard.key_down(event) }}
    on.keyup={keyboard.key_up(event)}
  >
    <header>
      <h1>"Eight Keys, " <em>"Whole Piano"</em></h1>
      <Toolbar/>
    </header>
    <ChordBar shown={@shown}/>
    <OctaveChoices lit={player.progress.jump}/>
    if @trail.beads.is_empty() { <Invitation/> } else { <Roll trail={@trail}/> }
    <Piano chord={@shown.chord()} last={@shown.last} down={@down} left_notes={stage.left_notes}/>
    <Threads previews={@previews} last={@shown.last}/>
    <Notice/>
    <Pads previews={@previews} down={@down}/>
    <Why last={@shown.last}/>
    <PaceChoices chosen={player.progress.pace}/>
    <LeftHandChoices chosen={player.progress.style}/>
    if song_field.is_open { <SongField/> }
    <toasts.ToastList/>
  </main>
}
