// The buttons for the recording, and the invitation that shows until something has been played.
import icons { Icon }
import widgets/toasts
import ./keyboard
import ./midi
import ./player
import ./replay
import ./undo

fn save_midi() {
  Files.download(Files.from_bytes("eight-keys.mid", "audio/midi", midi.file(player.whole_line())))
}

task offer_undo {
  run while undo.is_possible

  if await toasts.show_with_button("Your line was cleared.", "Undo") { undo.bring_back() }
}

pub view Toolbar() {
  is_empty = player.recorded.cues.is_empty()

  <div class="tools">
    <button
      class="ghost small replay"
      disabled={is_empty and not replay.is_playing}
      on.click={if replay.is_playing { replay.stop() } else { player.play_back() }}
    >
      if replay.is_playing {
        <Icon name={icons.square}/>
        "Stop"
      } else {
        <Icon name={icons.play}/>
        "Play it back"
      }
    </button>
    <button class="ghost small" disabled={is_empty} on.click={save_midi()}>
      <Icon name={icons.download}/>
      "Save MIDI"
    </button>
    <button class="ghost small" disabled={is_empty} on.click={undo.start_over()}>
      <Icon name={icons.rotate_ccw}/>
      "Start over"
    </button>
  </div>
}

pub view Invitation() {
  <div class="invitation">
    <h2>"You bring the rhythm. It finds the notes."</h2>
    <p class="with-keys">
      "Mash "
      for pad, letter in keyboard.letters key pad { <kbd class="pad-{pad}">{letter}</kbd> }
      " or 1 to 8, in any rising or falling shape."
    </p>
    <p class="with-touch">"Tap or slide along the eight colored keys, in any shape."</p>
    <button class="primary" on.click={player.play_demo()}>
      <Icon name={icons.play}/>"Show me"
    </button>
  </div>
}
