// The field that the player types their song's chords in.
import widgets/dialog
import ./chooser
import ./chords { Quality }
import ./keyboard
import ./my_song
import ./player
import ./songs { Refusal, most_chords }

pub var is_open = false

pub fn open() {
  player.stop_playing()
  @is_open = true
}

fn close() {
  @is_open = false
  keyboard.take_focus()
}

fn sentence(refusal: Refusal) -> Text {
  match refusal {
    :not_a_chord(word) => "“{word}” isn't a chord."
    :wrong_count(0) => "A song has 1 to {most_chords} chords."
    :wrong_count(count) => "A song has 1 to {most_chords} chords, and this has {count}."
  }
}

pub view SongField() {
  var text: Text = my_song.last_used?.text else ""
  var refusal: Refusal? = none

  fn use_chords() {
    chooser.use_song(@text) catch why {
      @refusal = why
      return
    }

    close()
  }

  // A click outside doesn't close this, so a slip can't throw away what's been typed.
  <dialog.AlertDialog aria-label="My song" on.close={close()}>
    <form on.submit={use_chords()}>
      <label>
        "Type or paste your chords"
        <textarea
          value={edit @text}
          placeholder="G D/F# Em7 Cadd9"
          aria-describedby="chord-help"
          aria-invalid={@refusal is not none}
          autofocus
          autocapitalize="off"
          autocorrect="off"
          spellcheck="false"
        ></textarea>
      </label>
      if @refusal is some(refusal) { <p class="refusal" role="alert">{sentence(refusal)}</p> }
      <footer>
        <button class="primary">"Use these chords"</button>
        <button type="button" on.click={close()}>"Cancel"</button>
      </footer>
      <Help/>
    </form>
  </dialog.AlertDialog>
}

view Help() {
  kinds = Quality.all.filter(it => it != :major).map(it => it.suffix.replace("♭", "b"))

  <div id="chord-help" class="help">
    <p>
      "A chord is a letter from A to G, with a # or b if it needs one. Leave it plain, or add a kind:"
    </p>
    <p class="kinds">{kinds.join(", ")}</p>
    <p>"A slash sets the bass, as in D/F#. Part the chords with spaces, commas, hyphens or |."</p>
  </div>
}
