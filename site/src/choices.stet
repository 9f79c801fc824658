// The controls for choosing chords, and how they're played.
must not panic

import ./chooser
import ./gestures { Jump }
import ./left_hand { Style }
import ./my_song
import ./performance { Pace, Performance }
import ./progressions { Preset }
import ./song_field

pub view ChordBar(shown: Performance) {
  <div class="chord-bar">
    <Choices title="Pick your chords">
      for preset in Preset.all {
        <Choice
          is_chosen={shown.progression == :preset(preset)}
          on.choose={chooser.choose(:preset(preset))}
        >
          {preset.title}
        </Choice>
      }
      <SongChoice is_chosen={shown.progression is :song(_)}/>
    </Choices>
    <ChordStrip shown={shown}/>
  </div>
}

view SongChoice(is_chosen: Bool) {
  fn choose() {
    if my_song.last_used is some(song) { chooser.choose(:song(song)) } else { song_field.open() }
  }

  <div class="own">
    <Choice is_chosen={is_chosen} on.choose={choose()}>"My song"</Choice>
    <button
      class="plain edit"
      class.unused={my_song.last_used is none}
      on.click={song_field.open()}
    >
      "Edit"
    </button>
  </div>
}

// A song's chords take at least this many pixels each, with the gap, and scroll if they don't fit.
const chord_width = 73

view ChordStrip(shown: Performance) {
  task follow {
    run while shown.progression is :song(_)
    restart on shown.progression, shown.position

    Window.scroll("strip", chord_width * shown.position, 0)
  }

  <div
    id="strip"
    class="strip"
    class.song={shown.progression is :song(_)}
    role="group"
    aria-label="The chords, in order"
    style.--chord-width="{chord_width}px"
  >
    <div class="track">
      for position, chord in shown.progression.chords() key position {
        is_current = position == shown.position
        <button
          class="plain chord"
          class.following={not is_current and position == shown.following_position()}
          class.coming={not is_current and position == shown.coming_position()}
          aria-current={is_current}
          on.click={chooser.skip_to(shown.progression, position)}
        >
          <span class="symbol" style.--letters={chord.symbol.char_count()}>{chord.symbol}</span>
          if is_current and shown.pace.notes is some(notes) {
            <span class="pips">
              for pip in 0..notes { <i class.used={pip < shown.count}></i> }
            </span>
          }
        </button>
      }
    </div>
  </div>
}

pub view OctaveChoices(lit: Jump?) {
  <div class="octave">
    <Choices title="Jump with Z or X">
      for jump in Jump.all { <OctaveButton jump={jump} is_lit={lit == jump}/> }
    </Choices>
  </div>
}

view OctaveButton(jump: Jump, is_lit: Bool) {
  <button
    class="plain choice"
    aria-pressed={is_lit}
    on.click={chooser.toggle_jump(jump)}
    // A browser clicks a button again and again while Enter is held on it.
    on.keydown.enter={if event.repeat { event.prevent_default() }}
  >
    {jump.label}
  </button>
}

pub view PaceChoices(chosen: Pace) {
  <div class="pace">
    <Choices title="Next chord after">
      for pace in Pace.all {
        <Choice is_chosen={pace == chosen} on.choose={chooser.set_pace(pace)}>{pace.label}</Choice>
      }
    </Choices>
    <p>"Or press Space, or tap any chord."</p>
  </div>
}

pub view LeftHandChoices(chosen: Style) {
  <div class="accompaniment">
    <Choices title="Bass under your notes">
      for style in Style.all {
        <Choice is_chosen={style == chosen} on.choose={chooser.set_style(style)}>
          {style.label}
        </Choice>
      }
    </Choices>
  </div>
}

view Choices(title: Str, children: view()) {
  <div class="choices" role="group" aria-label={title}>
    <h2>{title}</h2>
    children()
  </div>
}

view Choice(is_chosen: Bool, on.choose, children: view()) {
  <button class="plain choice" aria-pressed={is_chosen} on.click={on.choose()}>children()</button>
}
