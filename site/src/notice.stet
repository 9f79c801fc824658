// Says when the line can't be kept, or couldn't be read back.
must not panic

import ./keeper { Trouble }

table sentence(trouble: Trouble) -> Str {
  :refused    => "Your line isn't being kept. Save MIDI still works."
  :unreadable => "The line that was kept couldn't be read."
}

pub view Notice() {
  if keeper.trouble is some(trouble) { <p class="trouble" role="alert">{sentence(trouble)}</p> }
}
