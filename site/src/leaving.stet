// What happens when the player leaves the window, or the page.
must not panic

import browser
import ./player
import ./replay
import ./speaker { Speaker }
import ./stage

// A key that's let go in another window is never reported.
task lift_on_leaving {
  loop {
    await Window.wait_for(["blur"])
    player.lift_all()
  }
}

// A browser may keep a page that's left, and wake it for Back. It then comes back as it would from
// a reload.
task follow_visits {
  window.on_pagehide(event => if event.persisted { go_away() })
  window.on_pageshow(event => if event.persisted { player.come_back() })
  await until false
}

// This isn't `player.fall_silent`, which would record that the keys and the bass ended now. As at a
// reload, they end halfway through the break.
fn go_away() {
  replay.stop()
  stage.lift_all()
  Speaker.hush()
}
