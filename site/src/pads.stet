// The eight small keys. The row hears the pointer, so that a finger can slide from one to the next.
must not panic

import ./gestures { Pad, pad_count }
import ./keyboard
import ./picker { Pick }
import ./player
import ./speaker { Speaker }
import ./stage

fn pad_at(event: PointerEvent) -> Pad {
  (event.x / event.width * F64(pad_count)).floor().to_int_clamped(0, pad_count - 1)
}

fn put_down(event: PointerEvent) {
  claim if event.button == 0 { Speaker.strike(:right) called }

  if event.button == 0 { player.press(:pointer(event.id), pad_at(event)) }
}

fn slide(event: PointerEvent) {
  pad = stage.held.get(:player(:pointer(event.id)))?.pad else return
  if pad != pad_at(event) { player.press(:pointer(event.id), pad_at(event)) }
}

// Enter and screen readers click a button without any pointer going down.
fn play_by_enter(pad: Pad) {
  claim Speaker.strike(:right) called

  player.press(:keyboard("Enter"), pad)
  player.lift(:keyboard("Enter"))
}

// `previews` has what each pad would play next.
pub view Pads(previews: [Pick], down: [Pick]) {
  <div
    class="pads"
    role="group"
    aria-label="Eight keys, from low to high"
    on.pointerdown={put_down(event)}
    on.pointermove={slide(event)}
    on.pointerup={player.lift(:pointer(event.id))}
    on.pointercancel={player.lift(:pointer(event.id))}
    on.contextmenu={event.prevent_default()}
  >
    for next in previews key next.pad {
      <button
        class="plain pad pad-{next.pad}"
        class.down={down.any(pick => pick.pad == next.pad)}
        aria-label="Key {next.pad + 1}"
        on.click={if event.click_count == 0 { play_by_enter(next.pad) }}
      >
        <small>{next.chord.name_of(next.note)}</small>
        <b>{keyboard.letters[next.pad]}</b>
      </button>
    }
  </div>
}
