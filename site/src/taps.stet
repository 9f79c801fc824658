// How a pointer presses a button. This listens to the whole page, so it covers the libraries'
// buttons too.
//
// A browser sends no click for a tap while another finger is down. So this clicks a button as a
// finger lifts from it, and leaves out the browser's own click.
//
// Space presses the button that has the focus, so a pointer never leaves that on one.
must not panic

import browser
import ./keyboard
import ./song_field

// A finger may wobble this many pixels, even over a button's edge.
const wobble = 10.0

// Where a finger or a pen landed on a button that it hasn't left.
data Landing { button: HTMLElement, x: F64, y: F64 }

var landings = Map<Int, Landing>()

// Whether the pointer that last lifted was a finger or a pen that has had its click.
var has_clicked = false

task listen {
  window.on_pointerdown(event => land(event), capture: true)
  window.on_pointermove(event => slide(event), capture: true)
  window.on_pointerup(event => lift(event), capture: true)
  window.on_pointercancel(event => _ = @landings.swap_remove(event.pointer_id), capture: true)
  window.on_click(event => drop_second_click(event), capture: true)

  // A browser would give the button the focus next.
  window.on_mousedown(event => if button_at(event) is not none { event.prevent_default() })
  await until false
}

fn button_at(event: Event) -> HTMLElement? {
  event.target_element?.closest("button")?.as<HTMLElement>()
}

fn land(event: browser.PointerEvent) {
  button = button_at(event) else return
  if song_field.is_open { button.blur() } else { keyboard.take_focus() }

  // A mouse always gets its click, and a pad plays as it's touched.
  if event.pointer_type == "mouse" or event.button != 0 or button.matches(".pad") { return }
  @landings[event.pointer_id] = Landing { button, x: event.client_x, y: event.client_y }

  // The mouse events that follow a tap would go to whatever it has brought under the finger.
  event.prevent_default()
}

fn slide(event: browser.PointerEvent) {
  landing = @landings.get(event.pointer_id) else return
  (x, y, box) = (event.client_x, event.client_y, landing.button.get_bounding_client_rect())
  is_inside = box.left <= x <= box.right and box.top <= y <= box.bottom
  is_near = (x - landing.x).abs() <= wobble and (y - landing.y).abs() <= wobble
  if not (is_inside or is_near) { _ = @landings.swap_remove(event.pointer_id) }
}

fn lift(event: browser.PointerEvent) {
  slide(event)
  landing = @landings.swap_remove(event.pointer_id)
  @has_clicked = landing is not none
  if landing is some(tap) { click(tap.button) }
}

action click(button: HTMLElement) {
  overlap if running

  await button.click()
}

// A click that comes from a key, or from `click`, has a count of 0.
fn drop_second_click(event: browser.PointerEvent) {
  if @has_clicked and event.detail > 0 {
    event.prevent_default()
    event.stop_propagation()
  }
}
