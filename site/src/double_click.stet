// A double click's first half closes the gallery, and its second would land on what was under it.
import browser
import ./point { Point }

const stray_ms = 500.0
const stray_pixels = 30.0

// Where and when a finger or a button was last let go, unless a key has been pressed since.
var latest_release: PointerEvent? = none
var closing_release: PointerEvent? = none
var was_press_stray = false

pub fn note_press(event: PointerEvent) { @was_press_stray = is_stray(event) }
pub fn note_release(event: PointerEvent) { @latest_release = event }
pub fn note_gallery_closed() { @closing_release = @latest_release }

// Whether this press is to do nothing. It goes by the events' own times, since the page may be busy
// opening a foam.
pub fn is_stray(press: PointerEvent) -> Bool {
  closing = @closing_release else return false
  press.time_stamp - closing.time_stamp <= stray_ms
    and place_of(press).distance_to(place_of(closing)) <= stray_pixels
}

fn place_of(event: PointerEvent) -> Point { Point { x: event.client_x, y: event.client_y } }

// These hear each event before any button does, even in a dialog.
pub fn watch() {
  document.on_keydown(_ => @latest_release = none, capture: true)
  document.on_mousedown(event => drop_if_stray(event), capture: true)
  document.on_click(event => drop_if_stray(event), capture: true)
}

// A click that a key makes has a `detail` of 0.
fn drop_if_stray(event: MouseEvent) {
  if not @was_press_stray or event.detail == 0 { return }
  event.prevent_default()
  event.stop_propagation()
}
