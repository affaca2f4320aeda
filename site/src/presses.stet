// Drops the second half of a double click or tap, if the first put something else under the
// pointer. Stet does that for a button that replaces a button, but not for a slider or the canvas.
import browser

// A press is a repeat if it begins this soon after a click, and this near to it.
const repeat_time = 300ms
const repeat_pixels = 24.0

data Click { control: Element, x: F64, y: F64 }

var recent_click: Click? = none

// Whether the latest press is being dropped.
pub var is_dropping = false

// These listeners hear each event before the element that it's for.
pub fn drop_repeats() {
  document.on_pointerdown(event => {
    @is_dropping = @recent_click is some(click) and is_stray_repeat(event, click)
    if @is_dropping { drop(event) }
  }, capture: true)

  document.on_pointerup(event => if @is_dropping { drop(event) }, capture: true)

  // Something that goes as it's pressed, as a tryout does, never gets its click.
  document.on_mousedown(event => hear(event), capture: true)
  document.on_click(event => hear(event), capture: true)
}

fn hear(event: MouseEvent) {
  // A key's click has no count, and no spot.
  if event.detail == 0 { return }
  if @is_dropping { return drop(event) }
  control = control_of(event.target_element) else return
  remember(Click { control, x: event.client_x, y: event.client_y })
}

action remember(click: Click) {
  restart if running

  @recent_click = click

  // The click's own work comes first, so that a slow device doesn't use up the time on that.
  await sleep(0ms)
  await sleep(repeat_time)
  @recent_click = none
}

fn is_stray_repeat(press: browser.PointerEvent, click: Click) -> Bool {
  if (press.client_x - click.x).hypot(press.client_y - click.y) > repeat_pixels { return false }

  // Anything but a button may just have been scrolled along, as a row of the shop is.
  if not click.control.matches("button") { return not click.control.is_connected }

  // A button may have come back, as "Send away" does on the next card.
  not click.control.is_equal_node(control_of(document.element_from_point(click.x, click.y)))
}

// A button is the same button, whatever becomes of its words and its icon.
fn control_of(element: Element?) -> Element? { element?.closest("button") else element }

fn drop(event: Event) {
  event.prevent_default()
  event.stop_propagation()
}
