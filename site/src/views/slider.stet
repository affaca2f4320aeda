// The browser's slider, made safe to scroll past. Left to itself, it takes a value as soon as a
// finger lands on it, before anyone can tell whether that finger is scrolling.
import browser
import ../presses

// A finger that has moved less than this many pixels may still be tapping.
const slack = 8.0

// `resting` has where the finger landed, and the value that it'll set if it turns out to be a tap.
type Finger = away | resting(x: F64, y: F64, tapped: Int?) | dragging | ignored

pub view Slider(setting: Int, on.set: Int, ...input) {
  var finger = Finger.away

  fn follow_fingers(slider: HTMLInputElement) {
    // A touch that lands on a page that's still gliding only stops it, and can't be canceled. Nor
    // can one that lands where nothing listens, so the row listens, for the sake of near misses.
    row = slider.parent_element else panic("a slider is on the page")
    row.on_touchstart(event => {
      if event.target?.as<HTMLInputElement>() != slider { return }
      is_meant = event.cancelable and not presses.is_dropping
      @finger = match event.target_touches {
        [touch] if is_meant => :resting(touch.client_x, touch.client_y, none)
        else => :ignored
      }
    })

    slider.on_touchmove(event => {
      (:resting(x, y, _), [touch]) = (@finger, event.target_touches) else return
      (across, down) = ((touch.client_x - x).abs(), (touch.client_y - y).abs())
      if across.hypot(down) < slack { return }
      @finger = if across > down { :dragging } else { :ignored }
    })

    // The browser has taken the finger over to scroll, though its slider goes on following it.
    slider.on_pointercancel(_ => if @finger != :away { @finger = :ignored })
    slider.on_touchend(event => lift(event))
    slider.on_touchcancel(event => lift(event))
  }

  fn lift(event: TouchEvent) {
    if @finger is :resting(_, _, some(tapped)) and event.type == "touchend" { on.set(tapped) }
    if event.target_touches.is_empty() { @finger = :away }
  }

  fn propose(proposed: Int, event: Event?) {
    if @finger is :away | :dragging { return on.set(proposed) }
    if @finger is :resting(x, y, _) { @finger = :resting(x, y, proposed) }

    // The thumb has already jumped to the finger.
    if event?.target?.as<HTMLInputElement>() is some(slider) { slider.value = "{setting}" }
  }

  <input
    type="range"
    value={setting}
    on.mount={follow_fingers(element)}
    on.input={propose(value, browser.event_of(event.handle))}
    ...
  />
}
