// The second half of a double click or tap that closed a dialog does nothing, whatever it lands on.
import browser

// How soon after the first half it comes, and how near.
const most_milliseconds = 500.0
const most_pixels = 30.0

// Where and when a press was let go, and how many dialogs were open until then.
data Click { x: F64 = 0.0, y: F64 = 0.0, time: F64 = 0.0, open_count: Int = 0 }

// The latest click or tap that wasn't a second half, and whether the latest press is one.
var first = Click {}
var is_dropping = false

// This goes by the events' own times, since a busy page may hear of them late.
pub fn is_second_half(event: PointerEvent) -> Bool {
  count_open() < @first.open_count
    and event.time_stamp - @first.time <= most_milliseconds
    and (event.client_x - @first.x).hypot(event.client_y - @first.y) <= most_pixels
}

// The warning of a failed save lies over the slide too.
fn count_open() -> Int { Window.find("dialog[open], .save-warning", "class").size }

// A press doesn't leave a dialog, so one that can be behind another has to call this itself.
pub fn note_press(event: PointerEvent) { @is_dropping = is_second_half(event) }

pub fn note_lift(event: PointerEvent) {
  if @is_dropping { return }
  @first = Click {
    x: event.client_x,
    y: event.client_y,
    time: event.time_stamp,
    open_count: count_open(),
  }
}

// The slider goes by the mouse's button, and a button by the click. A click that's made by a key
// has no `detail`.
pub fn shield_controls() {
  window.on_pointerdown(_ => @is_dropping = false, capture: true)
  window.on_mousedown(event => if @is_dropping { drop(event) }, capture: true)
  window.on_click(event => if @is_dropping and event.detail > 0 { drop(event) }, capture: true)
}

// Only the slider needs this. Over the whole page, it would make a finger wait to scroll.
pub fn shield_from_touch(slider: HTMLElement) {
  slider.on_touchstart(event => if @is_dropping { drop(event) }, passive: false)
}

fn drop(event: Event) {
  event.prevent_default()
  event.stop_propagation()
}
