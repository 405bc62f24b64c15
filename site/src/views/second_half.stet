// The second half of a double click or tap that closed a dialog does nothing, whatever it lands on.
//
// The page is drawn in a `GuardedMain`, which covers its buttons and sliders. If you add
// - a dialog, draw it as a `GuardedDialog`.
// - something else that covers the page until it's dismissed, give it `data-counts-as-dialog`.
// - a handler of `on.pointerdown`, have it do nothing if `is_second_half`.
import browser
import widgets/dialog

// How soon after the first half it comes, and how near.
const most_milliseconds = 500.0
const most_pixels = 30.0

// Where and when a press was let go, and how many dialogs were open until then.
data Click { x: F64 = 0.0, y: F64 = 0.0, time: F64 = 0.0, open_count: Int = 0 }

// The latest click or tap that wasn't a second half, and whether the latest press is one.
var first = Click {}
var is_dropping = false

pub view GuardedMain(children: view(), ...main) {
  <main ... on.mount={listen()} on.pointerdown={note_press(event)} on.pointerup={note_lift(event)}>
    children()
  </main>
}

// A pointerdown inside a dialog doesn't bubble up to <main>, so the dialog has to note it.
pub view GuardedDialog(on.close, children: view(), ...dialog) {
  <dialog.Dialog ... on.close={on.close()} on.pointerdown={note_press(event)}>
    children()
  </dialog.Dialog>
}

// This goes by the events' own times, since a busy page may hear of them late.
pub fn is_second_half(event: PointerEvent) -> Bool {
  count_open() < @first.open_count
    and event.time_stamp - @first.time <= most_milliseconds
    and (event.client_x - @first.x).hypot(event.client_y - @first.y) <= most_pixels
}

fn count_open() -> Int {
  Window.find("dialog[open], [data-counts-as-dialog]", "class").size
}

fn note_press(event: PointerEvent) { @is_dropping = is_second_half(event) }

fn note_lift(event: PointerEvent) {
  if @is_dropping { return }
  @first = Click {
    x: event.client_x,
    y: event.client_y,
    time: event.time_stamp,
    open_count: count_open(),
  }
}

// These hear each event before any control does. They can't judge a press themselves, since the
// times of the browser's own events don't follow a test's clock.
fn listen() {
  // A press in Stet's own question, such as Clear all's, never reaches `note_press`. So every press
  // starts as one that counts, or it would be dropped along with the one before.
  window.on_pointerdown(_ => @is_dropping = false, capture: true)

  // The mouse moves a slider by its mousedown. A click that's made by a key has no `detail`.
  window.on_mousedown(event => if @is_dropping { drop(event) }, capture: true)
  window.on_click(event => if @is_dropping and event.detail > 0 { drop(event) }, capture: true)

  // A finger moves one by its touchstart. Listening for that over the whole page would make every
  // finger wait to scroll, so this covers just the sliders that the page starts with.
  for slider in document.query_selector_all("input[type=range]") {
    slider.on_touchstart(event => if @is_dropping { drop(event) }, passive: false)
  }
}

fn drop(event: Event) {
  event.prevent_default()
  event.stop_propagation()
}
