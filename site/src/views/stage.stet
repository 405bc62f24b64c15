// The canvas, and the pointer and the keys that work on it.
import browser
import shading { vec2 }
import extra/gestures { Motion }
import extra/zoomable/buttons
import ../draw/eyepiece { Eyepiece, most_zoom }
import ../sim/hand { Tool }
import ../state/bench
import ../state/second_half { is_second_half }

// How long the second finger of a pinch has to land.
const pinch_delay = 300ms

// A lone finger that may yet be the first of a pinch, and so hasn't used the tool. `trail` has the
// pixels where it's been.
data Finger {
  tool: Tool,
  slide_number: Int,
  viewer: Eyepiece,
  trail: List<(F64, F64)>,
  has_waited: Bool = false,
}

var pointers = gestures.Pointers()
var undecided: Finger? = none

pub view Stage() {
  <div class="stage">
    <canvas
      role="img"
      aria-label="Red onion skin under a microscope. The arrow keys move your tool, and Space uses it."
      tabindex="0"
      class.looking={bench.student.tool == :look}
      on.mount={bench.attach(element)}
      on.pointerdown={press(event)}
      on.pointermove={move(event)}
      on.pointerup={lift(event)}
      on.pointercancel={cancel(event)}
      on.wheel.prevent={bench.move_view(gestures.wheel(event, always_zooms: true))}
      on.keydown={press_key(event)}
      on.keyup={if event.key == " " { bench.lift() }}
      on.blur={bench.lift()}
    ></canvas>
    <buttons.Buttons
      can_zoom_in={bench.viewer.zoom.scale < most_zoom}
      can_zoom_out={bench.viewer.zoom.scale > 1.0}
      on.zoom={zoom_by(value)}
    />
    if bench.has_gpu == false {
      <p class="alert" role="alert">"This page needs WebGPU."</p>
    } else if bench.caption is some(caption) {
      <p class="caption">
        <span role="status">{caption}</span><small>"Touch the slide to take over."</small>
      </p>
    }
  </div>
}

// A mouse or a pen uses the tool at once. A second finger makes it a pinch, and no longer a use of
// the tool.
fn press(event: PointerEvent) {
  if event.button != 0 or is_second_half(event) { return }
  @pointers.press(event)
  @undecided = none
  may_use_tool = bench.take_over_by_press()
  bench.lift()
  bench.point_at(event.x, event.y)
  if @pointers.count() > 1 or not may_use_tool { return }
  if event.touch { wait_for_pinch(event.x, event.y) } else { bench.press() }
}

action wait_for_pinch(x: F64, y: F64) {
  restart if running

  @undecided = Finger {
    tool: bench.student.tool,
    slide_number: bench.slide_number,
    viewer: bench.viewer,
    trail: [(x, y)],
  }

  await sleep(pinch_delay)
  if @undecided is some(finger) { decide(Finger { ..finger, has_waited: true }) }
}

// A prick can't be undone, so the needle goes on waiting for as long as the finger rests.
fn decide(finger: Finger) {
  if finger.has_waited and (finger.trail.size > 1 or finger.tool != :needle) {
    @undecided = none
    use_tool(finger)
  } else {
    @undecided = finger
  }
}

// A finger doesn't use a tool that was picked up after it landed, or touch a later slide. Nor
// does it prick what has come under it since.
fn use_tool(finger: Finger) {
  if finger.tool != bench.student.tool or finger.slide_number != bench.slide_number { return }
  if finger.tool == :needle and finger.viewer != bench.viewer { return }
  for k, (x, y) in finger.trail {
    bench.point_at(x, y)
    if k == 0 { bench.press() }
  }
}

fn move(event: PointerEvent) {
  motion = @pointers.move(event)

  // A move that's too short to be a drag still counts if it leaves the picture.
  is_dragged =
    motion is not none or (@pointers.count() > 0 and not bench.viewer.has_pixel(event.x, event.y))

  // A mouse that only hovers mustn't drag a needle that a key or a finger is holding down.
  if not is_dragged and bench.student.is_down { return }
  if motion is some(moved) and (bench.student.tool == :look or moved.pointer_count > 1) {
    bench.move_view(moved)
  }

  bench.point_at(event.x, event.y)
  if is_dragged and @undecided is some(finger) {
    decide(Finger { ..finger, trail: finger.trail + [(event.x, event.y)] })
  }
}

// A finger that's still undecided was a tap.
fn lift(event: PointerEvent) {
  @pointers.lift(event)
  if event.touch and @undecided.take() is some(finger) { use_tool(finger) }
  bench.lift()
}

fn cancel(event: PointerEvent) {
  @pointers.cancel(event)
  @undecided = none
  bench.lift()
}

fn press_key(event: KeyEvent) {
  match event.key {
    "ArrowLeft" => bench.nudge(vec2(-4, 0))
    "ArrowRight" => bench.nudge(vec2(4, 0))
    "ArrowUp" => bench.nudge(vec2(0, -4))
    "ArrowDown" => bench.nudge(vec2(0, 4))
    " " => if not event.repeat and not bench.student.is_down and bench.take_over_by_press() {
      bench.press_by_key()
    }
    else => return
  }

  event.prevent_default()
}

fn zoom_by(scale: F64) {
  bench.move_view(Motion { x: bench.viewer.width / 2.0, y: bench.viewer.height / 2.0, scale })
}
