// When a press of the mouse, a finger or Space uses the tool. doubt.stet says which tools each
// doubt holds back.
import shading { Vec2 }
import extra/gestures
import ../draw/eyepiece { Eyepiece }
import ../sim/doubt { holds_back }
import ../sim/hand { Tool }
import ./bench
import ./player
import ./soaking
import ./student { is_held_back }

// How long the second finger of a pinch has to land.
const pinch_delay = 300ms

// A lone finger that may yet be the first of a pinch, and so hasn't used the tool. `trail` has the
// pixels where it's been, and the first three fields are as they were when it landed.
data Finger {
  tool: Tool,
  slide_number: Int,
  viewer: Eyepiece,
  trail: List<(F64, F64)>,
  has_waited: Bool = false,
}

var pointers = gestures.Pointers()
var undecided: Finger? = none

// Every press begins here. It ends any lesson, and returns whether the press may go on.
fn take_over() -> Bool {
  was_teaching = bench.is_teaching
  bench.take_over()
  not (was_teaching and is_held_back(:lessons_tool))
}

// Every press that counts ends here. Without a GPU the slide isn't drawn, so nobody could have
// aimed.
fn use_tool() {
  if player.has_gpu != true { return }
  if student.hand.tool != :look {
    soaking.stop()
    bench.resume()
  }

  student.press()
}

// ## The keys

pub fn press_space() {
  if student.hand.is_down or not take_over() { return }
  was_hidden = student.is_out_of_sight()

  // This brings the tool into view.
  student.nudge(Vec2.zero())
  if not (was_hidden and is_held_back(:out_of_sight)) { use_tool() }
}

pub fn press_arrow(by: Vec2) {
  bench.take_over()
  student.nudge(by)
}

// ## The pointer

// A mouse or a pen uses the tool at once. A second finger makes it a pinch, and no longer a use of
// the tool.
pub fn press(event: PointerEvent) {
  if event.button != 0 { return }
  @pointers.press(event)
  @undecided = none
  may_go_on = take_over()
  student.lift()
  student.point_at(event.x, event.y)
  if @pointers.count() > 1 or not may_go_on { return }
  if event.touch { wait_for_pinch(event.x, event.y) } else { use_tool() }
}

pub fn move(event: PointerEvent) {
  motion = @pointers.move(event)

  // A move that's too short to be a drag still counts if it leaves the picture.
  is_dragged =
    motion is not none or (@pointers.count() > 0 and not student.viewer.has_pixel(event.x, event.y))

  // A mouse that only hovers mustn't drag a tool that a key or a finger is holding down.
  if not is_dragged and student.hand.is_down { return }
  if motion is some(moved) and (student.hand.tool == :look or moved.pointer_count > 1) {
    bench.move_view(moved)
  }

  student.point_at(event.x, event.y)
  if is_dragged and @undecided is some(finger) {
    decide(Finger { ..finger, trail: finger.trail + [(event.x, event.y)] })
  }
}

// A finger that's still undecided was a tap.
pub fn lift(event: PointerEvent) {
  @pointers.lift(event)
  if event.touch and @undecided.take() is some(finger) { replay(finger) }
  student.lift()
}

pub fn cancel(event: PointerEvent) {
  @pointers.cancel(event)
  @undecided = none
  student.lift()
}

// ## A finger that may be the first of a pinch

action wait_for_pinch(x: F64, y: F64) {
  restart if running

  @undecided = Finger {
    tool: student.hand.tool,
    slide_number: bench.slide_number,
    viewer: student.viewer,
    trail: [(x, y)],
  }

  await sleep(pinch_delay)
  if @undecided is some(finger) { decide(Finger { ..finger, has_waited: true }) }
}

fn decide(finger: Finger) {
  is_resting = finger.trail.size == 1
  if not finger.has_waited or (is_resting and holds_back(:resting_finger, finger.tool)) {
    @undecided = finger
  } else {
    @undecided = none
    replay(finger)
  }
}

// Presses where the finger landed, and follows its trail. It doesn't use a tool that was picked up
// after it landed, or touch a later slide.
fn replay(finger: Finger) {
  if finger.tool != student.hand.tool or finger.slide_number != bench.slide_number { return }
  if finger.viewer != student.viewer and is_held_back(:moved_view) { return }
  for k, (x, y) in finger.trail {
    student.point_at(x, y)
    if k == 0 { use_tool() }
  }
}
