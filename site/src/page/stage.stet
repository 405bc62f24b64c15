// The canvas, and the pointer and the keys that work on it.
import browser
import shading { vec2 }
import extra/gestures { Motion }
import extra/zoomable/buttons
import ./bench
import ./eyepiece { most_zoom }

var pointers = gestures.Pointers()

pub view Stage() {
  <div class="stage">
    <canvas
      role="img"
      aria-label="Red onion skin under a microscope. The arrow keys move your tool, and Space uses it."
      tabindex="0"
      class.looking={bench.student.tool == :look}
      on.mount={bench.attach(element)}
      on.pointerdown={press(event)}
      on.pointermove={move(event)}
      on.pointerup={lift(event)}
      on.pointercancel={lift(event)}
      on.wheel.prevent={bench.move_view(gestures.wheel(event, always_zooms: true))}
      on.keydown={press_key(event)}
      on.keyup={if event.key == " " { bench.lift() }}
      on.blur={bench.lift()}
    ></canvas>
    <buttons.Buttons
      can_zoom_in={bench.viewer.zoom.scale < most_zoom}
      can_zoom_out={bench.viewer.zoom.scale > 1.0}
      on.zoom={zoom_by(value)}
    />
    if bench.has_gpu == false {
      <p class="alert" role="alert">"This page needs WebGPU."</p>
    } else if bench.caption is some(caption) {
      <p class="caption">
        <span role="status">{caption}</span><small>"Touch the slide to take over."</small>
      </p>
    }
  </div>
}

// A second finger makes it a pinch, and no longer a use of the tool.
fn press(event: PointerEvent) {
  if event.button != 0 { return }
  @pointers.press(event)
  bench.point_at(event.x, event.y)
  if @pointers.count() == 1 { bench.press() } else { bench.lift() }
}

fn move(event: PointerEvent) {
  if @pointers.move(event) is some(motion)
      and (bench.student.tool == :look or motion.pointer_count > 1) {
    bench.move_view(motion)
  }

  bench.point_at(event.x, event.y)
}

fn lift(event: PointerEvent) {
  @pointers.lift(event)
  bench.lift()
}

fn press_key(event: KeyEvent) {
  match event.key {
    "ArrowLeft" => bench.nudge(vec2(-4, 0))
    "ArrowRight" => bench.nudge(vec2(4, 0))
    "ArrowUp" => bench.nudge(vec2(0, -4))
    "ArrowDown" => bench.nudge(vec2(0, 4))
    " " => if not bench.student.is_down {
      bench.nudge(vec2(0, 0))
      bench.press()
    }
    else => return
  }

  event.prevent_default()
}

fn zoom_by(scale: F64) {
  bench.move_view(Motion { x: bench.viewer.width / 2.0, y: bench.viewer.height / 2.0, scale })
}
