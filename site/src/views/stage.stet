// The canvas, which hands the pointer and the keys to presses.stet.
import browser
import shading { vec2 }
import extra/gestures { Motion }
import extra/zoomable/buttons
import ../draw/eyepiece { most_zoom }
import ../state/bench
import ../state/player
import ../state/presses
import ../state/student
import ./second_half { is_second_half }

pub view Stage() {
  <div class="stage">
    <canvas
      role="img"
      aria-label="Red onion skin under a microscope. The arrow keys move your tool, and Space uses it."
      tabindex="0"
      class.looking={student.hand.tool == :look}
      on.mount={player.attach(element)}
      on.pointerdown={if not is_second_half(event) { presses.press(event) }}
      on.pointermove={presses.move(event)}
      on.pointerup={presses.lift(event)}
      on.pointercancel={presses.cancel(event)}
      on.wheel.prevent={bench.move_view(gestures.wheel(event, always_zooms: true))}
      on.keydown={press_key(event)}
      on.keyup={if event.key == " " { student.lift() }}
      on.blur={student.lift()}
    ></canvas>
    <buttons.Buttons
      can_zoom_in={student.viewer.zoom.scale < most_zoom}
      can_zoom_out={student.viewer.zoom.scale > 1.0}
      on.zoom={zoom_by(value)}
    />
    if player.has_gpu == false {
      <p class="alert" role="alert">"This page needs WebGPU."</p>
    } else if bench.caption is some(caption) {
      <p class="caption">
        <span role="status">{caption}</span><small>"Touch the slide to take over."</small>
      </p>
    }
  </div>
}

fn press_key(event: KeyEvent) {
  match event.key {
    "ArrowLeft" => presses.press_arrow(vec2(-4, 0))
    "ArrowRight" => presses.press_arrow(vec2(4, 0))
    "ArrowUp" => presses.press_arrow(vec2(0, -4))
    "ArrowDown" => presses.press_arrow(vec2(0, 4))
    " " => if not event.repeat { presses.press_space() }
    else => return
  }

  event.prevent_default()
}

fn zoom_by(scale: F64) {
  bench.move_view(Motion { x: student.viewer.width / 2.0, y: student.viewer.height / 2.0, scale })
}
