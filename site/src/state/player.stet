// The loop that steps the world and draws it, and the GPU that it waits for.
import browser
import gpu
import graphics
import ../draw/scene
import ../figures/cell_watch { CellWatch }
import ../sim/hand { Hand }
import ../sim/world { World, steps_per_second }
import ./bench
import ./panel
import ./soaking
import ./student

const steps_between_readings = 6

// A soak runs the slide this many times as fast, if there's time.
const soaking_speed = 4

// The loop starts this far into a step. At 60 frames a second a frame is half of a step, so from 0
// each step would fall due just as a frame came, and the least jitter would put it off to the next.
const head_start = 0.25

// A hidden tab gets no frames, and a slow machine gets few. The slide doesn't try to catch up.
const most_steps_per_frame = 3.0

// This is none until the browser has answered, and again for a while if the GPU is lost.
pub var has_gpu: Bool? = none
var screen: HTMLCanvasElement? = none

pub fn attach(canvas: HTMLCanvasElement) { @screen = canvas }

// A browser may take its GPU away, as after a long sleep, and then have none for a while.
task find_gpu {
  loop {
    @has_gpu = await gpu.start()
    if @has_gpu == true {
      await gpu.lost()
      @has_gpu = none
    }

    await sleep(2s)
  }
}

// The world keeps nothing on the GPU, so it only has to wait while there's none.
task play {
  restart on bench.slide_number

  var world = World(bench.slide_number), watch = CellWatch(world)
  take_readings(world, watch)
  var last_frame = await Window.next_frame(), steps_due = head_start
  loop {
    now = await Window.next_frame()
    seconds = (now - replace(edit last_frame, now)) / 1000.0
    canvas = @screen else continue
    if @has_gpu != true { continue }

    if not bench.is_paused {
      steps_due =
        min(steps_due + seconds * F64(steps_per_second), most_steps_per_frame + head_start)
    }

    deadline = Clock.monotonic() + time_to_hurry(seconds)
    while steps_due >= 1.0 {
      step(edit world, edit watch)
      steps_due -= 1.0
      for _ in 1..soaking_speed {
        if not soaking.is_running or Clock.monotonic() > deadline { break }
        step(edit world, edit watch)
      }
    }

    // A pause may come between two readings.
    has_turned = student.hand.place is some(place) and watch.turn_to(world, place)
    if has_turned or bench.is_paused { take_readings(world, watch) }
    show(canvas, world, watch.watched)
  }
}

// How much of a frame may go on a soak's extra steps. A slow machine has to go on answering the
// student, but where it's the drawing that's slow, half of a frame is little missed.
fn time_to_hurry(frame_seconds: F64) -> Duration {
  Duration.from_ms(max((frame_seconds * 500.0).to_int_clamped(), 25))
}

fn step(edit world: World, edit watch: CellWatch) {
  bench.teach(edit world, edit watch)
  student.step(edit world)
  soaking.step(edit world, bench.slide_number)
  world.step()
  if world.steps % steps_between_readings == 0 {
    watch.record(world)
    take_readings(world, watch)
  }
}

fn take_readings(world: World, watch: CellWatch) {
  panel.refresh(world, watch)
  soaking.count_settled(world.slide.cells)
}

fn show(canvas: HTMLCanvasElement, world: World, watched: Int) {
  graphics.resize_to_display(canvas)
  student.resize_view(F64(canvas.client_width), F64(canvas.client_height))
  var hands: List<Hand> = [bench.active]
  if soaking.pipette() is some(pipette) { hands.insert(0, pipette) }
  scene.draw(canvas, world, hands, watched, student.viewer.camera())
}
