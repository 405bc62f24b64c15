// The page's state, and the loop that steps the world and draws it.
import browser
import gpu
import graphics
import extra/gestures { Motion }
import ../draw/scene
import ../figures/accounts { Account, accounts_of }
import ../figures/cell_watch { CellWatch }
import ../figures/readings { Reading, Tally }
import ../sim/drop { Solution }
import ../sim/grid
import ../sim/hand { Hand, Tool }
import ../sim/lesson { Lesson }
import ../sim/world { SlideNumber, World, slide_after, steps_per_second }
import ./soaking
import ./student

const steps_between_readings = 6

// A soak runs the slide this many times as fast, if there's time.
const soaking_speed = 4

pub var has_gpu: Bool? = none
pub var is_paused = false
pub var census: List<Tally> = []
pub var accounts: List<Account> = []
pub var reading: Reading? = none

// How full the watched cell has been, oldest first.
pub var history: List<Int> = []
pub var slide_number: SlideNumber = 1
var screen: HTMLCanvasElement? = none
var teacher: Lesson? = Lesson()

pub live is_teaching = @teacher is not none

// The hand whose tool is lit.
pub live active: Hand = @teacher?.hand else student.hand
pub live caption: Text? = @teacher?.scene()?.caption

pub live can_soak = @active.tool.liquid is not none
  and @census.any(tally => tally.condition != :broken and tally.count > 0)

// ## Controls

pub fn attach(canvas: HTMLCanvasElement) { @screen = canvas }

pub fn start_lesson() {
  mount_fresh_slide()
  student.start_over()
  (@teacher, @is_paused) = (Lesson(), false)
}

// The student is handed whichever tool the lesson was using, since that's the one that's lit.
pub fn take_over() {
  if @teacher.take() is some(ended) { student.set_tool(ended.hand.tool) }
}

pub fn pick_up(tool: Tool) {
  take_over()
  student.lift()
  student.set_tool(tool)
}

pub fn set_strength(millimolar: Size) {
  take_over()
  student.set_strength(millimolar)
}

pub fn move_view(motion: Motion) {
  take_over()
  student.move_view(motion)
}

pub fn toggle_pause() { @is_paused = not @is_paused }

pub fn resume() { @is_paused = false }

pub fn mount_fresh_slide() {
  soaking.stop()
  @slide_number = slide_after(@slide_number)
  student.withdraw()
  if @is_teaching { @teacher = Lesson() }
}

// A pipette that's still held down would go on dripping beside the soak's.
pub fn start_soak() {
  liquid = @active.tool.liquid else return
  take_over()
  student.lift()
  soaking.start(Solution { liquid, millimolar: student.hand.millimolar })
  @is_paused = false
}

// ## Running

// A browser may take its GPU away, as after a long sleep, and then have none for a while.
task find_gpu {
  loop {
    @has_gpu = await gpu.start()
    if @has_gpu == true {
      await gpu.lost()
      @has_gpu = none
    }

    await sleep(2s)
  }
}

// The world keeps nothing on the GPU, so it only has to wait while there's none.
task play {
  restart on @slide_number

  var world = World(@slide_number), watch = CellWatch(world)
  take_readings(world, watch)
  var last_frame = await Window.next_frame(), steps_due = 0.25
  loop {
    now = await Window.next_frame()
    seconds = (now - replace(edit last_frame, now)) / 1000.0
    canvas = @screen else continue
    if @has_gpu != true { continue }

    // A hidden tab gets no frames, so the gap is limited.
    if not @is_paused {
      steps_due = min(steps_due + seconds * F64(steps_per_second), 3.25)
    }

    deadline = Clock.monotonic() + time_to_hurry(seconds)
    while steps_due >= 1.0 {
      step(edit world, edit watch)
      steps_due -= 1.0
      for _ in 1..soaking_speed {
        if not soaking.is_running or Clock.monotonic() > deadline { break }
        step(edit world, edit watch)
      }
    }

    // A pause may come between two readings.
    has_turned = student.hand.place is some(place) and watch.turn_to(world, place)
    if has_turned or @is_paused { take_readings(world, watch) }
    show(canvas, world, watch.watched)
  }
}

// How much of a frame may go on a soak's extra steps. A slow machine has to go on answering the
// student, but where it's the drawing that's slow, half of a frame is little missed.
fn time_to_hurry(frame_seconds: F64) -> Duration {
  Duration.from_ms(max((frame_seconds * 500.0).to_int_clamped(), 25))
}

fn step(edit world: World, edit watch: CellWatch) {
  teach(edit world, edit watch)
  student.step(edit world)
  soaking.step(edit world, @slide_number)
  world.step()
  if world.steps % steps_between_readings == 0 {
    watch.record(world)
    take_readings(world, watch)
  }
}

fn teach(edit world: World, edit watch: CellWatch) {
  var teaching = @teacher else return
  teaching.step(edit world)
  @teacher = teaching
  playing = teaching.scene() else return mount_fresh_slide()

  if playing.tool.liquid is none and teaching.hand.steps_held == 1 {
    _ = watch.turn_to(world, playing.place)
  }

  (subject, scale) = if playing.is_close_up { (lesson.close_up, 2.6) } else { (grid.middle, 1.0) }
  student.glide_view(subject, scale)
}

fn take_readings(world: World, watch: CellWatch) {
  @census = readings.census(world.slide.cells)
  @accounts = accounts_of(world.slide)
  @reading = Reading(world, watch.watched)
  @history = watch.history()
  soaking.count_settled(world.slide.cells)
}

fn show(canvas: HTMLCanvasElement, world: World, watched: Int) {
  graphics.resize_to_display(canvas)
  student.resize_view(F64(canvas.client_width), F64(canvas.client_height))
  var hands: List<Hand> = [@active]
  if soaking.pipette() is some(pipette) { hands.insert(0, pipette) }
  scene.draw(canvas, world, hands, watched, student.viewer.camera())
}
