// The page's state, and the loop that steps the world and draws it.
import browser
import gpu
import graphics
import shading { Vec2 }
import extra/gestures { Motion }
import ../draw/eyepiece { Eyepiece }
import ../draw/scene
import ../figures/accounts { Account, accounts_of }
import ../figures/cell_watch { CellWatch }
import ../figures/readings { Reading, Tally }
import ../sim/drop { Solution }
import ../sim/grid
import ../sim/hand { Hand, Tool }
import ../sim/lesson { Lesson }
import ../sim/world { SlideNumber, World, slide_after, steps_per_second }
import ./soaking

const steps_between_readings = 6

// A soak runs the slide this many times as fast, if there's time.
const soaking_speed = 4

pub var has_gpu: Bool? = none
pub var student = Hand()
pub var viewer = Eyepiece {}
pub var is_paused = false
pub var census: List<Tally> = []
pub var accounts: List<Account> = []
pub var reading: Reading? = none

// How full the watched cell has been, oldest first.
pub var history: List<Int> = []
pub var slide_number: SlideNumber = 1
var screen: HTMLCanvasElement? = none

// The pixel where the pointer last was, which may be off the picture.
var pointer = (0.0, 0.0)
var teacher: Lesson? = Lesson()

// The hand whose tool is lit.
pub live active: Hand = @teacher?.hand else @student
pub live caption: Text? = @teacher?.scene()?.caption

pub live can_soak = @active.tool.liquid is not none
  and @census.any(tally => tally.condition != :broken and tally.count > 0)

// ## Controls

pub fn attach(canvas: HTMLCanvasElement) { @screen = canvas }

pub fn start_lesson() {
  mount_fresh_slide()
  (@teacher, @student, @is_paused) = (Lesson(), Hand(), false)
}

// The student is handed whichever tool the lesson was using, since that's the one that's lit.
fn take_over() {
  if @teacher.take() is some(ended) { @student.tool = ended.hand.tool }
}

// Ends any lesson, and returns whether the press may go on to use the tool. A broken cell can't be
// mended, so it mayn't use a needle or a flame that the student never picked up.
pub fn take_over_by_press() -> Bool {
  is_harmful = @teacher is some(teaching) and teaching.hand.tool is :needle | :flame
  take_over()
  not is_harmful
}

pub fn pick_up(tool: Tool) {
  take_over()
  @student.lift()
  @student.tool = tool
}

pub fn set_strength(millimolar: Size) {
  take_over()
  @student.millimolar = millimolar
}

pub fn toggle_pause() { @is_paused = not @is_paused }

pub fn mount_fresh_slide() {
  soaking.stop()
  @slide_number = slide_after(@slide_number)
  @student.withdraw()
  if @teacher is not none { @teacher = Lesson() }
}

pub fn move_view(motion: Motion) {
  take_over()
  var moved = copy @viewer
  moved.follow(motion)
  change_view(moved)
}

// This moves the slide under the pointer, so it ends a scratch.
fn change_view(viewer: Eyepiece) {
  if viewer == @viewer { return }
  @viewer = viewer
  if @student.tool == :needle { @student.lift() }
}

// The hand goes the way that the pointer went, but only while that's on the picture.
pub fn point_at(x: F64, y: F64) {
  (from_x, from_y) = replace(edit @pointer, (x, y))
  (from, to) = (@viewer.place_at(from_x, from_y), @viewer.place_at(x, y))
  @student.leave()
  for place in @viewer.part_in_sight([from, to]) { @student.move_to(place) }
  if @viewer.has_pixel(x, y) { @student.move_to(to) } else { @student.leave() }
}

// A key can't fetch back a tool that's being held off the picture, and go on using it.
pub fn nudge(by: Vec2) {
  take_over()
  if @student.place is none { @student.lift() }
  @student.move_to(@viewer.nudge(@student.place, by))
}

// Without a GPU the slide isn't drawn, so nobody could have aimed.
pub fn press() {
  if @has_gpu != true { return }
  if @student.tool != :look {
    soaking.stop()
    @is_paused = false
  }

  @student.press()
}

// A zoom may have left the needle out of sight, and then this only brings it into view.
pub fn press_by_key() {
  is_hidden = @student.place is some(place) and @viewer.part_in_sight([place]).is_empty()
  nudge(Vec2.zero())
  if @student.tool != :needle or not is_hidden { press() }
}

pub fn lift() { @student.lift() }

// A pipette that's still held down would go on dripping beside the soak's.
pub fn start_soak() {
  liquid = @active.tool.liquid else return
  take_over()
  @student.lift()
  soaking.start(Solution { liquid, millimolar: @student.millimolar })
  @is_paused = false
}

// ## Running

// A browser may take its GPU away, as after a long sleep, and then have none for a while.
task find_gpu {
  loop {
    @has_gpu = await gpu.start()
    if @has_gpu == true {
      await gpu.lost()
      @has_gpu = none
    }

    await sleep(2s)
  }
}

// The world keeps nothing on the GPU, so it only has to wait while there's none.
task play {
  restart on @slide_number

  var world = World(@slide_number), watch = CellWatch(world)
  take_readings(world, watch)
  var last_frame = await Window.next_frame(), steps_due = 0.25
  loop {
    now = await Window.next_frame()
    seconds = (now - replace(edit last_frame, now)) / 1000.0
    canvas = @screen else continue
    if @has_gpu != true { continue }

    // A hidden tab gets no frames, so the gap is limited.
    if not @is_paused {
      steps_due = min(steps_due + seconds * F64(steps_per_second), 3.25)
    }

    deadline = Clock.monotonic() + time_to_hurry(seconds)
    while steps_due >= 1.0 {
      step(edit world, edit watch)
      steps_due -= 1.0
      for _ in 1..soaking_speed {
        if not soaking.is_running or Clock.monotonic() > deadline { break }
        step(edit world, edit watch)
      }
    }

    // A pause may come between two readings.
    has_turned = @student.place is some(place) and watch.turn_to(world, place)
    if has_turned or @is_paused { take_readings(world, watch) }
    show(canvas, world, watch.watched)
  }
}

// How much of a frame may go on a soak's extra steps. A slow machine has to go on answering the
// student, but where it's the drawing that's slow, half of a frame is little missed.
fn time_to_hurry(frame_seconds: F64) -> Duration {
  Duration.from_ms(max((frame_seconds * 500.0).to_int_clamped(), 25))
}

fn step(edit world: World, edit watch: CellWatch) {
  teach(edit world, edit watch)
  @student.step(edit world)
  soaking.step(edit world, @slide_number)
  world.step()
  if world.steps % steps_between_readings == 0 {
    watch.record(world)
    take_readings(world, watch)
  }
}

fn teach(edit world: World, edit watch: CellWatch) {
  var teaching = @teacher else return
  teaching.step(edit world)
  @teacher = teaching
  playing = teaching.scene() else return mount_fresh_slide()

  if playing.tool.liquid is none and teaching.hand.steps_held == 1 {
    _ = watch.turn_to(world, playing.place)
  }

  (subject, scale) = if playing.is_close_up { (lesson.close_up, 2.6) } else { (grid.middle, 1.0) }
  @viewer.glide_toward(subject, scale)
}

fn take_readings(world: World, watch: CellWatch) {
  @census = readings.census(world.slide.cells)
  @accounts = accounts_of(world.slide)
  @reading = Reading(world, watch.watched)
  @history = watch.history()
  soaking.count_settled(world.slide.cells)
}

fn show(canvas: HTMLCanvasElement, world: World, watched: Int) {
  graphics.resize_to_display(canvas)
  change_view(Eyepiece {
    ..@viewer,
    width: F64(canvas.client_width),
    height: F64(canvas.client_height),
  })

  var hands: List<Hand> = [@active]
  if soaking.pipette() is some(pipette) { hands.insert(0, pipette) }
  scene.draw(canvas, world, hands, watched, @viewer.camera())
}
