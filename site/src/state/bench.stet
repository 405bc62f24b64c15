// Which slide is mounted, whether it's paused, and whether the lesson or the student has it. The
// page's buttons come here.
import extra/gestures { Motion }
import ../figures/cell_watch { CellWatch }
import ../sim/drop { Solution }
import ../sim/grid
import ../sim/hand { Hand, Tool }
import ../sim/lesson { Lesson }
import ../sim/world { SlideNumber, World, slide_after }
import ./panel
import ./soaking
import ./student

pub var slide_number: SlideNumber = 1
pub var is_paused = false
var teacher: Lesson? = Lesson()

pub live is_teaching = @teacher is not none
pub live caption: Text? = @teacher?.scene()?.caption

// The hand whose tool is lit.
pub live active: Hand = @teacher?.hand else student.hand
pub live can_soak = @active.tool.liquid is not none and panel.has_unbroken_cell

// ## The slide

pub fn mount_fresh_slide() {
  soaking.stop()
  @slide_number = slide_after(@slide_number)
  student.withdraw()
  if @is_teaching { @teacher = Lesson() }
}

pub fn toggle_pause() { @is_paused = not @is_paused }

pub fn resume() { @is_paused = false }

// ## The lesson

pub fn start_lesson() {
  mount_fresh_slide()
  student.start_over()
  (@teacher, @is_paused) = (Lesson(), false)
}

// Takes the lesson one step on, if it's playing. At its end it starts over on a fresh slide.
pub fn teach(edit world: World, edit watch: CellWatch) {
  var teaching = @teacher else return
  teaching.step(edit world)
  @teacher = teaching
  playing = teaching.scene() else return mount_fresh_slide()

  if playing.tool.liquid is none and teaching.hand.steps_held == 1 {
    _ = watch.turn_to(world, playing.place)
  }

  (subject, scale) = if playing.is_close_up { (lesson.close_up, 2.6) } else { (grid.middle, 1.0) }
  student.glide_view(subject, scale)
}

// The student is handed whichever tool the lesson was using, since that's the one that's lit.
pub fn take_over() {
  if @teacher.take() is some(ended) { student.set_tool(ended.hand.tool) }
}

// ## Controls that take over from the lesson

pub fn pick_up(tool: Tool) {
  take_over()
  student.lift()
  student.set_tool(tool)
}

pub fn set_strength(millimolar: Size) {
  take_over()
  student.set_strength(millimolar)
}

pub fn move_view(motion: Motion) {
  take_over()
  student.move_view(motion)
}

// A pipette that's still held down would go on dripping beside the soak's.
pub fn start_soak() {
  liquid = @active.tool.liquid else return
  take_over()
  student.lift()
  soaking.start(Solution { liquid, millimolar: student.hand.millimolar })
  @is_paused = false
}
