// The soak that's under way, or how the last one ended.
import ../results/soak { Ending, Progress, Soak }
import ../rules/cell { Cell }
import ../sim/drop { Solution }
import ../sim/hand { Hand }
import ../sim/world { SlideNumber, World }
import ./row_store

// A soak has no progress until its cells are first counted. One that's stopped has no ending.
pub type Phase = idle | running(soak: Soak, progress: Progress?) | ended(Ending)

pub var phase = Phase.idle
pub live is_running = @phase is :running(_, _)

pub fn start(solution: Solution) { @phase = :running(Soak(solution), none) }

// This also takes away what's said of a soak that has ended.
pub fn stop() { @phase = :idle }

pub fn step(edit world: World, slide_number: SlideNumber) {
  :running(soak, progress) = @phase else return
  var stepped = soak
  ending = stepped.step(edit world, slide_number)
  @phase = if ending is some(it) { :ended(it) } else { :running(stepped, progress) }
  if ending is some(:settled(row)) { row_store.add_from_soak(row) }
}

pub fn count_settled(cells: [Cell]) {
  if @phase is :running(soak, _) { @phase = :running(soak, soak.progress(cells)) }
}

// The hand that holds the soak's pipette.
pub fn pipette() -> Hand? {
  if @phase is :running(soak, _) { soak.hand } else { none }
}
