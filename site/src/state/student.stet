// The student's hand, and the view that it's aimed through.
import shading { Vec2 }
import extra/gestures { Motion }
import ../draw/eyepiece { Eyepiece }
import ../sim/doubt { Doubt, holds_back }
import ../sim/hand { Hand, Tool }
import ../sim/world { World }

pub var hand = Hand()
pub var viewer = Eyepiece {}

// The pixel where the pointer last was, which may be off the picture.
var pointer = (0.0, 0.0)

// ## The hand

pub fn start_over() { @hand = Hand() }

pub fn set_tool(tool: Tool) { @hand.tool = tool }

pub fn set_strength(millimolar: Size) { @hand.millimolar = millimolar }

pub fn press() { @hand.press() }

pub fn lift() { @hand.lift() }

pub fn withdraw() { @hand.withdraw() }

pub fn step(edit world: World) { @hand.step(edit world) }

pub fn is_held_back(doubt: Doubt) -> Bool { holds_back(doubt, @hand.tool) }

// ## Aiming it

// The hand goes the way that the pointer went, but only while that's on the picture.
pub fn point_at(x: F64, y: F64) {
  (from_x, from_y) = replace(edit @pointer, (x, y))
  (from, to) = (@viewer.place_at(from_x, from_y), @viewer.place_at(x, y))

  // The keys or a zoom may have left the hand elsewhere. It comes off the slide first, so that it
  // scratches nothing on its way to where the pointer's path begins.
  @hand.leave()
  for place in @viewer.part_in_sight([from, to]) { @hand.move_to(place) }

  // It ends under the pointer. If that's off the picture, it has no place, and so uses no tool.
  if @viewer.has_pixel(x, y) { @hand.move_to(to) } else { @hand.leave() }
}

// Moves the hand as a key does, and the view with it. A key can't fetch back a tool that's being
// held off the picture, and go on using it.
pub fn nudge(by: Vec2) {
  if @hand.place is none { @hand.lift() }
  @hand.move_to(@viewer.nudge(@hand.place, by))
}

pub fn is_out_of_sight() -> Bool {
  @hand.place is some(place) and @viewer.part_in_sight([place]).is_empty()
}

// ## The view

pub fn move_view(motion: Motion) {
  var moved = copy @viewer
  moved.follow(motion)
  change_view(moved)
}

pub fn resize_view(width: F64, height: F64) { change_view(Eyepiece { ..@viewer, width, height }) }

fn change_view(viewer: Eyepiece) {
  if viewer == @viewer { return }
  @viewer = viewer
  if is_held_back(:moved_view) { @hand.lift() }
}

// This is the lesson's, so the student isn't pressing.
pub fn glide_view(place: Vec2, scale: F64) { @viewer.glide_toward(place, scale) }
