// Which part of the slide the canvas shows.
import shading { Camera2d, Vec2, vec2 }
import extra/gestures { Motion }
import extra/zoomable/zoom { Extent, Zoom }
import ../sim/grid
import ../sim/polygon

pub const most_zoom = 8.0

// The picture has the coverslip, and a little of the glass around it.
const margin = 6.0
const picture = grid.size + 2.0 * margin

// The width and the height are the canvas's, in the pixels that pointer events use.
pub data Eyepiece { width: F64 = 1.0, height: F64 = 1.0, zoom: Zoom = Zoom() }

fn Eyepiece.extents(self) -> (Extent, Extent) {
  fit = min(@width / F64(picture.x), @height / F64(picture.y))
  (Extent(@width, F64(picture.x) * fit), Extent(@height, F64(picture.y) * fit))
}

// The place on the slide that's drawn at a pixel.
pub fn Eyepiece.place_at(self, x: F64, y: F64) -> Vec2 {
  (across, down) = @extents()
  right = zoom.point_at(x, @zoom.x, @zoom.scale, across)
  below = zoom.point_at(y, @zoom.y, @zoom.scale, down)
  vec2(F32(right), F32(below)) * picture - margin
}

pub fn Eyepiece.camera(self) -> Camera2d {
  top_left = @place_at(0.0, 0.0)
  Camera2d { top_left, size: @place_at(@width, @height) - top_left }
}

pub fn Eyepiece.has_pixel(self, x: F64, y: F64) -> Bool { 0.0 <= x < @width and 0.0 <= y < @height }

// The part of a line that's in sight. That's where it starts and then places along it, or nothing.
pub fn Eyepiece.part_in_sight(self, line: [Vec2]) -> List<Vec2> {
  Camera2d { top_left, size } = @camera()
  corners = [vec2(0, 0), vec2(1, 0), vec2(1, 1), vec2(0, 1)].map(corner => top_left + corner * size)
  var part: List<Vec2> = line
  for side in polygon.sides(corners) { part = polygon.clip(part, side) }
  part
}

pub fn Eyepiece.follow(edit self, motion: Motion) {
  (across, down) = @extents()
  @zoom.follow(motion, across, down, most_zoom)
}

// Where a key takes the tool, which starts on a whole square. The view goes along, to keep the tool
// away from its edges.
pub fn Eyepiece.nudge(edit self, from: Vec2?, by: Vec2) -> Vec2 {
  Camera2d { top_left, size } = @camera()
  middle = (top_left + size / 2.0).map(shading.round)
  place = ((from else middle) + by).max(Vec2.zero()).min(grid.size)
  in_sight = place.max(top_left + size * 0.15).min(top_left + size * 0.85)
  shift = ((in_sight - place) / size).to_f64()
  if in_sight != place {
    @follow(Motion { x: 0.0, y: 0.0, dx: shift.x * @width, dy: shift.y * @height })
  }

  place
}

// Goes a small part of the way to a view of a place.
pub fn Eyepiece.glide_toward(edit self, place: Vec2, scale: F64) {
  goal = ((place + margin) / picture).to_f64()
  @zoom = Zoom(eased(@zoom.scale, scale), eased(@zoom.x, goal.x), eased(@zoom.y, goal.y))
}

fn eased(from: F64, to: F64) -> F64 {
  if (to - from).abs() < 0.001 { to } else { from + (to - from) * 0.05 }
}
