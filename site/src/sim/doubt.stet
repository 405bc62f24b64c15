// Which tools wait for a surer press. A broken cell can't be mended, and the needle breaks one at
// once, so any doubt holds it back.
import ./hand { Tool }

// Why the student may not have meant to use the tool on what's under it.
pub type Doubt =
  // The lesson was holding the tool, and the student never picked it up.
  | lessons_tool
  // A zoom or a resize has moved the slide under the pointer since it was pressed.
  | moved_view
  // Space was pressed with the tool out of sight.
  | out_of_sight
  // A finger is down but hasn't moved, so it may yet be the first of a slow pinch.
  | resting_finger

pub table holds_back(doubt: Doubt, tool: Tool) -> Bool {
  _             | :needle => true
  :lessons_tool | :flame  => true
  _             | _       => false
}
