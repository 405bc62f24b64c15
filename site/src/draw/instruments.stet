// The tool in the hand, which stays the same size on the screen however far the slide is zoomed.
import shading { Rgb, Vec2, rgb, sin, smoothstep, vec2, white }
import ../sim/hand { Hand, steps_between_drops }
import ./marks { Mark }

const ink = rgb(0.02, 0.012, 0.03)

// A tool lies along `axis` from its tip. The axis's length is the unit that tools are measured in.
data Pose { tip: Vec2, axis: Vec2 }

pub fn marks(hand: Hand, unit: F32, seconds: F32) -> List<Mark> {
  tip = hand.place else return []
  leaning = Pose { tip, axis: vec2(0.42, -0.91) * unit }
  match hand.tool {
    :brine => pipette(leaning, hand, rgb(0.16, 0.65, 0.74))
    :syrup => pipette(leaning, hand, rgb(0.87, 0.5, 0.1))
    :water => pipette(leaning, hand, rgb(0.45, 0.6, 1.0))
    :needle => needle(leaning)
    :flame => flame(Pose { tip, axis: vec2(sin(seconds * 11.0) * 0.08, -1) * unit }, hand.is_down)
    :look => []
  }
}

fn Pose.part(self, from: F32, to: F32, radii: Vec2, color: Rgb, outline: F32 = 0.85) -> Mark {
  Mark {
    from: @tip + @axis * from,
    to: @tip + @axis * to,
    radii: radii * @axis.length(),
    fill: color.opaque(),
    rim: ink.with_alpha(outline),
    rim_width: 0.18 * @axis.length(),
  }
}

// The bulb is squeezed for each drop.
fn pipette(pose: Pose, hand: Hand, liquid: Rgb) -> List<Mark> {
  since_drop = if hand.is_down {
    hand.steps_held % steps_between_drops
  } else {
    steps_between_drops
  }

  refilled = smoothstep(0, F32(steps_between_drops), F32(since_drop))
  glint = Pose { ..pose, tip: pose.tip - pose.axis.perpendicular() * 0.4 }
  [
    pose.part(0, 0.8, vec2(0.75, 0.25) * refilled, liquid),
    pose.part(1.1, 14, vec2(0.3, 1.15), rgb(0.85, 0.88, 0.92)),
    pose.part(1.2, 10, vec2(0.14, 0.68), liquid, outline: 0),
    glint.part(7, 12.5, vec2(0.06, 0.16), white, outline: 0),
    pose.part(15, 19, vec2(1.2, 1.45 + refilled * 0.45), rgb(0.5, 0.07, 0.04)),
    glint.part(17, 19.3, vec2(0.1, 0.3), rgb(0.9, 0.4, 0.3), outline: 0),
  ]
}

fn needle(pose: Pose) -> List<Mark> {
  [
    pose.part(0, 10, vec2(0.05, 0.36), rgb(0.7, 0.74, 0.8)),
    pose.part(11.5, 22, vec2(0.8, 1.05), rgb(0.42, 0.2, 0.07)),
    pose.part(9.5, 11.5, vec2(0.6, 0.85), rgb(0.8, 0.6, 0.2)),
  ]
}

fn flame(pose: Pose, is_lit: Bool) -> List<Mark> {
  sized = Pose { ..pose, axis: pose.axis * if is_lit { 1.0 } else { 0.55 } }
  [
    sized.part(0, 6, vec2(2, 0.1), rgb(1, 0.2, 0.01), outline: 0.3),
    sized.part(-0.3, 3.8, vec2(1.4, 0.1), rgb(1, 0.7, 0.1), outline: 0),
    sized.part(-0.7, 1.4, vec2(0.8, 0.1), rgb(1, 1, 0.8), outline: 0),
  ]
}
