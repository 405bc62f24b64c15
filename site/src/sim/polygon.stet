// A polygon is a list of corners, which run clockwise on the screen.
import shading { Vec2 }

// The points whose dot product with `inward` is over `offset`.
pub data HalfPlane { inward: Vec2, offset: F32 }

pub fn HalfPlane.through(point: Vec2, toward: Vec2) -> HalfPlane {
  inward = toward.normalize_or_zero()
  HalfPlane { inward, offset: inward.dot(point) }
}

// How far inside a point is. It's negative outside.
pub fn HalfPlane.depth_of(self, point: Vec2) -> F32 { @inward.dot(point) - @offset }

pub fn sides(corners: [Vec2]) -> List<HalfPlane> {
  List.filled_by(
    corners.size,
    k => HalfPlane.through(corners[k], (next(corners, k) - corners[k]).perpendicular()),
  )
}

pub fn next(corners: [Vec2], k: Int) -> Vec2 { corners[(k + 1) % corners.size] }

pub fn previous(corners: [Vec2], k: Int) -> Vec2 { corners[(k + corners.size - 1) % corners.size] }

pub fn area(corners: [Vec2]) -> F32 {
  var doubled: F32 = 0
  for k, corner in corners {
    doubled += (corner - corners[0]).cross(next(corners, k) - corner)
  }

  doubled / 2.0
}

pub fn perimeter(corners: [Vec2]) -> F32 {
  var length: F32 = 0
  for k, corner in corners { length += (next(corners, k) - corner).length() }
  length
}

pub fn center(corners: [Vec2]) -> Vec2 {
  var sum = Vec2.zero()
  for corner in corners { sum += corner }
  sum / F32(corners.size)
}

// The part of a convex polygon that's inside a half plane.
pub fn clip(corners: [Vec2], kept: HalfPlane) -> List<Vec2> {
  var clipped = List<Vec2>()
  for k, from in corners {
    to = next(corners, k)
    (from_depth, to_depth) = (kept.depth_of(from), kept.depth_of(to))
    if from_depth >= 0.0 { clipped.push(from) }
    if from_depth * to_depth < 0.0 {
      clipped.push(from.mix(to, from_depth / (from_depth - to_depth)))
    }
  }

  clipped
}

// Points that are evenly spaced along the sides.
pub fn spaced_points(corners: [Vec2], count: Size) -> List<Vec2> {
  spacing = perimeter(corners) / F32(count)
  List.filled_by(count, k => point_along(corners, F32(k) * spacing))
}

fn point_along(corners: [Vec2], distance: F32) -> Vec2 {
  var left = distance
  for k, corner in corners {
    side = next(corners, k) - corner
    if left < side.length() { return corner + side * (left / side.length()) }
    left -= side.length()
  }

  corners[0]
}
