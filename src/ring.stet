// Tells patches that overlap on a pixel from those that only meet there.
//
// Paint reaches a little past a patch, so two that meet both paint the pixels along their border,
// and adding both would leave a dark line. So each patch notes which points of a small ring around
// the pixel's center are in it. Patches that only meet have different points.
import math { tau }
import vectors { Vec2 }

// One bit for each point, in order around the ring.
pub type Ring = u32
pub const whole: Ring = 0xffff_ffff
pub const empty: Ring = 0
const point_count = 32

// In pixels. A patch that paints a pixel from a tenth away still has a quarter of its ring, and
// that reaches deeper into it than the twentieth by which its border may be off.
pub const radius = 0.16

// Edges with different names are split differently, so their patches may overlap in a sliver. That
// crosses the ring twice, and has at most this many points.
const sliver_points = 6

// None is level with the center or diagonal from it, since edges often are.
const offsets: List<Vec2<F64>> = List.filled_by(point_count, i => {
  angle = (F64(i) + 0.5) * tau / F64(point_count)
  vectors.vec2(angle.cos(), angle.sin()) * radius
})

// The corners are measured from the pixel's center.
pub fn in_triangle(a: Vec2<F64>, b: Vec2<F64>, c: Vec2<F64>) -> Ring {
  if a.cross(b) + b.cross(c) + c.cross(a) > 0 {
    beside(a, b) & beside(b, c) & beside(c, a)
  } else {
    beside(b, a) & beside(c, b) & beside(a, c)
  }
}

// The points on one side of a line. Swapping its ends only changes signs, so the triangles on its
// two sides never share a point.
fn beside(from: Vec2<F64>, to: Vec2<F64>) -> Ring {
  (area, side) = (from.cross(to), to - from)
  if area * area > radius * radius * side.length_squared() {
    return if area > 0 { whole } else { empty }
  }

  var points = empty
  for i, offset in offsets {
    if area + side.cross(offset) > 0 { points |= u32(1) << i }
  }

  points
}

// Whether a patch has more than a sliver of some points.
pub fn overlaps(patch: Ring, points: Ring) -> Bool { (patch & points).count_ones() > sliver_points }

// Whether a patch has the point in the middle of the longest run of some points. Of patches that
// fit together, just one does.
pub fn has_middle(patch: Ring, points: Ring) -> Bool {
  claim if patch == whole and points != empty { result }

  var inner = points
  for _ in 0..point_count / 2 {
    narrower = inner & inner.rotate_left(1) & inner.rotate_right(1)
    if narrower == empty { break }
    inner = narrower
  }

  lowest = inner & (~inner +% 1)
  (patch & lowest) != empty
}
