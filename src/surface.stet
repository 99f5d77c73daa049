// What splitting needs of a patch: its position and color at any spot, and how far a flat piece can
// be from them. To go the other way, from a place to its spot, use a Shape.
import vectors { Vec2 }
import ./curve { Curve, Point }
import ./mesh { Patch }

// A spot on a patch. x goes from 0 to 1 along its first edge, and y along its second.
pub type Uv = Vec2<F64>

// The top and the bottom both run in the direction of x, and the left and the right in that of y.
pub data Surface { top: Curve, bottom: Curve, left: Curve, right: Curve }

pub fn Surface.new(patch: Patch, pixels_per_nanometer: F64) -> Surface {
  Surface {
    top: Curve(patch.edge(0), pixels_per_nanometer),
    right: Curve(patch.edge(1), pixels_per_nanometer),
    bottom: Curve(patch.edge(2).reversed(), pixels_per_nanometer),
    left: Curve(patch.edge(3).reversed(), pixels_per_nanometer),
  }
}

// Coons's formula. For the color, it comes to a bilinear blend of the corners.
pub fn Surface.at(self, uv: Uv) -> Point {
  between_top_and_bottom = @top.at(uv.x).mix(@bottom.at(uv.x), uv.y)
  between_left_and_right = @left.at(uv.y).mix(@right.at(uv.y), uv.x)
  between_corners = @top.start.mix(@top.end, uv.x).mix(@bottom.start.mix(@bottom.end, uv.x), uv.y)
  between_top_and_bottom + between_left_and_right - between_corners
}

// `distance` is in pixels, and `light` is for any one channel.
pub data Deviation { distance: F64, light: F64 }

// Bounds how far the surface is from any chord or triangle whose corners lie on it, between the
// parameters `low` and `high`. By Taylor's theorem that's (Suu w² + 2 Suv w h + Svv h²) / 8 for a
// box of w by h, with the largest second derivatives in the box. Sampling would miss an S-bend.
pub fn Surface.deviation(self, low: Uv, high: Uv) -> Deviation {
  size = high - low
  across = bend_between(@top, @bottom, low, high)
  down = bend_between(@left, @right, vectors.vec2(low.y, low.x), vectors.vec2(high.y, high.x))
  twist = @twist((low + high) / 2)
  most_twist = twist.at.length() + (across.twist_rate * size.x + down.twist_rate * size.y) / 2
  bends = across.acceleration * size.x * size.x + down.acceleration * size.y * size.y
  Deviation {
    distance: (bends + 2 * most_twist * size.x * size.y) / 8,
    light: twist.light.max_abs_component() * size.x * size.y / 4,
  }
}

// The mixed second derivative, Suv.
fn Surface.twist(self, uv: Uv) -> Point {
  across = @bottom.velocity(uv.x) - @top.velocity(uv.x)
  down = @right.velocity(uv.y) - @left.velocity(uv.y)
  across + down - (@top.start - @top.end - @bottom.start + @bottom.end)
}

// The largest Suu and Suuv in a box, where u runs along two opposite edges.
data Bend { acceleration: F64, twist_rate: F64 }

// Both are linear in each parameter, so they're largest at a corner of the box.
fn bend_between(near: Curve, far: Curve, low: Uv, high: Uv) -> Bend {
  var acceleration = 0.0, twist_rate = 0.0
  for u in [low.x, high.x] {
    first = near.acceleration(u).at
    last = far.acceleration(u).at
    twist_rate = max(twist_rate, (last - first).length_squared())
    for v in [low.y, high.y] {
      acceleration = max(acceleration, first.mix(last, v).length_squared())
    }
  }

  Bend { acceleration: acceleration.sqrt(), twist_rate: twist_rate.sqrt() }
}
