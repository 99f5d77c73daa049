// A slow, plain account of what a patch is, which shares no code with the renderer. Its lengths are
// in millimeters, and its color channels are numbered from red.
import vectors { Vec2, vec2 }
import ./mesh { Edge, Patch, Place }

fn millimeters(place: Place) -> Vec2<F64> { vec2(F64(place.x), F64(place.y)) / 1e6 }

// De Casteljau's construction.
fn along(edge: Edge, t: F64) -> Vec2<F64> {
  a = millimeters(edge.start.place).mix(millimeters(edge.start_handle), t)
  b = millimeters(edge.start_handle).mix(millimeters(edge.end_handle), t)
  c = millimeters(edge.end_handle).mix(millimeters(edge.end.place), t)
  a.mix(b, t).mix(b.mix(c, t), t)
}

fn corner_weights(u: F64, v: F64) -> [F64; 4] {
  [(1 - u) * (1 - v), u * (1 - v), u * v, (1 - u) * v]
}

pub fn position(patch: Patch, u: F64, v: F64) -> Vec2<F64> {
  var sum = along(patch.edge(0), u) * (1 - v) + along(patch.edge(1), v) * u
  sum += along(patch.edge(2), 1 - u) * v + along(patch.edge(3), 1 - v) * (1 - u)
  for i, weight in corner_weights(u, v) { sum -= millimeters(patch.sides[i].corner.place) * weight }
  sum
}

// The sRGB level, from 0 to 255.
pub fn level(patch: Patch, u: F64, v: F64, channel: Int) -> F64 {
  var light = 0.0
  for i, weight in corner_weights(u, v) {
    value = F64((Int(patch.sides[i].corner.color) >> (16 - 8 * channel)) & 255) / 255
    light += weight
      * if value <= 0.04045 { value / 12.92 } else { ((value + 0.055) / 1.055).pow(2.4) }
  }

  255 * if light <= 0.0031308 { 12.92 * light } else { 1.055 * light.pow(1 / 2.4) - 0.055 }
}

// Looks for a spot of the patch that's at `target`, by Newton's method from (u, v).
pub fn reaches(patch: Patch, target: Vec2<F64>, u: F64, v: F64) -> Bool {
  var spot = vec2(u, v)
  for _ in 0..12 {
    here = position(patch, spot.x, spot.y)
    miss = target - here
    if miss.length() < 1e-9 { return 0 <= spot.x <= 1 and 0 <= spot.y <= 1 }
    by_u = (position(patch, spot.x + 1e-7, spot.y) - here) / 1e-7
    by_v = (position(patch, spot.x, spot.y + 1e-7) - here) / 1e-7
    spot += vec2(miss.cross(by_v), by_u.cross(miss)) / by_u.cross(by_v)
  }

  false
}
