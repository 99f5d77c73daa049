// A patch's true shape, for what its triangles are too rough to tell. Lengths are in pixels.
import vectors { Vec2, vec2 }
import ./curve { Curve }
import ./mesh { Patch }
import ./surface { Surface, Uv }

// A cubic's coefficients, from the constant up.
type Cubic = [Vec2<F64>; 4]

// Coons's formula for the position, multiplied out, since it's needed at every pixel. There's a
// cubic in u for each power of v.
pub type Shape { rows: [Cubic; 4], nanometer: F64 }

pub fn Shape.new(patch: Patch, pixels_per_nanometer: F64) -> Shape {
  whole = Surface(patch, pixels_per_nanometer)
  (top, bottom) = (cubic_of(whole.top), cubic_of(whole.bottom))
  (left, right) = (cubic_of(whole.left), cubic_of(whole.right))
  var rows = [[Vec2<F64>.zero(); 4]; 4]
  for i in 0..4 { (rows[0][i], rows[1][i]) = (top[i], bottom[i] - top[i]) }

  // The left and right edges add their bends, which are 0 at both ends.
  for j in 2..4 {
    for i, bend in [left[j], right[j] - left[j]] {
      rows[j][i] += bend
      rows[1][i] -= bend
    }
  }

  Shape { rows, nanometer: pixels_per_nanometer }
}

fn cubic_of(curve: Curve) -> Cubic {
  (a, b, c, d) = (curve.start.at, curve.start_handle.at, curve.end_handle.at, curve.end.at)
  [a, (b - a) * 3, (a - b * 2 + c) * 3, d - a + (b - c) * 3]
}

fn value(c: Cubic, t: F64) -> Vec2<F64> { c[0] + (c[1] + (c[2] + c[3] * t) * t) * t }
fn slope(c: Cubic, t: F64) -> Vec2<F64> { c[1] + (c[2] * 2 + c[3] * (3 * t)) * t }

// Turns each row into one coefficient of a cubic in v.
fn Shape.each_row(self, read_row: fn(Cubic) -> Vec2<F64>) -> Cubic {
  [read_row(@rows[0]), read_row(@rows[1]), read_row(@rows[2]), read_row(@rows[3])]
}

pub fn Shape.at(self, uv: Uv) -> Vec2<F64> { value(@each_row(row => value(row, uv.x)), uv.y) }

// How the position changes with u, and with v.
fn Shape.slopes(self, uv: Uv) -> (Vec2<F64>, Vec2<F64>) {
  by_u = value(@each_row(row => slope(row, uv.x)), uv.y)
  by_v = slope(@each_row(row => value(row, uv.x)), uv.y)
  (by_u, by_v)
}

// On the border itself, a slope is 0 if an edge is collapsed or has its handle on a corner.
fn off_border(uv: Uv) -> Uv { uv.map(t => t.clamp(0.001, 0.999)) }

// Looks for the parameters of a place, by Newton's method. They're outside 0 to 1 if the place is
// beside the patch. It finds none where the patch has no width, or if `start` is too far off.
pub fn Shape.find(self, place: Vec2<F64>, start: Uv) -> Uv? {
  var uv = off_border(start)
  for _ in 0..30 {
    miss = place - @at(uv)
    (by_u, by_v) = @slopes(uv)
    step = vec2(miss.cross(by_v), by_u.cross(miss)) / by_u.cross(by_v)
    if not step.is_finite() { break }
    size = step.max_abs_component()
    if size < 5e-8 { return uv + step }

    // From where a slope is nearly 0, a whole step would go far past the place.
    uv += if size > 0.25 { step * (0.25 / size) } else { step }
  }

  // Where the patch is very thin, rounding errors keep the steps from settling.
  if (place - @at(uv)).length() < @nanometer / 10 { uv } else { none }
}

// The part of a patch that's around one spot.
pub data Part { shape: read Shape, uv: Uv }

// Returns true only if it finds a place that's in both patches, and not just on a border.
pub fn Part.overlaps(self, other: Part, tries: Int = 3) -> Bool {
  if tries == 0 { return false }

  inner = @inward()
  found = other.under(inner) else return other.overlaps(self, tries - 1)

  // A patch with no width has only its border, which may be a little off from the one it touches.
  least_depth = if inner.depth() > @shape.rounding() { @shape.rounding() } else { 0.01 }

  // Where two borders cross, a place in both is found by stepping into each in turn.
  found.depth() > least_depth or found.overlaps(self, tries - 1)
}

// Whether the other part is in this patch, or has no width and lies on its border.
pub fn Part.holds(self, other: Part) -> Bool {
  @under(other.inward()) is some(found) and found.depth() > -@shape.rounding()
}

// Whether the patch is less than half a pixel across here.
pub fn Part.is_thin(self) -> Bool {
  (by_u, by_v) = @shape.slopes(@inward().uv)
  by_u.cross(by_v).abs() <= 0.5 * max(by_u.length(), by_v.length())
}

// Lengths are rounded as they're read, so two accounts of one straight edge may be this far apart.
fn Shape.rounding(self) -> F64 { 2 * @nanometer }

// Finds the place of the other part's spot, which may be beside this patch.
fn Part.under(self, other: Part) -> Part? {
  Part { shape: @shape, uv: try @shape.find(other.shape.at(other.uv), @uv) }
}

// Steps in from the border, by about a tenth of a pixel, or by a quarter of a thinner patch.
fn Part.inward(self) -> Part {
  (by_u, by_v) = @shape.slopes(off_border(@uv))
  border = vec2(0.1 / max(by_u.length(), 0.4), 0.1 / max(by_v.length(), 0.4))
  Part { shape: @shape, uv: @uv.max(border).min(1 - border) }
}

// About how far the spot is inside the border. It's negative outside.
fn Part.depth(self) -> F64 {
  (by_u, by_v) = @shape.slopes(@uv)
  inside = @uv.min(1 - @uv) * by_u.cross(by_v).abs()
  min(inside.x / by_v.length(), inside.y / by_u.length())
}
