// Finds places in a patch, and whether two patches overlap, where their triangles are too rough to
// tell. Overprinting asks this at single pixels. It knows nothing of color, and has no part in
// splitting, which uses a Surface. Lengths are in pixels.
import vectors { Vec2, vec2 }
import ./curve { Curve }
import ./ink
import ./mesh { Patch }
import ./surface { Surface, Uv }

// A cubic's coefficients, from the constant up.
type Cubic = [Vec2<F64>; 4]

// Coons's formula for the position, multiplied out, since it's needed at every pixel. There's a
// cubic in u for each power of v.
pub type Shape { rows: [Cubic; 4], nanometer: F64 }

pub fn Shape.new(patch: Patch, pixels_per_nanometer: F64) -> Shape {
  whole = Surface(patch, pixels_per_nanometer)
  (top, bottom) = (cubic_of(whole.top), cubic_of(whole.bottom))
  (left, right) = (cubic_of(whole.left), cubic_of(whole.right))
  var rows = [[Vec2<F64>.zero(); 4]; 4]
  for i in 0..4 { (rows[0][i], rows[1][i]) = (top[i], bottom[i] - top[i]) }

  // The left and right edges add their bends, which are 0 at both ends.
  for j in 2..4 {
    for i, bend in [left[j], right[j] - left[j]] {
      rows[j][i] += bend
      rows[1][i] -= bend
    }
  }

  Shape { rows, nanometer: pixels_per_nanometer }
}

fn cubic_of(curve: Curve) -> Cubic {
  (a, b, c, d) = (curve.start.at, curve.start_handle.at, curve.end_handle.at, curve.end.at)
  [a, (b - a) * 3, (a - b * 2 + c) * 3, d - a + (b - c) * 3]
}

fn value(c: Cubic, t: F64) -> Vec2<F64> { c[0] + (c[1] + (c[2] + c[3] * t) * t) * t }
fn slope(c: Cubic, t: F64) -> Vec2<F64> { c[1] + (c[2] * 2 + c[3] * (3 * t)) * t }

// Turns each row into one coefficient of a cubic in v.
fn Shape.each_row(self, read_row: fn(Cubic) -> Vec2<F64>) -> Cubic {
  [read_row(@rows[0]), read_row(@rows[1]), read_row(@rows[2]), read_row(@rows[3])]
}

pub fn Shape.at(self, uv: Uv) -> Vec2<F64> { value(@each_row(row => value(row, uv.x)), uv.y) }

// How the position changes with u, and with v.
fn Shape.slopes(self, uv: Uv) -> (Vec2<F64>, Vec2<F64>) {
  by_u = value(@each_row(row => slope(row, uv.x)), uv.y)
  by_v = slope(@each_row(row => value(row, uv.x)), uv.y)
  (by_u, by_v)
}

// On the border itself, a slope is 0 if an edge is collapsed or has its handle on a corner.
fn off_border(uv: Uv) -> Uv { uv.map(t => t.clamp(0.001, 0.999)) }

// From where a slope is nearly 0, a whole step of the search would go far past the place.
const longest_step = 0.25

// The search ends at a step of less than half the distance between two Spots, since inks are read
// no finer. If it ended much sooner, a blend would be read at the wrong place, and even sums would
// be uneven. A much smaller step may never come, because of rounding errors.
const settled_step = 0.5 / F64(ink.steps)

// It takes 4 of the longest steps to cross a patch. Near a collapsed edge, each step may then be
// only half of the last, and it takes 23 of those to settle. With fewer, places there would be
// missed. More would mostly add to the time that's spent on a place that can't be found.
const most_steps = 30

// Looks for the parameters of a place, by Newton's method. They're outside 0 to 1 if the place is
// beside the patch. It finds none where the patch has no width, or if `start` is too far off.
pub fn Shape.find(self, place: Vec2<F64>, start: Uv) -> Uv? {
  var uv = off_border(start)
  for _ in 0..most_steps {
    miss = place - @at(uv)
    (by_u, by_v) = @slopes(uv)
    step = vec2(miss.cross(by_v), by_u.cross(miss)) / by_u.cross(by_v)
    if not step.is_finite() { break }
    size = step.max_abs_component()
    if size < settled_step { return uv + step }
    uv += if size > longest_step { step * (longest_step / size) } else { step }
  }

  // Where the patch is very thin, rounding errors keep the steps from settling.
  if (place - @at(uv)).length() < @nanometer / 10 { uv } else { none }
}

// The part of a patch that's around one spot.
pub data Part { shape: read Shape, uv: Uv }

// Each try steps into one patch, and looks for that place in the other. They take turns, so two
// tries step into both, and the third comes back for the corner where two borders cross. With
// fewer, such overlaps would be taken for meetings. More find hardly any others, and would slow
// down every pixel along a seam, since patches that only meet use up all their tries.
const overlap_tries = 3

// A patch with no width has only its border, so that has to be this deep in another to overlap it.
// Rounding may put it up to 0.008 pixels inside one that it only touches, at the highest
// resolution, and adding it there would be a dark line. With much more, it would be left off
// patches that it truly lies on, near their borders.
const least_depth_of_line = 0.01

// Returns true only if it finds a place that's in both patches, and not just on a border.
pub fn Part.overlaps(self, other: Part, tries: Int = overlap_tries) -> Bool {
  if tries == 0 { return false }

  inner = @inward()
  found = other.under(inner) else return other.overlaps(self, tries - 1)
  has_width = inner.depth() > @shape.rounding()
  least_depth = if has_width { @shape.rounding() } else { least_depth_of_line }
  found.depth() > least_depth or found.overlaps(self, tries - 1)
}

// Whether the other part is in this patch, or has no width and lies on its border.
pub fn Part.holds(self, other: Part) -> Bool {
  @under(other.inward()) is some(found) and found.depth() > -@shape.rounding()
}

// Whether the patch is less than half a pixel across here.
pub fn Part.is_thin(self) -> Bool {
  (by_u, by_v) = @shape.slopes(@inward().uv)
  by_u.cross(by_v).abs() <= 0.5 * max(by_u.length(), by_v.length())
}

// Lengths are rounded as they're read, so two accounts of one straight edge may be this far apart.
fn Shape.rounding(self) -> F64 { 2 * @nanometer }

// Finds the place of the other part's spot, which may be beside this patch.
fn Part.under(self, other: Part) -> Part? {
  Part { shape: @shape, uv: try @shape.find(other.shape.at(other.uv), @uv) }
}

// A spot on the border says nothing of overlap, so it's first moved this far in.
const inward_step = 0.1

// In a patch that's narrower than this, the step is a quarter of the way across. A whole one could
// end on the far border or beyond, where an overlap can't be told from a meeting. A much smaller
// share would stay too near this border to tell either.
const least_width_for_whole_step = 4 * inward_step

fn Part.inward(self) -> Part {
  (by_u, by_v) = @shape.slopes(off_border(@uv))
  widths = vec2(by_u.length(), by_v.length())
  border = widths.map(width => inward_step / max(width, least_width_for_whole_step))
  Part { shape: @shape, uv: @uv.max(border).min(1 - border) }
}

// About how far the spot is inside the border. It's negative outside.
fn Part.depth(self) -> F64 {
  (by_u, by_v) = @shape.slopes(@uv)
  inside = @uv.min(1 - @uv) * by_u.cross(by_v).abs()
  min(inside.x / by_v.length(), inside.y / by_u.length())
}
