// Paints pieces onto some rows of the picture.
//
// A flat piece falls a little short of the curved patch that it stands for. So it also paints the
// pixels within its reach, in the color of its nearest point, unless another piece of the same
// patch is nearer. That's what paints every center inside the true mesh, and not just inside the
// triangles.
part coat, overprint, verdict, blends

import shading { Rgb }
import vectors { Vec2, Vec3 }
import ./ink { Coverage, InkIndex, Spot }
import ./inked_patch { InkedPatch }
import ./mesh { Color }
import ./pieces { Piece }
import ./quality
import ./ring { Ring }
import ./shape { Part }
import ./surface { Uv }
import ./visits { Visit, Visits }

// Covers rounding, in pixels.
const spare_reach = 1.0 / 1024
const fine_reach = quality.flatness + spare_reach

// `patch_index` says which patch painted the pixel, and `gap` is how far the pixel's center is from
// that piece. On bare paper, it's infinite. `uv` is where on the patch its color is from.
type Pixel { color: Rgb, uv: Vec2<F32>, patch_index: Size, gap: F32, height: F32 }

fn Pixel.is_painted(self) -> Bool { @gap < F32.infinity() }

// Any other paint was spread by a coarse piece.
fn Pixel.is_close(self) -> Bool { @gap <= F32(fine_reach) }

// Where a patch folds over itself, the higher part is on top. Left to the order of the pieces, a
// fold would be a patchwork of both. Both parameters count, so that a fold along either isn't a
// tie.
fn height_at(uv: Uv) -> F32 { F32(uv.y + uv.x / 8) }

// A later patch covers an earlier one out to a fine piece's reach, so that nothing shows through
// between two that only touch. A coarse piece reaches further, and there it would overrun its
// neighbor and leave a jump in color, so the nearer piece wins.
fn Pixel.covers(self, below: Pixel) -> Bool {
  claim if @is_painted() and below.gap == F32.infinity() { result }
  claim if result and below.is_painted() { @is_painted() }

  are_both_close = max(@gap, below.gap) <= F32(fine_reach)
  if are_both_close and @patch_index != below.patch_index {
    return @patch_index > below.patch_index
  }

  if @gap != below.gap { @gap < below.gap } else { @height > below.height }
}

// The rows `top..bottom` of the picture.
pub data Window { width: Size, top: Size, bottom: Size }

// `stacks` has what overprints each pixel. It stays empty in a file where nothing does.
pub type Band { pub readonly window: Window, pixels: List<Pixel>, stacks: List<Stack> = [] }

// It starts unpainted.
pub fn Band.new(width: Size, top: Size, bottom: Size, paper: Color) -> Band {
  bare = Pixel {
    color: shading.srgb(paper),
    uv: Vec2.zero(),
    patch_index: 0,
    gap: F32.infinity(),
    height: 0,
  }

  Band { window: Window { width, top, bottom }, pixels: List.filled(width * (bottom - top), bare) }
}

// All fine pieces reach equally far, or a straight border would come out ragged.
fn reach_of(piece: Piece) -> F64 {
  max(piece.deviation.distance, quality.flatness) + spare_reach
}

// Returns the range of the pixels in `first..end` whose centers are from `low` to `high`.
fn centers_between(low: F64, high: F64, first: Int, end: Int) -> (Int, Int) {
  ((low - 0.5).ceil().to_int_clamped(first, end), (high + 0.5).floor().to_int_clamped(first, end))
}

// Returns false only if neither the piece nor any part that it's split into could paint a pixel
// here, or come within `least_reach` of one.
pub fn Window.is_near(self, piece: Piece, least_reach: F64 = 0) -> Bool {
  [a, b, c] = piece.corners
  reach = reach_of(piece)

  // A part lies within the piece's reach, and has its own.
  margin = reach + max(reach, least_reach)
  low = a.point.at.min(b.point.at).min(c.point.at)
  high = a.point.at.max(b.point.at).max(c.point.at)
  (left, right) = centers_between(low.x - margin, high.x + margin, 0, @width)
  (top, bottom) = centers_between(low.y - margin, high.y + margin, @top, @bottom)
  left < right and top < bottom
}

pub fn Band.paint(edit self, piece: Piece, patch_index: Size) {
  claim @pixels.size == (old @pixels).size
  claim every at, before in old @pixels {
    if before.is_painted() { @pixels[at].is_painted() }
  }

  window = @window
  window.for_each_pixel(piece, patch_index, reach_of(piece), (target, painted) => {
    edit pixel = @pixels[target.at]
    if painted.covers(pixel) { pixel = painted }
  })
}

// A pixel's position in its band, its center, and how far that is from a piece.
data Target { at: Size, center: Vec2<F64>, gap: F64 }

// Visits the pixels whose centers are within `reach` of a piece, with what it would paint there.
fn Window.for_each_pixel(
  self,
  piece: Piece,
  patch_index: Size,
  reach: F64,
  visit: fn(Target, Pixel),
) {
  [a, b, c] = piece.corners
  triangle = Triangle { a: a.point.at, b: b.point.at, c: c.point.at }
  highest = min(min(a.point.at.y, b.point.at.y), c.point.at.y)
  lowest = max(max(a.point.at.y, b.point.at.y), c.point.at.y)
  (top, bottom) = centers_between(highest - reach, lowest + reach, @top, @bottom)
  for row in top..bottom {
    y = F64(row) + 0.5
    (from, to) = triangle.extent_between(y - reach, y + reach)
    (left, right) = centers_between(from - reach, to + reach, 0, @width)
    for column in left..right {
      center = vectors.vec2(F64(column) + 0.5, y)
      (shares, gap) = triangle.nearest(center)
      if gap > reach { continue }
      point = a.point * shares.x + b.point * shares.y + c.point * shares.z
      uv = a.uv * shares.x + b.uv * shares.y + c.uv * shares.z
      painted = Pixel {
        color: point.color(),
        uv: uv.to_f32(),
        patch_index,
        gap: F32(gap),
        height: height_at(uv),
      }

      visit(Target { at: (row - @top) * @width + column, center, gap }, painted)
    }
  }
}

pub fn Band.pixel_count(self) -> Size { @pixels.size }

// The part of a patch that a pixel shows, beneath anything that overprints it.
pub data Source { patch_index: Size, uv: Uv }

// Pixels are counted row by row. Returns none for bare paper.
pub fn Band.source(self, at: Size) -> Source? {
  pixel = @pixels[at]
  if pixel.is_painted() {
    Source { patch_index: pixel.patch_index, uv: pixel.uv.to_f64() }
  } else {
    none
  }
}

// Three sRGB bytes for each pixel of a file without inks, row by row.
pub fn Band.to_bytes(self) -> List<u8> {
  var bytes = List<u8>()
  bytes.reserve(3 * @pixels.size)
  for pixel in @pixels {
    bytes.extend(pixel.color.opaque().to_packed().le_bytes()[..3])
  }

  bytes
}

type Triangle { a: Vec2<F64>, b: Vec2<F64>, c: Vec2<F64> }

// Returns the least and the greatest x of the part between two heights.
fn Triangle.extent_between(self, top: F64, bottom: F64) -> (F64, F64) {
  var least = F64.infinity(), greatest = -F64.infinity()
  for (p, q) in [(@a, @b), (@b, @c), (@c, @a)] {
    (upper, lower) = if p.y <= q.y { (p, q) } else { (q, p) }
    if lower.y < top or upper.y > bottom { continue }
    entry = if upper.y < top { x_at(upper, lower, top) } else { upper.x }
    exit = if lower.y > bottom { x_at(upper, lower, bottom) } else { lower.x }
    least = min(least, min(entry, exit))
    greatest = max(greatest, max(entry, exit))
  }

  (least, greatest)
}

fn x_at(p: Vec2<F64>, q: Vec2<F64>, y: F64) -> F64 { p.x + (q.x - p.x) * ((y - p.y) / (q.y - p.y)) }

// Finds the triangle's nearest point to `target`. Returns each corner's share in that point, and
// its distance, which is 0 inside.
fn Triangle.nearest(self, target: Vec2<F64>) -> (Vec3<F64>, F64) {
  (a, b, c) = (@a - target, @b - target, @c - target)
  areas = vectors.vec3(b.cross(c), c.cross(a), a.cross(b))
  total = areas.x + areas.y + areas.z

  // If the corners are in a line, the areas are only rounding errors, and would give any shares.
  if total.abs() > 1e-12 * (a.length_squared() + b.length_squared() + c.length_squared()) {
    shares = areas * (1 / total)
    if shares.x >= 0 and shares.y >= 0 and shares.z >= 0 { return (shares, 0) }
  }

  (ab, ab_gap) = nearest_to_origin(a, b)
  (bc, bc_gap) = nearest_to_origin(b, c)
  (ca, ca_gap) = nearest_to_origin(c, a)
  if ab_gap <= bc_gap and ab_gap <= ca_gap { return (vectors.vec3(1 - ab, ab, 0), ab_gap) }
  if bc_gap <= ca_gap { return (vectors.vec3(0, 1 - bc, bc), bc_gap) }
  (vectors.vec3(ca, 0, 1 - ca), ca_gap)
}

// Returns how far along a side its nearest point is, from 0 to 1, and that point's distance.
fn nearest_to_origin(from: Vec2<F64>, to: Vec2<F64>) -> (F64, F64) {
  side = to - from
  if side.length_squared() == 0 { return (0, from.length()) }
  along = (-from.dot(side) / side.length_squared()).clamp(0, 1)
  (along, (from + side * along).length())
}
