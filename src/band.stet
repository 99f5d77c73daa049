// Paints pieces onto some rows of the picture.
//
// A flat piece falls a little short of the curved patch that it stands for. So it also paints the
// pixels within its reach, in the color of its nearest point, unless another piece of the same
// patch is nearer. That's what paints every center inside the true mesh, and not just inside the
// triangles.
import shading { Rgb }
import vectors { Vec2 }
import ./curve { Point }
import ./mesh { Color }
import ./pieces { Piece }
import ./quality

// Covers rounding, in pixels.
const spare_reach = 1.0 / 1024

// The paper is layer 0, and each patch has a layer of its own. `gap` is how far the pixel's center
// is from the piece that painted it.
type Pixel { color: Rgb, layer: Size, gap: F32 }

pub type Band { width: Size, top: Size, bottom: Size, pixels: List<Pixel> }

// The rows `top..bottom`, unpainted.
pub fn Band.new(width: Size, top: Size, bottom: Size, paper: Color) -> Band {
  bare = Pixel { color: shading.srgb(paper), layer: 0, gap: 0 }
  Band { width, top, bottom, pixels: List.filled(width * (bottom - top), bare) }
}

// All fine pieces reach equally far, or a straight border would come out ragged.
fn reach_of(piece: Piece) -> F64 {
  max(piece.deviation.distance, quality.flatness) + spare_reach
}

// Returns the range of the pixels in `first..end` whose centers are from `low` to `high`.
fn centers_between(low: F64, high: F64, first: Int, end: Int) -> (Int, Int) {
  ((low - 0.5).ceil().to_int_clamped(first, end), (high + 0.5).floor().to_int_clamped(first, end))
}

// Returns false only if neither the piece nor any part that it's split into could paint a pixel
// here.
pub fn Band.is_near(self, piece: Piece) -> Bool {
  [a, b, c] = piece.corners
  margin = 2 * reach_of(piece)  // A part lies within the piece's reach, and has its own.
  low = a.point.at.min(b.point.at).min(c.point.at)
  high = a.point.at.max(b.point.at).max(c.point.at)
  (left, right) = centers_between(low.x - margin, high.x + margin, 0, @width)
  (top, bottom) = centers_between(low.y - margin, high.y + margin, @top, @bottom)
  left < right and top < bottom
}

// Layers have to be painted in rising order.
pub fn Band.paint(edit self, piece: Piece, layer: Size) {
  [a, b, c] = piece.corners
  triangle = Triangle { a: a.point, b: b.point, c: c.point }
  reach = reach_of(piece)
  highest = min(min(a.point.at.y, b.point.at.y), c.point.at.y)
  lowest = max(max(a.point.at.y, b.point.at.y), c.point.at.y)
  (top, bottom) = centers_between(highest - reach, lowest + reach, @top, @bottom)
  for row in top..bottom {
    y = F64(row) + 0.5
    (from, to) = triangle.extent_between(y - reach, y + reach)
    (left, right) = centers_between(from - reach, to + reach, 0, @width)
    for column in left..right {
      center = vectors.vec2(F64(column) + 0.5, y)
      (point, gap) = triangle.nearest(center)
      edit pixel = @pixels[(row - @top) * @width + column]
      if gap <= reach and (pixel.layer != layer or F32(gap) < pixel.gap) {
        pixel = Pixel { color: point.color(), layer, gap: F32(gap) }
      }
    }
  }
}

// Three sRGB bytes for each pixel, row by row.
pub fn Band.to_bytes(self) -> List<u8> {
  var bytes = List<u8>()
  bytes.reserve(3 * @pixels.size)
  for pixel in @pixels {
    bytes.extend(pixel.color.opaque().to_packed().le_bytes()[..3])
  }

  bytes
}

type Triangle { a: Point, b: Point, c: Point }

// Returns the least and the greatest x of the part between two heights.
fn Triangle.extent_between(self, top: F64, bottom: F64) -> (F64, F64) {
  var least = F64.infinity(), greatest = -F64.infinity()
  for (p, q) in [(@a.at, @b.at), (@b.at, @c.at), (@c.at, @a.at)] {
    (upper, lower) = if p.y <= q.y { (p, q) } else { (q, p) }
    if lower.y < top or upper.y > bottom { continue }
    entry = if upper.y < top { x_at(upper, lower, top) } else { upper.x }
    exit = if lower.y > bottom { x_at(upper, lower, bottom) } else { lower.x }
    least = min(least, min(entry, exit))
    greatest = max(greatest, max(entry, exit))
  }

  (least, greatest)
}

fn x_at(p: Vec2<F64>, q: Vec2<F64>, y: F64) -> F64 { p.x + (q.x - p.x) * ((y - p.y) / (q.y - p.y)) }

// Returns the triangle's nearest point to `target`, and its distance, which is 0 inside.
fn Triangle.nearest(self, target: Vec2<F64>) -> (Point, F64) {
  (a, b, c) = (@a.at - target, @b.at - target, @c.at - target)
  weights = vectors.vec3(b.cross(c), c.cross(a), a.cross(b))
  total = weights.x + weights.y + weights.z
  if total != 0 {
    shares = weights * (1 / total)
    if shares.x >= 0 and shares.y >= 0 and shares.z >= 0 {
      return (@a * shares.x + @b * shares.y + @c * shares.z, 0)
    }
  }

  var best = @a
  for (p, q) in [(@a, @b), (@b, @c), (@c, @a)] {
    point = nearest_on_side(p, q, target)
    if (point.at - target).length_squared() < (best.at - target).length_squared() { best = point }
  }

  (best, (best.at - target).length())
}

fn nearest_on_side(p: Point, q: Point, target: Vec2<F64>) -> Point {
  side = q.at - p.at
  if side.length_squared() == 0 { return p }
  p.mix(q, ((target - p.at).dot(side) / side.length_squared()).clamp(0, 1))
}
