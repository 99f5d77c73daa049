import random { Rng }
import ./coloring { Levels }
import ./curve { Point }
import ./pieces { Vertex }
import ./surface { Deviation }

fn piece(places: [(F64, F64); 3], lights: [F64; 3] = [0, 0, 0], distance: F64 = 0) -> Piece {
  vertices = List.filled_by(3, i => {
    (x, y) = places[i]
    point = Point { at: vectors.vec2(x, y), light: vectors.vec3(lights[i], 0, 0) }
    Vertex { uv: Vec2.zero(), point, levels: Levels { proof: point.levels() } }
  })

  corners = [vertices[0], vertices[1], vertices[2]]
  Piece { corners, depth: 0, deviation: Deviation { distance, light: 0 } }
}

// Shows which pixels of a 4 by 4 picture a piece paints.
fn drawing(drawn: Piece) -> Text {
  var band = Band(4, 0, 4, 0xffffff)
  if band.window.is_near(drawn) { band.paint(drawn, 1) }
  marks = band.to_bytes().chunks(3).map(rgb => if rgb[1] == 255 { "." } else { "#" })
  marks.chunks(4).map(row => row.join("")).join(" ")
}

test "a triangle paints the centers in it and on it, whichever way it turns" {
  expect drawing(piece([(0, 0), (4, 0), (0, 4)])) == "#### ###. ##.. #..."
  expect drawing(piece([(0, 0), (0, 4), (4, 0)])) == "#### ###. ##.. #..."
  expect drawing(piece([(-1e9, -1e9), (1e9, -1e9), (0, 1e9)])) == "#### #### #### ####"
  expect drawing(piece([(5, 0), (9, 0), (5, 4)])) == ".... .... .... ...."
}

test "paint spreads by a tenth of a pixel, or by as much as the piece may be off" {
  expect drawing(piece([(0.59, 0), (0.59, 4), (1.39, 2)])) == "#... #... #... #..."
  expect drawing(piece([(0.61, 0), (0.61, 4), (1.39, 2)])) == ".... .... .... ...."
  expect drawing(piece([(1.5, 1.5), (1.5, 1.5), (1.5, 1.5)], distance: 1)) == ".#.. ###. .#.. ...."
  expect drawing(piece([(0.5, 0.5), (1.5, 1.5), (2.5, 2.5)])) == "#... .#.. ..#. ...."
}

test "colors are blended as light" {
  var band = Band(3, 7, 8, 0xffffff)
  band.paint(piece([(0.5, 7.5), (2.5, 7.5), (0.5, 9)], lights: [0, 1, 0]), 1)
  expect band.to_bytes() == [0, 0, 0, 188, 0, 0, 255, 0, 0]
}

test "spread paint covers an earlier patch, but not a nearer piece of its own" {
  var band = Band(1, 0, 1, 0xffffff)
  beside = piece([(0.55, 0), (0.55, 1), (2, 0)], lights: [1, 1, 1])
  band.paint(piece([(0, 0), (2, 0), (0, 2)]), 1)
  band.paint(beside, 1)
  expect band.to_bytes() == [0, 0, 0]
  band.paint(beside, 2)
  expect band.to_bytes() == [255, 0, 0]
}

test "a coarse piece doesn't spread over its neighbor" {
  var band = Band(2, 0, 1, 0xffffff)
  band.paint(piece([(0, 0), (1, 0), (0.5, 2)]), 1)
  band.paint(piece([(1, 0), (1, 1), (1.2, 0)], lights: [1, 1, 1], distance: 3), 2)
  expect band.to_bytes() == [0, 0, 0, 255, 0, 0]
}

test "in a fold, the higher piece is on top, whichever is painted first" {
  lower = piece([(0, 0), (2, 0), (0, 2)])
  var upper = piece([(0, 0), (0, 2), (2, 0)], lights: [1, 1, 1])
  uv = each(vectors.vec2(0.0, 0.5), vectors.vec2(0.5, 0.0))
  for edit corner in upper.corners { corner.uv = uv }

  var band = Band(1, 0, 1, 0xffffff)
  for drawn in each([lower, upper], [upper, lower]) { band.paint(drawn, 1) }
  expect band.to_bytes() == [255, 0, 0]
}

test "every sRGB level comes back as it went in" {
  for level in 0..256 {
    expect Band(1, 0, 1, u32(level * 0x10101)).to_bytes() == [u8(level), u8(level), u8(level)]
  }
}

// In whole 1024ths of a pixel, so that the test's own geometry is exact.
type Exact = (i128, i128)

fn in_pixels(spot: Exact) -> (F64, F64) { (F64(spot.0) / 1024, F64(spot.1) / 1024) }

fn turn(a: Exact, b: Exact, c: Exact) -> i128 {
  (b.0 - a.0) * (c.1 - a.1) - (b.1 - a.1) * (c.0 - a.0)
}

fn distance_to_side(a: Exact, b: Exact, spot: Exact) -> F64 {
  along = (spot.0 - a.0) * (b.0 - a.0) + (spot.1 - a.1) * (b.1 - a.1)
  length_squared = (b.0 - a.0) * (b.0 - a.0) + (b.1 - a.1) * (b.1 - a.1)
  if 0 < along < length_squared {
    return F64(turn(a, b, spot)).abs() / F64(length_squared).sqrt()
  }

  end = if along <= 0 { a } else { b }
  vectors.vec2(F64(end.0 - spot.0), F64(end.1 - spot.1)).length()
}

fn pixels_to_triangle(a: Exact, b: Exact, c: Exact, spot: Exact) -> F64 {
  turns = [turn(a, b, spot), turn(b, c, spot), turn(c, a, spot)]
  if turns.all(own => own > 0) or turns.all(own => own < 0) { return 0 }
  min(min(distance_to_side(a, b, spot), distance_to_side(b, c, spot)), distance_to_side(c, a, spot))
    / 1024
}

// A side goes through the picture, often by a center, and may reach as far as a file can name. The
// third corner is anywhere from on that side to far away.
fn random_triangle(edit rng: Rng) -> [Exact; 3] {
  unit = if rng.chance(0.5) { 512 } else { 1 }
  (x, y) = (rng.below(4096 / unit) * unit, rng.below(4096 / unit) * unit)
  (across, down) = (rng.between(-9, 9), rng.between(-9, 9))
  corners = List.filled_by(3, i => {
    along = rng.below(1 << rng.below(39)) * if i == 0 { -1 } else { 1 }
    aside = if i == 2 { rng.below(1 << rng.below(39)) } else { 0 }
    (i128(x + along * across + aside), i128(y + along * down - aside / 3))
  })

  first = rng.below(3)
  [corners[first], corners[(first + 1) % 3], corners[(first + 2) % 3]]
}

test "a triangle of any size or thinness paints the centers within its reach, and no others" (
  seed: Int,
) {
  var rng = random.new(seed)
  for _ in 0..20 {
    [a, b, c] = random_triangle(edit rng)
    distance = if rng.chance(0.5) { 0.1 } else { 0.1 + rng.float() }
    places = [in_pixels(a), in_pixels(b), in_pixels(c)]
    marks = drawing(piece(places, distance: distance)).replace(" ", "")
    for at, mark in marks.bytes {
      gap = pixels_to_triangle(a, b, c, (i128(at % 4 * 1024 + 512), i128(at / 4 * 1024 + 512)))
      if gap <= distance { expect mark == '#' }
      if gap > distance + 0.002 { expect mark == '.' }
    }
  }
}

test "a piece is near if a part that strays as far as it may could paint here" {
  band = Band(1, 0, 1, 0xffffff)
  (x, y) = each((1.0, 0.0), (-1.0, 0.0), (0.0, 1.0), (0.0, -1.0))
  expect band.window.is_near(piece([(0.5 + 6 * x, 0.5 + 6 * y); 3], distance: 3))
  expect not band.window.is_near(piece([(0.5 + 7 * x, 0.5 + 7 * y); 3], distance: 3))
}
