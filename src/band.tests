import ./curve { Point }
import ./pieces { Vertex }
import ./surface { Deviation }

fn piece(places: [(F64, F64); 3], lights: [F64; 3] = [0, 0, 0], distance: F64 = 0) -> Piece {
  vertices = List.filled_by(3, i => {
    (x, y) = places[i]
    point = Point { at: vectors.vec2(x, y), light: vectors.vec3(lights[i], 0, 0) }
    Vertex { uv: Vec2.zero(), point, levels: point.levels() }
  })

  corners = [vertices[0], vertices[1], vertices[2]]
  Piece { corners, depth: 0, deviation: Deviation { distance, light: 0 } }
}

// Shows which pixels of a 4 by 4 picture a piece paints.
fn drawing(drawn: Piece) -> Text {
  var band = Band(4, 0, 4, 0xffffff)
  if band.is_near(drawn) { band.paint(drawn, 1) }
  marks = band.to_bytes().chunks(3).map(rgb => if rgb[1] == 255 { "." } else { "#" })
  marks.chunks(4).map(row => row.join("")).join(" ")
}

test "a triangle paints the centers in it and on it, whichever way it turns" {
  expect drawing(piece([(0, 0), (4, 0), (0, 4)])) == "#### ###. ##.. #..."
  expect drawing(piece([(0, 0), (0, 4), (4, 0)])) == "#### ###. ##.. #..."
  expect drawing(piece([(-1e9, -1e9), (1e9, -1e9), (0, 1e9)])) == "#### #### #### ####"
  expect drawing(piece([(5, 0), (9, 0), (5, 4)])) == ".... .... .... ...."
}

test "paint spreads by a tenth of a pixel, or by as much as the piece may be off" {
  expect drawing(piece([(0.59, 0), (0.59, 4), (1.39, 2)])) == "#... #... #... #..."
  expect drawing(piece([(0.61, 0), (0.61, 4), (1.39, 2)])) == ".... .... .... ...."
  expect drawing(piece([(1.5, 1.5), (1.5, 1.5), (1.5, 1.5)], distance: 1)) == ".#.. ###. .#.. ...."
  expect drawing(piece([(0.5, 0.5), (1.5, 1.5), (2.5, 2.5)])) == "#... .#.. ..#. ...."
}

test "colors are blended as light" {
  var band = Band(3, 7, 8, 0xffffff)
  band.paint(piece([(0.5, 7.5), (2.5, 7.5), (0.5, 9)], lights: [0, 1, 0]), 1)
  expect band.to_bytes() == [0, 0, 0, 188, 0, 0, 255, 0, 0]
}

test "spread paint covers an earlier patch, but not a nearer piece of its own" {
  var band = Band(1, 0, 1, 0xffffff)
  beside = piece([(0.55, 0), (0.55, 1), (2, 0)], lights: [1, 1, 1])
  band.paint(piece([(0, 0), (2, 0), (0, 2)]), 1)
  band.paint(beside, 1)
  expect band.to_bytes() == [0, 0, 0]
  band.paint(beside, 2)
  expect band.to_bytes() == [255, 0, 0]
}

test "a coarse piece doesn't spread over its neighbor" {
  var band = Band(2, 0, 1, 0xffffff)
  band.paint(piece([(0, 0), (1, 0), (0.5, 2)]), 1)
  band.paint(piece([(1, 0), (1, 1), (1.2, 0)], lights: [1, 1, 1], distance: 3), 2)
  expect band.to_bytes() == [0, 0, 0, 255, 0, 0]
}

test "in a fold, the higher piece is on top, whichever is painted first" {
  lower = piece([(0, 0), (2, 0), (0, 2)])
  var upper = piece([(0, 0), (0, 2), (2, 0)], lights: [1, 1, 1])
  uv = each(vectors.vec2(0.0, 0.5), vectors.vec2(0.5, 0.0))
  for edit corner in upper.corners { corner.uv = uv }

  var band = Band(1, 0, 1, 0xffffff)
  for drawn in each([lower, upper], [upper, lower]) { band.paint(drawn, 1) }
  expect band.to_bytes() == [255, 0, 0]
}

test "every sRGB level comes back as it went in" {
  for level in 0..256 {
    expect Band(1, 0, 1, u32(level * 0x10101)).to_bytes() == [u8(level), u8(level), u8(level)]
  }
}
