import random
import ./curve { Curve }
import ./ink { Ink, Inks, Palette }
import ./model
import ./reader
import ./samples { settings }

fn all_pieces(patch: Patch, max_depth: Depth, pixels_per_millimeter: F64 = 1) -> List<Piece> {
  pixels_per_nanometer = pixels_per_millimeter / 1e6
  samples.pieces_of(Splitter(patch, Settings { pixels_per_nanometer, max_depth }), _ => true)
}

// A square of 30 mm, with the given handles on its bottom edge and color at its third corner.
fn square(handles: Str, color: Str) -> Patch {
  text = "page 30 30\npatch p\ncorner 0 0 #000000\nedge a\ncorner 30 0 #000000\nedge b\n"
    + "corner 30 30 {color}\nedge c {handles}\ncorner 0 30 #000000\nedge d"
  reader.parse(text).mesh.patches[0]
}

// Every number in a point, exactly. Adding 0 turns -0 into 0.
type Exact = List<u64>

fn exact(point: Point) -> Exact {
  [point.at.x, point.at.y, point.light.x, point.light.y, point.light.z].map(x => (x + 0).bits())
}

// Counts how often each line is walked, less how often it's walked the other way.
fn walk(edit lines: Map<(Exact, Exact), Int>, from: Point, to: Point) {
  lines.get_or_insert((exact(from), exact(to)), 0) += 1
  lines.get_or_insert((exact(to), exact(from)), 0) -= 1
}

test "a small flat patch of one color is two triangles" {
  expect all_pieces(square("", "#000000"), 24).size == 2
}

test "pieces get fine even beside an edge that isn't split at all" {
  patch = each(square("20 90 10 -30", "#000000"), square("", "#ffffff"))
  expect Seam(patch.edge(0), settings()).cuts.is_empty()
  expect all_pieces(patch, 24).all(piece => piece.is_fine())
}

test "a piece that isn't fine is at the depth limit" (seed: Int, max_depth: Depth) {
  var rng = random.new(seed)
  pieces = all_pieces(samples.random_patch(edit rng), max_depth)
  expect pieces.all(piece => piece.is_fine() or piece.depth == max_depth)
  area = pieces.sum(piece => {
    [a, b, c] = piece.corners
    (b.uv - a.uv).cross(c.uv - a.uv).abs() / 2
  })

  expect (area - 1).abs() < 1e-9
}

// A side that no neighbor walks back along is a crack, unless it's a step of an edge's own list.
test "the pieces fit together exactly, and their outline is the edges' cuts" (seed: Int) {
  var rng = random.new(seed)
  patch = samples.random_patch(edit rng)
  max_depth: Depth = rng.choice([0, 1, 2, 3, 4, 5, 6, 24]) else panic("there are choices")
  var lines = Map<(Exact, Exact), Int>()
  for piece in all_pieces(patch, max_depth) {
    for i in 0..3 {
      walk(edit lines, piece.corners[i].point, piece.corners[(i + 1) % 3].point)
    }
  }

  for index in 0..4 {
    edge = patch.edge(index)
    seam = Seam(edge, settings(max_depth))
    curve = Curve(if seam.is_reversed { edge.reversed() } else { edge }, 1e-6)
    var stops = ([0] + seam.cuts + [edge_ticks]).map(tick => curve.at(F64(tick) / F64(edge_ticks)))
    if seam.is_reversed { stops.reverse() }
    for i in 1..stops.size { walk(edit lines, stops[i], stops[i - 1]) }
  }

  expect lines.all((_, count) => count == 0)
}

// The limits are README.md's, and the model does the measuring, so none of the renderer's own
// constants or bounds is trusted here. A thousandth of a level is for its F32s.
fn expect_as_fine_as_promised(piece: Piece, patch: Patch, pixels_per_millimeter: F64) {
  [a, b, c] = piece.corners
  for channel in 0..3 {
    levels = piece.corners.map(corner => model.level(patch, corner.uv.x, corner.uv.y, channel))
    for (i, j) in [(0, 1), (1, 2), (2, 0)] { expect (levels[i] - levels[j]).abs() <= 8.001 }
  }

  // The corners, the middle of each side, and a spot inside.
  spots: [(F64, F64); 7] = [(0, 0), (1, 0), (0, 1), (0.5, 0), (0, 0.5), (1, 0.5), (0.5, 0.3)]
  for (s, t) in spots {
    flat = a.point.mix(b.point, s).mix(c.point, t)
    uv = a.uv.mix(b.uv, s).mix(c.uv, t)
    expect (flat.at - model.position(patch, uv.x, uv.y) * pixels_per_millimeter).length() <= 0.1
    shown = flat.levels()
    for channel, level in [shown.r, shown.g, shown.b] {
      expect (F64(level) - model.level(patch, uv.x, uv.y, channel)).abs() <= 1.001
    }
  }
}

// At the coarsest resolution it's the colors that decide, and at the finest it's the shape.
test "each piece is within a tenth of a pixel of the patch, and its corners within 8 levels" {
  set_time_limit(120s)
  var rng = random.new(each(0..4))
  patch = samples.random_patch(edit rng)
  pixels_per_millimeter = each(0.01, 1.0, 4.0)
  for piece in all_pieces(patch, 24, pixels_per_millimeter) {
    expect_as_fine_as_promised(piece, patch, pixels_per_millimeter)
  }
}

// A piece that passes for fine draws no warning, so it has to be as good as any other.
test "a piece at the depth limit passes for fine only if it is" {
  var rng = random.new(each(0..4))
  patch = samples.random_patch(edit rng)
  pixels_per_millimeter = each(0.01, 1.0)
  fine = all_pieces(patch, 5, pixels_per_millimeter).filter(piece => piece.is_fine())
  expect not fine.is_empty()
  for piece in fine {
    expect_as_fine_as_promised(piece, patch, pixels_per_millimeter)
  }
}

// Here the shape is flat and the corners are close in color, so only the blend's bulge decides.
test "a dark blend is split until it's within a level" {
  patch = square("", "#0000{each(1..20).hex(2)}")
  for piece in all_pieces(patch, each(0, 24)) {
    if piece.is_fine() { expect_as_fine_as_promised(piece, patch, 1) }
  }
}

fn inked_pieces(
  patch: Patch,
  inks: Inks,
  max_depth: Depth,
  pixels_per_millimeter: F64,
) -> List<Piece> {
  pixels_per_nanometer = pixels_per_millimeter / 1e6
  splitter = Splitter(patch, Settings { pixels_per_nanometer, max_depth, palette: Palette(inks) })
  samples.pieces_of(splitter, _ => true)
}

// The most that a piece's corners differ in the model's proof or on any of its plates.
fn largest_step(piece: Piece, patch: Patch, inks: Inks) -> F64 {
  levels =
    piece.corners.map(corner => model.ink_levels(patch, corner.uv.x, corner.uv.y, inks, 0xffffff))
  var largest = 0.0
  for (i, j) in [(0, 1), (1, 2), (2, 0)] {
    for channel, level in levels[i] { largest = max(largest, (level - levels[j][channel]).abs()) }
  }

  largest
}

// The patch is so small that its inks decide. A thousandth of a level is for the renderer's F32s.
test "an inked piece is fine just if its corners are within 8 levels, in the proof and on each plate" {
  set_time_limit(120s)
  var rng = random.new(each(0..12))
  inks = samples.random_inks(edit rng)
  patch = samples.inked([samples.random_patch(edit rng)], inks.size, edit rng)[0]
  max_depth: Depth = each(4, 5, 24)
  for piece in inked_pieces(patch, inks, max_depth, 1e-4) {
    step = largest_step(piece, patch, inks)
    expect if piece.is_fine() { step <= 8.001 } else { step > 7.999 and piece.depth == max_depth }
    expect piece.is_fine() or max_depth < 24
  }
}

// Each plate changes by 5 levels in the first case, and the proof doesn't change in the second.
test "a blend is split if only the proof shows its steps, or only a plate" {
  (color, hundredths) = each((0, 200), (0xffffff, 1000))
  inks: Inks = List.filled(8, Ink { name: "", color: u32(color) })
  var patch = square("", "#000000")
  patch.sides[2].corner.mix = [u16(hundredths); 8]
  expect inked_pieces(patch, inks, 0, 1).all(piece => not piece.is_fine())
  for piece in inked_pieces(patch, inks, 24, 1) {
    expect piece.is_fine() and largest_step(piece, patch, inks) <= 8.001
  }
}

// The diagonal's ends are alike, and its middle is far from both.
test "pieces get fine beside the diagonal of a saddle" {
  inks: Inks = [Ink { name: "black", color: 0 }]
  var patch = square("", "#000000")
  for i in [1, 3] { patch.sides[i].corner.mix[0] = 10_000 }
  expect inked_pieces(patch, inks, 12, 1e-4).all(piece => piece.is_fine())
}

// The proofs follow a vertex's point and not its parameters, which are what its inks come from.
test "a grid's pieces fit together in their inks too, within patches and between them" {
  set_time_limit(120s)
  var rng = random.new(each(0..6))
  inks = samples.random_inks(edit rng)
  patches = samples.inked(samples.random_grid(edit rng), inks.size, edit rng)
  max_depth: Depth = each(0, 2, 4, 24)

  // How many pieces have each side, with the very same places and percentages at its ends.
  var uses = Map<List<(Exact, ink.Coverage)>, Int>()
  for patch in patches {
    for piece in inked_pieces(patch, inks, max_depth, 1) {
      ends = piece.corners.map(
        own => (exact(own.point), ink.blend(patch.mixes(), ink.Spot.nearest(own.uv)))
      )
      for i in 0..3 { uses.increment([ends[i], ends[(i + 1) % 3]].sorted()) }
    }
  }

  // Only the steps along the grid's outer edges have a piece on just one side.
  var outer_steps = 0
  for patch in patches {
    for i, own in patch.sides {
      if own.edge_name.contains("4") { continue }  // That's the middle corner.
      seam = Seam(patch.edge(i), Settings { ..settings(max_depth), palette: Palette(inks) })
      outer_steps += seam.cuts.size + 1
    }
  }

  expect uses.count((_, count) => count != 2) == outer_steps
}
