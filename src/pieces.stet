// Splits a patch into flat triangles.
//
// It's sides that are split, and a triangle follows its sides. Whether a side is split depends only
// on its two ends, or on the patch's border, only on that edge's Seam. So the two triangles along a
// side always do the same, and no crack opens between a fine piece and a coarse one.
import shading { Rgb }
import vectors
import ./curve { Point }
import ./mesh { Patch }
import ./quality { Depth, Settings }
import ./seam { Seam }
import ./surface { Deviation, Surface, Uv }

pub data Vertex { uv: Uv, point: Point, levels: Rgb }

fn Vertex.new(uv: Uv, point: Point) -> Vertex { Vertex { uv, point, levels: point.levels() } }

pub data Piece { corners: [Vertex; 3], depth: Depth, deviation: Deviation }

fn Piece.is_flat(self) -> Bool {
  @deviation.distance <= quality.flatness and @deviation.light <= quality.evenness
}

// Only the depth limit leaves a piece that isn't fine.
pub fn Piece.is_fine(self) -> Bool {
  [a, b, c] = @corners
  @is_flat()
    and quality.is_small_step(
      a.levels.min(b.levels).min(c.levels),
      a.levels.max(b.levels).max(c.levels),
    )
}

pub type Splitter { surface: Surface, seams: [Seam; 4], pub readonly max_depth: Depth }

pub fn Splitter.new(patch: Patch, settings: Settings) -> Splitter {
  claim result.max_depth == settings.max_depth

  Splitter {
    surface: Surface(patch, settings.pixels_per_nanometer),
    seams: mesh.per_side(index => Seam(patch.edge(index), settings)),
    max_depth: settings.max_depth,
  }
}

// A piece that doesn't matter is dropped, along with all that it would be split into.
pub fn Splitter.pieces(self, matters: pure fn(Piece) -> Bool) -> List<Piece> {
  claim every piece in result { piece.depth <= @max_depth }
  claim result.size <= 2 * most_pieces(@max_depth)

  a = Vertex(vectors.vec2(0, 0), @surface.top.start)
  b = Vertex(vectors.vec2(1, 0), @surface.top.end)
  c = Vertex(vectors.vec2(1, 1), @surface.bottom.end)
  d = Vertex(vectors.vec2(0, 1), @surface.bottom.start)
  var pieces = List<Piece>()
  @split([a, b, c], 0, matters, edit pieces)
  @split([a, c, d], 0, matters, edit pieces)
  pieces
}

spec fn most_pieces(levels: Int) -> Int {
  claim result >= 1

  if levels <= 0 { 1 } else { 4 * most_pieces(levels - 1) }
}

fn Splitter.split(
  self,
  corners: [Vertex; 3],
  depth: Depth,
  matters: pure fn(Piece) -> Bool,
  edit pieces: List<Piece>,
) {
  proved require depth <= @max_depth
  proved require every piece in pieces { piece.depth <= @max_depth }
  claim every piece in pieces { piece.depth <= @max_depth }
  claim pieces.size <= (old pieces).size + most_pieces(@max_depth - depth)

  [a, b, c] = corners
  deviation = @surface.deviation(a.uv.min(b.uv).min(c.uv), a.uv.max(b.uv).max(c.uv))
  piece = Piece { corners, depth, deviation }
  if not matters(piece) { return }

  if depth == @max_depth { return pieces.push(piece) }

  parts = @parts_of(piece)
  if parts.is_empty() { return pieces.push(piece) }
  for at, part in parts {
    invariant pieces.size <= (old pieces).size + at * most_pieces(@max_depth - depth - 1)

    @split(part, depth + 1, matters, edit pieces)
  }
}

// Returns no parts if the piece can stay whole.
fn Splitter.parts_of(self, piece: Piece) -> List<[Vertex; 3]> {
  claim result.size <= 4

  [a, b, c] = piece.corners
  match (@cut(a, b), @cut(b, c), @cut(c, a)) {
    (some(ab), some(bc), some(ca)) => [[a, ab, ca], [ab, b, bc], [ca, bc, c], [ab, bc, ca]]
    (some(ab), some(bc), none) => three_parts(a, ab, b, bc, c)
    (none, some(bc), some(ca)) => three_parts(b, bc, c, ca, a)
    (some(ab), none, some(ca)) => three_parts(c, ca, a, ab, b)
    (some(ab), none, none) => [[a, ab, c], [ab, b, c]]
    (none, some(bc), none) => [[b, bc, a], [bc, c, a]]
    (none, none, some(ca)) => [[c, ca, b], [ca, a, b]]
    (none, none, none) if piece.is_flat() => []
    (none, none, none) => {
      center = @vertex_at((a.uv + b.uv + c.uv) / 3)
      [[a, b, center], [b, c, center], [c, a, center]]
    }
  }
}

// Cuts off the corner b, and divides the rest along its shorter diagonal.
fn three_parts(a: Vertex, ab: Vertex, b: Vertex, bc: Vertex, c: Vertex) -> List<[Vertex; 3]> {
  if (a.uv - bc.uv).length_squared() <= (c.uv - ab.uv).length_squared() {
    [[ab, b, bc], [a, ab, bc], [a, bc, c]]
  } else {
    [[ab, b, bc], [ab, bc, c], [a, ab, c]]
  }
}

// Returns the middle of a side, if the side is split. Swapping its ends must change nothing.
fn Splitter.cut(self, a: Vertex, b: Vertex) -> Vertex? {
  uv = (a.uv + b.uv) / 2
  if edge_position(uv) is some((edge, t)) { return Vertex(uv, try @seams[edge].cut_at(t)) }
  if @is_fine_side(a, b) { none } else { @vertex_at(uv) }
}

// If a spot is on the border, says on which edge, and how far along that.
fn edge_position(uv: Uv) -> (Int, F64)? {
  if uv.y == 0 { return (0, uv.x) }
  if uv.x == 1 { return (1, uv.y) }
  if uv.y == 1 { return (2, 1 - uv.x) }
  if uv.x == 0 { return (3, 1 - uv.y) }
  none
}

fn Splitter.is_fine_side(self, a: Vertex, b: Vertex) -> Bool {
  if not quality.is_small_step(a.levels, b.levels) { return false }
  deviation = @surface.deviation(a.uv.min(b.uv), a.uv.max(b.uv))
  deviation.distance <= quality.side_flatness and deviation.light <= quality.side_evenness
}

fn Splitter.vertex_at(self, uv: Uv) -> Vertex { Vertex(uv, @surface.at(uv)) }
