// Splits a patch into flat triangles.
//
// It's sides that are split, and a triangle follows its sides. Whether a side is split depends only
// on its two ends, or on the patch's border, only on that edge's Seam. So the two triangles along a
// side always do the same, and no crack opens between a fine piece and a coarse one.
part proofs/pieces

import vectors { Vec2 }
import ./coloring { Coloring, Levels }
import ./curve { Point }
import ./mesh { Patch, SideIndex }
import ./probe { Probe }
import ./quality { Depth, Settings }
import ./seam { Seam, Tick, edge_ticks }
import ./surface { Deviation, Surface, Uv }

// How many ticks around the patch's border a vertex is, from the first corner.
pub type Rim = Int where 0 <= it < 4 * edge_ticks

pub data Vertex { uv: Uv, point: Point, levels: Levels, rim: Rim? = none }

pub data Piece { corners: [Vertex; 3], depth: Depth, deviation: Deviation }

fn Piece.is_flat(self) -> Bool {
  @deviation.distance <= quality.flatness and @deviation.light <= quality.evenness
}

// Only the depth limit leaves a piece that isn't fine.
pub fn Piece.is_fine(self) -> Bool {
  [a, b, c] = @corners
  @is_flat()
    and quality.is_small_step(a.levels, b.levels)
    and quality.is_small_step(b.levels, c.levels)
    and quality.is_small_step(c.levels, a.levels)
}

pub type Splitter {
  surface: Surface,
  coloring: Coloring,
  pub readonly seams: [Seam; 4],
  pub readonly max_depth: Depth,
}
  claim every seam in @seams { seam.max_depth == @max_depth }
  claim joins(@seams[0], @surface.top.start, @surface.top.end)
  claim joins(@seams[1], @surface.top.end, @surface.bottom.end)
  claim joins(@seams[2], @surface.bottom.end, @surface.bottom.start)
  claim joins(@seams[3], @surface.bottom.start, @surface.top.start)

spec fn joins(seam: Seam, start: Point, end: Point) -> Bool {
  identical(seam.stop(0), start) and identical(seam.stop(edge_ticks), end)
}

pub fn Splitter.new(patch: Patch, settings: Settings) -> Splitter {
  claim result.max_depth == settings.max_depth
  claim every i in 0..4 { identical(result.seams[i], Seam(patch.edge(i), settings)) }

  Splitter {
    surface: Surface(patch, settings.pixels_per_nanometer),
    coloring: Coloring(settings.palette, patch.mixes()),
    seams: mesh.per_side(index => Seam(patch.edge(index), settings)),
    max_depth: settings.max_depth,
  }
}

// Takes each piece as it's found. They aren't gathered first, since a thin or collapsed patch can
// have millions in one row of pixels.
pub trait Receiver {
  spec received(self) -> [Piece]
  receive(edit self, piece: Piece)
    claim identical(@received(), (old self).received() + [piece])
}

// A piece that doesn't matter is dropped, along with all that it would be split into.
pub fn Splitter.send_pieces<R: Receiver>(self, matters: pure fn(Piece) -> Bool, edit to: R) {
  proved require to.received().is_empty()
  claim every piece in to.received() { piece.depth <= @max_depth }
  claim to.received().size <= 2 * most_pieces(@max_depth)
  claim every piece in to.received() { includes(@tiling(), piece) }
  claim every tile in @tiling() {
    includes(to.received(), tile)
      or any dropped: Piece { not matters(dropped) and @leads_to(dropped, tile) }
  }

  [a, b, c, d] = @corners()
  prove identical(@tiling(), @tiles([[a, b, c]], 0) + @tiles([[a, c, d]], 0))
  @split([a, b, c], 0, matters, edit to)
  @split([a, c, d], 0, matters, edit to)
}

fn Splitter.corners(self) -> [Vertex; 4] {
  a = @vertex(vectors.vec2(0, 0), @surface.top.start, 0)
  b = @vertex(vectors.vec2(1, 0), @surface.top.end, edge_ticks)
  c = @vertex(vectors.vec2(1, 1), @surface.bottom.end, 2 * edge_ticks)
  d = @vertex(vectors.vec2(0, 1), @surface.bottom.start, 3 * edge_ticks)
  [a, b, c, d]
}

spec fn most_pieces(levels: Int) -> Int {
  claim result >= 1

  if levels <= 0 { 1 } else { 4 * most_pieces(levels - 1) }
}

fn Splitter.split<R: Receiver>(
  self,
  corners: [Vertex; 3],
  depth: Depth,
  matters: pure fn(Piece) -> Bool,
  edit to: R,
) {
  proved require depth <= @max_depth
  proved require every piece in to.received() { piece.depth <= @max_depth }
  claim every piece in to.received() { piece.depth <= @max_depth }
  claim to.received().size <= (old to).received().size + most_pieces(@max_depth - depth)
  claim every piece in (old to).received() { includes(to.received(), piece) }
  claim every piece in to.received() {
    includes((old to).received(), piece) or includes(@tiles([corners], depth), piece)
  }

  claim every tile in @tiles([corners], depth) {
    includes(to.received(), tile)
      or any dropped: Piece { not matters(dropped) and @leads_to(dropped, tile) }
  }

  piece = @piece(corners, depth)
  if not matters(piece) { return }

  if depth == @max_depth { return to.receive(piece) }

  parts = @parts_of(piece)
  if parts.is_empty() { return to.receive(piece) }
  for at, part in parts {
    invariant to.received().size
      <= (old to).received().size + at * most_pieces(@max_depth - depth - 1)
    invariant every own in to.received() {
      includes((old to).received(), own) or includes(@tiles(parts[..at], depth + 1), own)
    }

    invariant every tile in @tiles(parts[..at], depth + 1) {
      includes(to.received(), tile)
        or any dropped: Piece { not matters(dropped) and @leads_to(dropped, tile) }
    }

    @split(part, depth + 1, matters, edit to)
  }
}

fn Splitter.piece(self, corners: [Vertex; 3], depth: Depth) -> Piece {
  [a, b, c] = corners
  deviation = @surface.deviation(a.uv.min(b.uv).min(c.uv), a.uv.max(b.uv).max(c.uv))
  Piece { corners, depth, deviation }
}

// Returns no parts if the piece can stay whole.
fn Splitter.parts_of(self, piece: Piece) -> List<[Vertex; 3]> {
  claim never panics
  claim terminates
  claim result.size <= 4
  claim every probe: Probe {
    every levels: Depth { @fills(result, piece, probe, levels) }
  }

  [a, b, c] = piece.corners
  prove every probe: Probe {
    every levels: Depth {
      @count_around(probe, piece.corners, levels + 1)
        == @count_split(probe, a, b, levels)
          + @count_split(probe, b, c, levels)
          + @count_split(probe, c, a, levels)
    }
  }

  match (@cut(a, b), @cut(b, c), @cut(c, a)) {
    (some(ab), some(bc), some(ca)) => [[a, ab, ca], [ab, b, bc], [ca, bc, c], [ab, bc, ca]]
    (some(ab), some(bc), none) => three_parts(a, ab, b, bc, c)
    (none, some(bc), some(ca)) => three_parts(b, bc, c, ca, a)
    (some(ab), none, some(ca)) => three_parts(c, ca, a, ab, b)
    (some(ab), none, none) => [[a, ab, c], [ab, b, c]]
    (none, some(bc), none) => [[b, bc, a], [bc, c, a]]
    (none, none, some(ca)) => [[c, ca, b], [ca, a, b]]
    (none, none, none) if piece.is_flat() => []
    (none, none, none) => {
      center = @vertex_at((a.uv + b.uv + c.uv) / 3)
      [[a, b, center], [b, c, center], [c, a, center]]
    }
  }
}

// Cuts off the corner b, and divides the rest along its shorter diagonal.
fn three_parts(a: Vertex, ab: Vertex, b: Vertex, bc: Vertex, c: Vertex) -> List<[Vertex; 3]> {
  if (a.uv - bc.uv).length_squared() <= (c.uv - ab.uv).length_squared() {
    [[ab, b, bc], [a, ab, bc], [a, bc, c]]
  } else {
    [[ab, b, bc], [ab, bc, c], [a, ab, c]]
  }
}

// Returns the middle of a side, if the side is split. Swapping its ends must change nothing.
fn Splitter.cut(self, a: Vertex, b: Vertex) -> Vertex? {
  claim never panics
  claim terminates

  uv = (a.uv + b.uv) / 2
  if middle_on_border(a, b) is some(rim) {
    return @vertex(uv, try @seams[rim / edge_ticks].cut_at(rim % edge_ticks), rim)
  }

  if @is_fine_side(a, b) { none } else { @vertex_at(uv) }
}

// Returns none unless both ends of a side are on one edge.
fn middle_on_border(a: Vertex, b: Vertex) -> Rim? {
  (first, last) = (min(try a.rim, try b.rim), max(try a.rim, try b.rim))
  if first == 0 and last >= 3 * edge_ticks { return (last + 4 * edge_ticks) / 2 }
  if last <= (first / edge_ticks + 1) * edge_ticks { (first + last) / 2 } else { none }
}

fn Splitter.is_fine_side(self, a: Vertex, b: Vertex) -> Bool {
  if not quality.is_small_step(a.levels, b.levels) { return false }

  (low, high) = box_around(a.uv, b.uv)
  if @coloring.ink_bulge(high - low) > quality.side_ink_bulge { return false }

  (top_left, bottom_right) = box_around(a.point.at, b.point.at)
  span = (high - low).max_abs_component()
  if not quality.is_short((bottom_right - top_left).length(), span) { return false }

  deviation = @surface.deviation(low, high)
  deviation.distance <= quality.side_flatness and deviation.light <= quality.side_evenness
}

// Unlike a vector's `min` and `max`, this gives one answer in either order, for any floats.
fn box_around(a: Vec2<F64>, b: Vec2<F64>) -> (Vec2<F64>, Vec2<F64>) {
  (vectors.vec2(min(a.x, b.x), min(a.y, b.y)), vectors.vec2(max(a.x, b.x), max(a.y, b.y)))
}

fn Splitter.vertex_at(self, uv: Uv) -> Vertex { @vertex(uv, @surface.at(uv)) }

fn Splitter.vertex(self, uv: Uv, point: Point, rim: Rim? = none) -> Vertex {
  Vertex { uv, point, levels: @coloring.levels(point, uv), rim }
}

// The rest is for claims. This is all the pieces of the patch, with none dropped.
pub spec fn Splitter.tiling(self) -> [Piece] {
  [a, b, c, d] = @corners()
  @tiles([[a, b, c], [a, c, d]], 0)
}

spec fn Splitter.tiles(self, triangles: [[Vertex; 3]], depth: Depth) -> [Piece] {
  decreases (@max_depth - depth, triangles.size)

  corners = triangles.last() else return []
  piece = @piece(corners, depth)
  earlier = @tiles(triangles[..triangles.size - 1], depth)
  if depth >= @max_depth or @parts_of(piece).is_empty() { return earlier + [piece] }
  earlier + @tiles(@parts_of(piece), depth + 1)
}

// The tile is the ancestor, or one of the pieces that it would be split into.
pub spec fn Splitter.leads_to(self, ancestor: Piece, tile: Piece) -> Bool {
  identical(ancestor, @piece(ancestor.corners, ancestor.depth))
    and includes(@tiles([ancestor.corners], ancestor.depth), tile)
}

pub spec fn includes(pieces: [Piece], piece: Piece) -> Bool {
  any own in pieces { identical(own, piece) }
}

pub spec fn Piece.count(self, probe: Probe) -> Int {
  [a, b, c] = @corners
  probe.count(a.point, b.point) + probe.count(b.point, c.point) + probe.count(c.point, a.point)
}

// Each side of a piece is walked back by another piece, apart from the steps from cut to cut along
// the four edges, which are all there. And if those steps wind around a spot, so does some piece.
pub proof fn pieces_fit_together(splitter: Splitter, probe: Probe) {
  claim splitter.tiling().sum(piece => piece.count(probe))
    == splitter.seams.sum(seam => seam.count(probe))

  [a, b, c, d] = splitter.corners()
  tiles_fill(splitter, probe, [[a, b, c], [a, c, d]], 0)
  side_reverses(splitter, probe, a, c, splitter.max_depth)
  edge_follows_cuts(splitter, probe, 0, a, b)
  edge_follows_cuts(splitter, probe, 1, b, c)
  edge_follows_cuts(splitter, probe, 2, c, d)
  edge_follows_cuts(splitter, probe, 3, d, a)
}
