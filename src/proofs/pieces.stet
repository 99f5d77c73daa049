// Why the pieces fit together. The outline of a triangle's pieces is its three sides, each split
// in a way that depends only on its ends. Inside the patch, each side is walked once each way. On
// the border, the sides are split at the edge's cuts.
part of pieces

// What a probe counts along a side, once that's been split for as many levels.
spec fn Splitter.count_side(self, probe: Probe, a: Vertex, b: Vertex, levels: Int) -> Int {
  if levels > 0 and @cut(a, b) is some(middle) {
    return @count_side(probe, a, middle, levels - 1) + @count_side(probe, middle, b, levels - 1)
  }

  probe.count(a.point, b.point)
}

spec fn Splitter.count_around(self, probe: Probe, corners: [Vertex; 3], levels: Int) -> Int {
  [a, b, c] = corners
  @count_side(probe, a, b, levels)
    + @count_side(probe, b, c, levels)
    + @count_side(probe, c, a, levels)
}

proof fn ends_can_swap(splitter: Splitter, a: Vertex, b: Vertex) {
  claim identical(splitter.cut(a, b), splitter.cut(b, a))
}

proof fn side_reverses(splitter: Splitter, probe: Probe, a: Vertex, b: Vertex, levels: Int) {
  about splitter.count_side(probe, a, b, levels)
  claim splitter.count_side(probe, a, b, levels) == -splitter.count_side(probe, b, a, levels)

  ends_can_swap(splitter, a, b)
  if levels > 0 and splitter.cut(a, b) is some(middle) {
    side_reverses(splitter, probe, a, middle, levels - 1)
    side_reverses(splitter, probe, middle, b, levels - 1)
  }
}

// The parts have the piece's outline. If there are none, none of its sides is split.
spec fn Splitter.fills(
  self,
  parts: [[Vertex; 3]],
  piece: Piece,
  probe: Probe,
  levels: Int,
) -> Bool {
  outline = @count_around(probe, piece.corners, levels + 1)
  if parts.is_empty() { return outline == piece.count(probe) }
  outline == parts.sum(part => @count_around(probe, part, levels))
}

proof fn tiles_fill(splitter: Splitter, probe: Probe, triangles: [[Vertex; 3]], depth: Depth) {
  require depth <= splitter.max_depth
  decreases (splitter.max_depth - depth, triangles.size)
  claim splitter.tiles(triangles, depth).sum(piece => piece.count(probe))
    == triangles.sum(corners => splitter.count_around(probe, corners, splitter.max_depth - depth))

  if triangles.last() is some(corners) {
    tiles_fill(splitter, probe, triangles[..triangles.size - 1], depth)
    if depth < splitter.max_depth {
      piece = splitter.piece(corners, depth)
      prove splitter.fills(splitter.parts_of(piece), piece, probe, splitter.max_depth - depth - 1)
      tiles_fill(splitter, probe, splitter.parts_of(piece), depth + 1)
    }
  }
}

spec fn Splitter.is_stop(self, vertex: Vertex, edge: SideIndex, tick: Tick) -> Bool {
  vertex.rim is some(rim)
    and rim == (edge * edge_ticks + tick) % (4 * edge_ticks)
    and identical(vertex.point, @seams[edge].stop(tick))
}

proof fn edge_follows_cuts(
  splitter: Splitter,
  probe: Probe,
  edge: SideIndex,
  a: Vertex,
  b: Vertex,
) {
  require splitter.is_stop(a, edge, 0), splitter.is_stop(b, edge, edge_ticks)
  claim splitter.count_side(probe, a, b, splitter.max_depth) == splitter.seams[edge].count(probe)

  side_follows_cuts(splitter, probe, edge, a, b, 0, edge_ticks, splitter.max_depth)
  seam.halving_finds_every_cut(splitter.seams[edge], probe)
}

proof fn side_follows_cuts(
  splitter: Splitter,
  probe: Probe,
  edge: SideIndex,
  a: Vertex,
  b: Vertex,
  from: Tick,
  to: Tick,
  levels: Depth,
) {
  require splitter.is_stop(a, edge, from), splitter.is_stop(b, edge, to)
  require seam.is_halvable(to - from, levels)
  decreases levels
  claim splitter.count_side(probe, a, b, levels)
    == splitter.seams[edge].count_halves(probe, from, to, levels)

  if levels > 0 {
    tick = (from + to) / 2
    prove middle_on_border(a, b) == some(edge * edge_ticks + tick)
    if splitter.cut(a, b) is some(middle) {
      side_follows_cuts(splitter, probe, edge, a, middle, from, tick, levels - 1)
      side_follows_cuts(splitter, probe, edge, middle, b, tick, to, levels - 1)
    }
  }
}

spec fn Splitter.count_split(self, probe: Probe, a: Vertex, b: Vertex, levels: Int) -> Int {
  middle = @cut(a, b) else return @count_side(probe, a, b, levels)
  @count_side(probe, a, middle, levels) + @count_side(probe, middle, b, levels)
}
