// Where an edge is split. Nothing here sees a patch, so the patches on both sides get one answer.
part proofs/seam

import vectors
import ./coloring { Coloring }
import ./curve { Curve, Point }
import ./mesh { Edge }
import ./probe { Probe }
import ./quality { Depth, Settings }

// A parameter along an edge is a whole number of ticks, so halving it and counting from the other
// end are exact. There are enough for the deepest limit.
pub const edge_ticks = 1 << 40
pub type Tick = Int where 0 <= it <= edge_ticks

fn fraction(tick: Tick) -> F64 { F64(tick) / F64(edge_ticks) }

// An edge is always worked on in the same one of its two directions, since rounding would differ
// in the other. `curve` and `cuts` go that way, and `is_reversed` says that the patch doesn't.
pub type Seam {
  curve: Curve,
  pub readonly cuts: List<Tick>,  // These rise, and leave out the two ends.
  pub readonly is_reversed: Bool,
  pub readonly max_depth: Depth,
}
  claim is_rising(@cuts, 0, edge_ticks)
  claim is_halving(@cuts, 0, edge_ticks, @max_depth)

pub fn Seam.new(edge: Edge, settings: Settings) -> Seam {
  claim result.cuts.size < 1 << settings.max_depth
  claim result.max_depth == settings.max_depth
  claim identical(result.stop(0), Curve(edge, settings.pixels_per_nanometer).start)
  claim identical(result.stop(edge_ticks), Curve(edge, settings.pixels_per_nanometer).end)

  is_reversed = edge.reversed() < edge
  own = if is_reversed { edge.reversed() } else { edge }
  curve = Curve(own, settings.pixels_per_nanometer)

  // Its inks are those along the top of any patch that starts with it.
  coloring = Coloring(settings.palette, [own.start.mix, own.end.mix, own.end.mix, own.start.mix])
  cuts = cuts_between(curve, coloring, 0, edge_ticks, settings.max_depth)
  Seam { curve, cuts, is_reversed, max_depth: settings.max_depth }
}

pub proof fn both_sides_split_alike(edge: Edge, settings: Settings) {
  claim identical(Seam(edge, settings).cuts, Seam(edge.reversed(), settings).cuts)
  claim identical(Seam(edge, settings).curve, Seam(edge.reversed(), settings).curve)
  claim edge == edge.reversed()
    or Seam(edge, settings).is_reversed != Seam(edge.reversed(), settings).is_reversed
}

// The two patches along an edge take the very same steps, whichever way each goes along it.
pub proof fn seams_match(a: Edge, b: Edge, settings: Settings) {
  require a == b or a == b.reversed()
  claim Seam(a, settings).matches(Seam(b, settings), a == b)
}

// Returns the point at the patch's parameter, if the edge is split there.
pub fn Seam.cut_at(self, tick: Tick) -> Point? {
  claim never panics
  claim (result is not none) == @is_cut(tick)
  claim if result is some(point) { identical(point, @stop(tick)) }

  own_tick = if @is_reversed { edge_ticks - tick } else { tick }
  next_cut = try @cuts.get(@cuts.partition_point(cut => cut < own_tick))
  if next_cut == own_tick { @curve.at(fraction(own_tick)) } else { none }
}

fn cuts_between(
  curve: Curve,
  coloring: Coloring,
  from: Tick,
  to: Tick,
  levels_left: Depth,
) -> List<Tick> {
  proved require is_halvable(to - from, levels_left)
  claim terminates
  claim result.size < 1 << levels_left
  claim is_rising(result, from, to)
  claim is_halving(result, from, to, levels_left)

  if levels_left == 0 or is_fine(curve, coloring, fraction(from), fraction(to)) { return [] }
  middle = (from + to) / 2
  var cuts = cuts_between(curve, coloring, from, middle, levels_left - 1)
  cuts.push(middle)
  cuts.append(cuts_between(curve, coloring, middle, to, levels_left - 1))
  cuts
}

fn is_fine(curve: Curve, coloring: Coloring, from: F64, to: F64) -> Bool {
  (start, end) = (curve.at(from), curve.at(to))
  acceleration = max(curve.acceleration(from).at.length(), curve.acceleration(to).at.length())
  acceleration * (to - from) * (to - from) / 8 <= quality.side_flatness
    and quality.is_short((end.at - start.at).length(), to - from)
    and quality.is_small_step(
      coloring.levels(start, vectors.vec2(from, 0)),
      coloring.levels(end, vectors.vec2(to, 0)),
    )
}

// The rest is for claims. This turns a patch's parameter into the seam's own.
spec fn Seam.own(self, tick: Tick) -> Tick {
  if @is_reversed { edge_ticks - tick } else { tick }
}

pub spec fn Seam.is_cut(self, tick: Tick) -> Bool { @cuts.has(@own(tick)) }

// The point at a patch's parameter.
pub spec fn Seam.stop(self, tick: Tick) -> Point { @point_at(@own(tick)) }

spec fn Seam.point_at(self, own_tick: Tick) -> Point {
  opaque

  if own_tick == 0 { return @curve.start }
  if own_tick == edge_ticks { return @curve.end }
  @curve.at(fraction(own_tick))
}

// What a probe counts along the edge, in the patch's direction, when it steps from cut to cut.
pub spec fn Seam.count(self, probe: Probe) -> Int {
  own_count = @count_through(probe, 0, @cuts, edge_ticks)
  if @is_reversed { -own_count } else { own_count }
}

spec fn Seam.count_through(self, probe: Probe, from: Tick, cuts: [Tick], to: Tick) -> Int {
  last = cuts.last() else return probe.count(@point_at(from), @point_at(to))
  @count_through(probe, from, cuts[..cuts.size - 1], last)
    + probe.count(@point_at(last), @point_at(to))
}

// Both have the same cuts, and take the same steps, in one direction or in opposite ones.
pub spec fn Seam.matches(self, other: Seam, is_same_direction: Bool) -> Bool {
  @cuts == other.cuts and every probe: Probe {
    @count(probe) == if is_same_direction { other.count(probe) } else { -other.count(probe) }
  }
}
