// Where an edge is split. Nothing here sees a patch, so the patches on both sides get one answer.
import ./curve { Curve, Point }
import ./mesh { Edge }
import ./quality { Depth, Settings }

// A parameter along an edge is a whole number of ticks, so halving it and counting from the other
// end are exact. There are enough for the deepest limit.
pub const edge_ticks = 1 << 40
pub type Tick = Int where 0 <= it <= edge_ticks

fn fraction(tick: Tick) -> F64 { F64(tick) / F64(edge_ticks) }

// An edge is always worked on in the same one of its two directions, since rounding would differ
// in the other. `curve` and `cuts` go that way, and `is_reversed` says that the patch doesn't.
pub type Seam {
  curve: Curve,
  pub readonly cuts: List<Tick>,  // These rise, and leave out the two ends.
  pub readonly is_reversed: Bool,
}

pub fn Seam.new(edge: Edge, settings: Settings) -> Seam {
  claim result.cuts.size < 1 << settings.max_depth

  is_reversed = edge.reversed() < edge
  curve = Curve(if is_reversed { edge.reversed() } else { edge }, settings.pixels_per_nanometer)
  Seam { curve, cuts: cuts_between(curve, 0, edge_ticks, settings.max_depth), is_reversed }
}

pub proof fn both_sides_split_alike(edge: Edge, settings: Settings) {
  claim identical(Seam(edge, settings).cuts, Seam(edge.reversed(), settings).cuts)
  claim identical(Seam(edge, settings).curve, Seam(edge.reversed(), settings).curve)
  claim edge == edge.reversed()
    or Seam(edge, settings).is_reversed != Seam(edge.reversed(), settings).is_reversed
}

// Returns the point at the patch's parameter, if the edge is split there.
pub fn Seam.cut_at(self, tick: Tick) -> Point? {
  own_tick = if @is_reversed { edge_ticks - tick } else { tick }
  next_cut = try @cuts.get(@cuts.partition_point(cut => cut < own_tick))
  if next_cut == own_tick { @curve.at(fraction(own_tick)) } else { none }
}

fn cuts_between(curve: Curve, from: Tick, to: Tick, levels_left: Depth) -> List<Tick> {
  claim terminates
  claim result.size < 1 << levels_left

  if levels_left == 0 or is_fine(curve, fraction(from), fraction(to)) { return [] }
  middle = (from + to) / 2
  var cuts = cuts_between(curve, from, middle, levels_left - 1)
  cuts.push(middle)
  cuts.append(cuts_between(curve, middle, to, levels_left - 1))
  cuts
}

fn is_fine(curve: Curve, from: F64, to: F64) -> Bool {
  acceleration = max(curve.acceleration(from).at.length(), curve.acceleration(to).at.length())
  acceleration * (to - from) * (to - from) / 8 <= quality.side_flatness
    and quality.is_small_step(curve.at(from).levels(), curve.at(to).levels())
}
