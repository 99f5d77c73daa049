// Why halving an edge, as the pieces do, comes upon each of its cuts and no others.
part of seam

spec fn is_rising(cuts: [Tick], from: Int, to: Int) -> Bool {
  (every cut in cuts { from < cut < to }) and every i in 0..cuts.size {
    every j in i + 1..cuts.size { cuts[i] < cuts[j] }
  }
}

// The cuts come from halving a span, and then maybe its halves, for no more than `levels` levels.
spec fn is_halving(cuts: [Tick], from: Int, to: Int, levels: Int) -> Bool {
  if cuts.is_empty() { return true }
  middle = (from + to) / 2
  at = cuts.find_where(cut => cut == middle) else return false
  levels > 0
    and is_halving(cuts[..at], from, middle, levels - 1)
    and is_halving(cuts[at + 1..], middle, to, levels - 1)
}

// A span can be halved this many times with no remainder.
pub spec fn is_halvable(ticks: Int, levels: Int) -> Bool {
  ticks > 0 and (levels <= 0 or (ticks % 2 == 0 and is_halvable(ticks / 2, levels - 1)))
}

// The same count for a span of the patch's parameters, if it's halved for as long as there's a cut
// in the middle. That's how the pieces find the cuts.
pub spec fn Seam.count_halves(self, probe: Probe, from: Tick, to: Tick, levels: Int) -> Int {
  middle = (from + to) / 2
  if levels <= 0 or not @is_cut(middle) { return probe.count(@stop(from), @stop(to)) }
  @count_halves(probe, from, middle, levels - 1) + @count_halves(probe, middle, to, levels - 1)
}

pub proof fn halving_finds_every_cut(seam: Seam, probe: Probe) {
  claim seam.count_halves(probe, 0, edge_ticks, seam.max_depth) == seam.count(probe)

  halving_finds(seam, probe, 0, edge_ticks, seam.max_depth, 0, seam.cuts.size)
}

// The cuts `first..end` are those between the seam's own parameters `from` and `to`.
proof fn halving_finds(
  seam: Seam,
  probe: Probe,
  from: Tick,
  to: Tick,
  levels: Int,
  first: Int,
  end: Int,
) {
  require 0 <= first <= end <= seam.cuts.size
  require every i, cut in seam.cuts { (first <= i < end) == (from < cut < to) }
  require is_halvable(to - from, levels), is_halving(seam.cuts[first..end], from, to, levels)
  decreases end - first
  claim seam.count_through(probe, from, seam.cuts[first..end], to)
    == if seam.is_reversed {
      -seam.count_halves(probe, edge_ticks - to, edge_ticks - from, levels)
    } else {
      seam.count_halves(probe, from, to, levels)
    }

  middle = (from + to) / 2
  if seam.cuts[first..end].find_where(cut => cut == middle) is some(at) {
    halving_finds(seam, probe, from, middle, levels - 1, first, first + at)
    halving_finds(seam, probe, middle, to, levels - 1, first + at + 1, end)
    counts_add(seam, probe, from, seam.cuts[first..end], to, at)
  }
}

proof fn counts_add(seam: Seam, probe: Probe, from: Tick, cuts: [Tick], to: Tick, at: Int) {
  require 0 <= at < cuts.size
  claim seam.count_through(probe, from, cuts, to)
    == seam.count_through(probe, from, cuts[..at], cuts[at])
      + seam.count_through(probe, cuts[at], cuts[at + 1..], to)

  if at < cuts.size - 1 {
    counts_add(seam, probe, from, cuts[..cuts.size - 1], cuts[cuts.size - 1], at)
  }
}
