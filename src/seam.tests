import random
import ./mesh { Color, Corner }
import ./samples { place, settings }

fn arch(height: Int, end_color: Color) -> Edge {
  Edge {
    start: Corner { place: place(0, 0), color: 0x808080 },
    start_handle: place(10, height),
    end_handle: place(20, height),
    end: Corner { place: place(30, 0), color: end_color },
  }
}

test "an edge is split for its bend or its color, down to the limit" {
  quarters = [edge_ticks / 4, edge_ticks / 2, 3 * edge_ticks / 4]
  expect Seam(arch(0, 0x808080), settings()).cuts.is_empty()
  expect Seam(arch(1, 0x808080), settings()).cuts == quarters
  expect Seam(arch(0, 0x80808c), settings()).cuts == [edge_ticks / 2]
  expect Seam(arch(900, 0), settings(max_depth: 2)).cuts == quarters
  expect Seam(arch(900, 0), settings(max_depth: 0)).cuts.is_empty()
}

test "a long edge is split even if it's straight and of one color" {
  line =
    samples.straight_patch("line", [place(0, 0), place(900, 0), place(0, 0), place(0, 0)], [0; 4])
  expect Seam(line.edge(0), settings()).cuts == [edge_ticks / 4, edge_ticks / 2, 3 * edge_ticks / 4]
}

test "both directions find the same points, and only at the cuts" (seed: Int) {
  var rng = random.new(seed)
  edge = samples.random_edge(edit rng)
  forward = Seam(edge, settings(max_depth: 6))
  backward = Seam(edge.reversed(), settings(max_depth: 6))
  var found = 0
  for step in 0..=128 {
    t = step * edge_ticks / 128
    expect forward.cut_at(t) == backward.cut_at(edge_ticks - t) or edge == edge.reversed()
    if forward.cut_at(t) is not none { found += 1 }
  }

  expect found == forward.cuts.size
}

test "the curve stays close to the chords between its cuts" (seed: Int) {
  var rng = random.new(seed)
  seam = Seam(samples.random_edge(edit rng), settings())
  stops = [0.0] + seam.cuts.map(fraction) + [1.0]
  for i in 1..stops.size {
    share = rng.float()
    on_chord = seam.curve.at(stops[i - 1]).mix(seam.curve.at(stops[i]), share)
    on_curve = seam.curve.at(stops[i - 1] + (stops[i] - stops[i - 1]) * share)
    expect (on_chord - on_curve).at.length() <= 0.05
  }
}
