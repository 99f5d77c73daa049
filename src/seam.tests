import random
import ./mesh { Color, Corner }
import ./samples { place, settings }

fn arch(height: Int, end_color: Color) -> Edge {
  Edge {
    start: Corner { place: place(0, 0), color: 0x808080 },
    start_handle: place(10, height),
    end_handle: place(20, height),
    end: Corner { place: place(30, 0), color: end_color },
  }
}

test "an edge is split for its bend or its color, down to the limit" {
  expect Seam(arch(0, 0x808080), settings()).cuts.is_empty()
  expect Seam(arch(1, 0x808080), settings()).cuts == [0.25, 0.5, 0.75]
  expect Seam(arch(0, 0x80808c), settings()).cuts == [0.5]
  expect Seam(arch(900, 0), settings(max_depth: 2)).cuts == [0.25, 0.5, 0.75]
  expect Seam(arch(900, 0), settings(max_depth: 0)).cuts.is_empty()
}

test "both directions find the same points, and only at the cuts" (seed: Int) {
  var rng = random.new(seed)
  edge = samples.random_edge(edit rng)
  forward = Seam(edge, settings(max_depth: 6))
  backward = Seam(edge.reversed(), settings(max_depth: 6))
  var found = 0
  for step in 0..=128 {
    t = F64(step) / 128
    expect forward.cut_at(t) == backward.cut_at(1 - t) or edge == edge.reversed()
    if forward.cut_at(t) is not none { found += 1 }
  }

  expect found == forward.cuts.size
}

test "the curve stays close to the chords between its cuts" (seed: Int) {
  var rng = random.new(seed)
  seam = Seam(samples.random_edge(edit rng), settings())
  stops = [0.0] + seam.cuts + [1.0]
  for i in 1..stops.size {
    share = rng.float()
    on_chord = seam.curve.at(stops[i - 1]).mix(seam.curve.at(stops[i]), share)
    on_curve = seam.curve.at(stops[i - 1] + (stops[i] - stops[i - 1]) * share)
    expect (on_chord - on_curve).at.length() <= 0.05
  }
}
