import random
import ./samples

test "the surface's borders are the patch's edges" (seed: Int) {
  var rng = random.new(seed)
  patch = samples.random_patch(edit rng)
  t = rng.float()
  for index, (u, v) in [(t, 0.0), (1.0, t), (1 - t, 1.0), (0.0, 1 - t)] {
    gap = Surface(patch, 1e-6).at(vectors.vec2(u, v)) - Curve(patch.edge(index), 1e-6).at(t)
    expect gap.at.length() < 1e-12 and gap.light.length() < 1e-12
  }
}

test "no triangle strays further than its bound" (seed: Int) {
  var rng = random.new(seed)
  surface = Surface(samples.random_patch(edit rng), 1e-6)
  for _ in 0..50 {
    size = vectors.vec2(rng.float().powi(3), rng.float().powi(3))
    origin = vectors.vec2(rng.float(), rng.float()) * (1 - size)
    spots = List.filled_by(3, _ => origin + size * vectors.vec2(rng.float(), rng.float()))
    (a, b, c) = (spots[0], spots[1], spots[2])
    bound = surface.deviation(a.min(b).min(c), a.max(b).max(c))

    s = rng.float()
    t = rng.float()
    flat = surface.at(a).mix(surface.at(b), s).mix(surface.at(c), t)
    gap = flat - surface.at(a.mix(b, s).mix(c, t))
    expect gap.at.length() <= bound.distance + 1e-12
    expect gap.light.max_abs_component() <= bound.light + 1e-12
  }
}

// The bound is tightest in the middle of a box's diagonal, which random triangles seldom come near.
test "no diagonal strays further than its bound" (seed: Int) {
  var rng = random.new(seed)
  surface = Surface(samples.random_patch(edit rng), 1e-6)
  for _ in 0..50 {
    a = vectors.vec2(F64(rng.below(5)), F64(rng.below(5))) / 4
    b = vectors.vec2(F64(rng.below(5)), F64(rng.below(5))) / 4
    bound = surface.deviation(a.min(b), a.max(b))
    for share in [0.25, 0.5, 0.75] {
      gap = surface.at(a).mix(surface.at(b), share) - surface.at(a.mix(b, share))
      expect gap.at.length() <= bound.distance + 1e-12
      expect gap.light.max_abs_component() <= bound.light + 1e-12
    }
  }
}
