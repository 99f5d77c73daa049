import random
import ./model
import ./samples

test "a shape is where the model has its patch" (seed: Int) {
  var rng = random.new(seed)
  patch = samples.random_patch(edit rng)
  uv = vec2(rng.float(), rng.float())
  expect (Shape(patch, 1e-6).at(uv) - model.position(patch, uv.x, uv.y)).length() < 1e-11
}

test "a spot is found from nearby, even from a border that has no slope" (seed: Int) {
  var rng = random.new(seed)
  var stiff = samples.tile("stiff", 0, 0, 300, 200)
  places = stiff.sides.map(side => side.corner.place)
  for i, edit side in stiff.sides {
    (side.start_handle, side.end_handle) = (places[i], places[(i + 1) % 4])
  }

  for patch in samples.random_grid(edit rng) + [stiff] {
    uv = vec2(0.01 + rng.float() / 10, 0.1 + 0.8 * rng.float())
    found = Shape(patch, 1e-6).find(model.position(patch, uv.x, uv.y), vec2(0, uv.y + 0.05))
    expect found is some(spot) and (spot - uv).length() < 1e-9
  }
}

test "whatever is found in a tangled or collapsed patch is at the place" (seed: Int) {
  var rng = random.new(seed)
  for patch in [samples.random_patch(edit rng), samples.plain_patch(40, edit rng)] {
    place = vec2(F64(rng.below(41)), F64(rng.below(41)))
    uv = Shape(patch, 1e-6).find(place, vec2(rng.float(), rng.float())) else continue
    expect (model.position(patch, uv.x, uv.y) - place).length() < 1e-6
  }
}

fn random_part(shape: Shape, edit rng: random.Rng) -> Part {
  Part { shape, uv: vec2(rng.float(), rng.float()).map(t => (2 * t - 0.5).clamp(0, 1)) }
}

// The scales are from less than 1 dpi to the largest patches at the highest resolution.
test "strips that only meet are never found to overlap, wherever the search starts" (seed: Int) {
  var rng = random.new(seed)
  widths = List.filled_by(2, _ => (rng.below(3_000_000) >> rng.below(12)) / 1000 * 1000)
  zoom = 1 << rng.below(15)
  strips = samples.moved(
    samples.random_strips(widths, rng.chance(0.5), edit rng),
    at => mesh.Place { x: at.x * zoom, y: at.y * zoom },
  )

  scale = 0.004 / F64(1 << rng.below(18))
  (a, b) = (Shape(strips[0], scale), Shape(strips[1], scale))
  for _ in 0..20 {
    expect not random_part(a, edit rng).overlaps(random_part(b, edit rng))
  }
}
