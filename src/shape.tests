import random
import ./model
import ./samples

test "a shape is where the model has its patch" (seed: Int) {
  var rng = random.new(seed)
  patch = samples.random_patch(edit rng)
  uv = vec2(rng.float(), rng.float())
  expect (Shape(patch, 1e-6).at(uv) - model.position(patch, uv.x, uv.y)).length() < 1e-11
}

test "a spot is found from nearby, even from a border that has no slope" (seed: Int) {
  var rng = random.new(seed)
  corners = [(0, 0), (30, 0), (30, 20), (0, 20)]
  places = mesh.per_side(i => samples.place(corners[i].0, corners[i].1))
  var stiff = samples.straight_patch("stiff", places, [0; 4])
  for i, edit side in stiff.sides {
    (side.start_handle, side.end_handle) = (places[i], places[(i + 1) % 4])
  }

  for patch in samples.random_grid(edit rng) + [stiff] {
    uv = vec2(0.01 + rng.float() / 10, 0.1 + 0.8 * rng.float())
    found = Shape(patch, 1e-6).find(model.position(patch, uv.x, uv.y), vec2(0, uv.y + 0.05))
    expect found is some(spot) and (spot - uv).length() < 1e-9
  }
}

test "whatever is found in a tangled or collapsed patch is at the place" (seed: Int) {
  var rng = random.new(seed)
  for patch in [samples.random_patch(edit rng), samples.plain_patch(40, edit rng)] {
    place = vec2(F64(rng.below(41)), F64(rng.below(41)))
    uv = Shape(patch, 1e-6).find(place, vec2(rng.float(), rng.float())) else continue
    expect (model.position(patch, uv.x, uv.y) - place).length() < 1e-6
  }
}
