// What overprinting leaves on the plates of whole pictures.
import random
import ./mesh { Patch }
import ./printing { Setup, black, black_and_clear, bytes_of, cream, in_black, side }
import ./quality { Depth }
import ./reader
import ./samples { by_name, by_overprinting, page_tint, relabeled, tinted }

const unsplit = Setup { max_depth: 0, inks: black }

// Two coarse patches side by side, whose left and right edges bulge. They share the one between
// them.
fn coarse_pair(first: Str, second: Str) -> List<Patch> {
  text = """
    page 40 40
    ink black #000000
    patch {first}
    corner 10 10 20\nedge a\ncorner 20 10 20\nedge seam
    corner 20 30 20\nedge b\ncorner 10 30 20\nedge c 0 25 0 15
    patch {second}
    corner 20 10 20\nedge d\ncorner 30 10 20\nedge e 40 15 40 25
    corner 30 30 20\nedge f\ncorner 20 30 20\nedge seam
    """
  reader.parse(text).mesh.patches
}

test "alone on the paper, a patch looks the same if it overprints, at any depth limit" {
  set_time_limit(120s)
  var rng = random.new(each(0..6))
  inks = samples.random_inks(edit rng)
  [patch] = samples.inked([samples.random_patch(edit rng)], inks.size, edit rng) else return
  setup = Setup { max_depth: each(0, 2, 4, 24), paper: cream, inks }
  expect bytes_of(setup.picture([Patch { ..patch, overprints: true }]))
    == bytes_of(setup.picture([patch]))
}

test "a tangled patch adds just what it shows by itself" {
  set_time_limit(120s)
  var rng = random.new(each(0..8))
  [patch] = samples.inked([samples.random_patch(edit rng)], 1, edit rng) else panic("there's one")
  expect in_black.plate(page_tint() + [Patch { ..patch, overprints: true }])
    == in_black.plate([patch]).map(level => level.saturating_sub(51))
}

// At a low depth limit, spread paint gives way to a joined patch, so there none is joined.
test "overprinting never takes ink away, or changes one that the patch has at 0" {
  set_time_limit(120s)
  var rng = random.new(each(0..4)), patches = List<Patch>()
  max_depth: Depth = each(0, 3, 24)
  setup = Setup { max_depth, inks: black_and_clear }
  for index in 0..2 {
    shapes =
      relabeled(samples.random_grid(edit rng) + [samples.random_patch(edit rng)], _ => "{index}")
    patches.append(if max_depth < 24 { relabeled(shapes, by_name) } else { shapes })
  }

  patches = samples.inked(patches, 1, edit rng)
  for edit patch in patches[..5] {
    for edit own in patch.sides { own.corner.mix[1] = 10_000 - own.corner.mix[0] }
  }

  var before = List.filled(2, List.filled(side * side, u8(255)))
  for count in 1..=patches.size {
    patches[count - 1].overprints = rng.chance(0.7)
    so_far = relabeled(copy patches[..count], by_overprinting)
    after = [0, 1].map(plate => setup.plate(so_far, plate))
    if patches[count - 1].overprints {
      for plate, levels in after {
        for at, level in levels { expect level <= before[plate][at] }
      }

      if count > 5 { expect after[1] == before[1] }
    }

    before = after
  }
}

test "a coarse patch's spread paint isn't added to a patch that's joined to it" {
  joined = coarse_pair("west overprint", "east overprint")
  expect unsplit.plate(joined) == unsplit.plate(coarse_pair("west", "east"))
}

test "any other patch overprints spread paint, but its own isn't added to anything" {
  coarse = coarse_pair("west", "east")
  alone = unsplit.plate(coarse)
  expect unsplit.plate(coarse + page_tint(overprints: true)) == alone.map(level => level - 51)

  // Its triangles are 39 pixels square.
  over = unsplit.plate(page_tint() + tinted(coarse, _ => true))
  expect over.all(level => level is 204 | 153)
  expect over.count(level => level == 153) == 39 * 39 < alone.count(level => level == 204)
}
