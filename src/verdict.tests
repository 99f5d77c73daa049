// Overprinting patches that meet are added once, with no gap and no dark line, and those that
// overlap are both added.
import random
import ./mesh { Mesh, Patch, Place }
import ./printing { Setup, black, black_and_clear, bytes_of, in_black, in_black_and_clear }
import ./quality { Depth }
import ./samples { by_name, by_overprinting, page_tint, relabeled, tile, tinted }

const one_pixel = Setup { dpi: 254, width: 1, height: 1, inks: black }

// In nanometers, that pixel's center, and four sides that are well off the page.
const pixel_center = 50_000
const far_left = -150_000
const far_right = 250_000
const far_top = -200_000
const far_bottom = 300_000

// Gives the second ink a steep blend from patch to patch, so that their edges are split
// differently.
fn streaked(take patches: List<Patch>, edit rng: random.Rng) -> List<Patch> {
  for edit patch in patches {
    for edit own in patch.sides { own.corner.mix[1] = u16(rng.below(10_001) >> rng.below(8)) }
  }

  patches
}

test "an overprinting grid has no seams, at any depth limit" {
  set_time_limit(120s)
  var rng = random.new(each(0..6))
  grid = samples.random_grid(edit rng)
  setup = Setup { max_depth: each(0, 2, 24), inks: black }
  expect setup.plate(tinted(grid, _ => true)) == setup.plate(tinted(grid, _ => false))
}

test "a grid in which only some patches overprint is rejected, and has no seams if they just touch" {
  set_time_limit(120s)
  var rng = random.new(each(0..6))
  grid = samples.random_grid(edit rng)
  plain = in_black.plate(tinted(grid, _ => false))
  for chosen in [0b0110, 0b1001, 1 + rng.below(14)] {
    patches = tinted(grid, index => ((chosen >> index) & 1) == 1)
    expect Mesh(patches) fails mesh.Conflict { difference: :overprinting, .. }
    expect in_black.plate(relabeled(patches, by_overprinting)) == plain
  }
}

test "overprinting patches that touch without sharing edges have no seams either" {
  set_time_limit(120s)
  var rng = random.new(each(0..12))
  grid = streaked(relabeled(tinted(samples.random_grid(edit rng), _ => true), by_name), edit rng)
  plain = grid.map(patch => Patch { ..patch, overprints: false })
  expect in_black_and_clear.plate(page_tint() + grid)
    == in_black_and_clear.plate(plain).map(level => level - 51)
}

// Pixels at the outline may have any of the grids, so these grids bleed off the page.
test "grids that overprint each other have no seams, even if those coincide" {
  set_time_limit(120s)
  var rng = random.new(each(0..8))
  grids = List.filled_by(2, _ => samples.moved(samples.random_grid(edit rng), at => Place {
    x: 2 * at.x - 20_000_000,
    y: 2 * at.y - 20_000_000,
  }))

  // Each has its own second ink at each corner, so it's split in its own way.
  [art, shadow, varnish] = List.filled_by(3, index => {
    var patches =
      relabeled(samples.inked(grids[rng.below(index + 1) / 2], 2, edit rng), _ => "{index}")
    for edit patch in patches {
      patch.overprints = index > 0
      for edit own in patch.sides { own.corner.mix[0] = 2000 }
    }

    patches
  }) else panic("there are three")

  in_turns = List.filled_by(8, i => copy [shadow, varnish][i % 2][i / 2])
  for patches in [art + shadow + varnish, art + in_turns] {
    setup = Setup { max_depth: each(1, 24), inks: black_and_clear }
    expect setup.plate(patches).all(level => level == 102)
  }
}

// At 254 dpi, these meet on the centers of pixels, or up to 0.15 pixels from them.
test "tiles that meet on or beside centers are added once, and so is one that's collapsed" {
  shift = 50_000 + each(0, 1, -4000, 9000, -10_000, 11_000, -15_000)
  corners = [(-2, -2, 1, 1), (1, -2, 5, 1), (-2, 1, 1, 5), (1, 1, 5, 5)]
  tiles =
    corners.map(((left, top, right, bottom)) => tile("{left} {top}", left, top, right, bottom))

  var row = [tile("line", 1, -2, 1, 5), tile("a", -2, -2, 1, 5), tile("b", 1, -2, 5, 5)]
  (row[1].sides[1].edge_name, row[2].sides[3].edge_name) = ("line 3", "line 1")
  shapes = each(tiles, tiles.reversed(), row.reversed(), copy row[..])
  once = samples.moved(shapes, at => Place { x: at.x + shift, y: at.y + shift })
  first = relabeled(tinted(once, _ => each(false, true)), by_overprinting)
  twice = first + tinted(relabeled(once, _ => "again"), _ => true)
  page = Setup { ..one_pixel, width: 3, height: 3 }.picture(twice)
  expect bytes_of(page) == List.filled(27, u8(153))
}

// Two pairs of joined tiles, whose seams are 0.105 and 0.1 pixels left of the center.
test "two pairs whose seams nearly coincide are each added once, in any order" {
  pairs = [(39_500, "shadow"), (40_000, "varnish")].flat_map(((seam, label)) => {
    var pair = [tile("{label} a", -2, -2, 0, 3), tile("{label} b", 0, -2, 2, 3)]
    pair[1].sides[3].edge_name = "{label} a 1"
    samples.moved(copy pair[..], at => Place { x: at.x + seam, y: at.y })
  })

  var left = tinted(pairs, _ => true)
  var patches = tinted([tile("art", -2, -2, 3, 3)], _ => false)
  while not left.is_empty() { patches.push(left.remove(each(0..left.size))) }
  expect bytes_of(one_pixel.picture(patches)) == [102; 3]
}

// Strips of 20% are 204 by themselves, and 153 on a tint of as much.
test "strips that share edges are added once, however thin they are, at any depth limit" {
  set_time_limit(120s)
  var rng = random.new(each(0..4))
  for round in 0..60 {
    max_depth: Depth = [1, 2, 3, 24][round % 4]
    setup = Setup { max_depth, inks: black }
    scale = if max_depth == 24 { 1 << rng.below(8) } else { 1 }
    widths = List.filled_by(2 + rng.below(3), _ => (1_000_000 + rng.below(2_000_000)) / scale)
    strips = tinted(samples.random_strips(widths, rng.chance(0.5), edit rng), _ => true)
    alone = setup.plate(strips.map(patch => Patch { ..patch, overprints: false }))
    expect setup.plate(strips) == alone

    // Spread paint isn't added to the tint.
    for at, level in setup.plate(page_tint() + strips) {
      expect level == alone[at] - 51 or (max_depth < 24 and level == 204)
    }
  }
}

// The other strip is a copy. It may share one edge, as if the mesh were folded there.
test "strips that lie on each other are both added, even if they share an edge" {
  set_time_limit(120s)
  var rng = random.new(each(0..4))
  for round in 0..40 {
    setup = Setup { max_depth: [1, 2, 3, 24][round % 4], inks: black }
    width = 3_000_000 >> rng.below(8)
    strip = tinted(samples.random_strips([width], rng.chance(0.5), edit rng), _ => true)
    var other = relabeled(strip, _ => "other")
    if round % 8 < 4 { other[0].sides[0].edge_name = strip[0].sides[0].edge_name }
    expect setup.plate(page_tint() + strip + other)
      == setup.plate(page_tint() + strip).map(level => if level == 153 { 102 } else { level })
  }
}

// Each strip has its own steep blend of the clear ink, so that they're split differently.
test "strips that only touch are added once, however thin they are" {
  set_time_limit(120s)
  var rng = random.new(each(0..4))
  for _ in 0..12 {
    widths = List.filled_by(2 + rng.below(3), _ => {
      [0, 2000, 20_000, 80_000, 160_000, 2_000_000][rng.below(6)]
    })

    shapes = relabeled(samples.random_strips(widths, rng.chance(0.3), edit rng), by_name)
    strips = streaked(tinted(shapes, _ => true), edit rng)
    alone = in_black_and_clear.plate(strips.map(patch => Patch { ..patch, overprints: false }))
    expect in_black_and_clear.plate(page_tint() + strips) == alone.map(level => level - 51)
  }
}

test "a thin patch leaves no gap along the seam of a later pair" {
  (middle, half_width) = (pixel_center + each(0, 1000, -9000), each(0, 3, 1000, 6000))
  seam = middle + each(0, half_width, 2000, -11_000)
  hair = tile("hair", middle - half_width, far_top, middle + half_width, far_bottom, unit: 1)
  var west = tile("west", far_left, far_top, seam, far_bottom, unit: 1)
  var east = tile("east", seam, far_top, far_right, far_bottom, unit: 1)
  east.sides[3].edge_name = "west 1"
  expect one_pixel.plate(tinted(each([hair, west, east], [hair, east, west]), _ => true)) == [153]
}

test "a thin patch in a slit between two joined patches isn't added to them" {
  half_width = each(100, 1000, 6000)
  (slit_left, slit_right) = (pixel_center - half_width, pixel_center + half_width)
  west = tile("west", far_left, far_top, slit_left, far_bottom, unit: 1)
  east = tile("east", slit_right, far_top, far_right, far_bottom, unit: 1)

  // They're joined by a patch above the page, whose first and third edges are their tops.
  tops = [west.edge(0), east.edge(0)]
  corners = [tops[0].start, tops[0].end, tops[1].start, tops[1].end]
  var bridge = samples.straight_patch("bridge", mesh.per_side(i => corners[i].place), [0; 4])
  (bridge.sides[0].edge_name, bridge.sides[2].edge_name) = ("west 0", "east 0")

  var left: List<Patch> = [
    tile("hair", slit_left, far_top, slit_right, far_bottom, unit: 1),
    west,
    east,
  ]
  var patches: List<Patch> = [bridge]
  while not left.is_empty() { patches.push(left.remove(each(0..left.size))) }
  expect one_pixel.plate(tinted(patches, _ => true)) == [204]
}
