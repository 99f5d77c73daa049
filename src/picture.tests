import random
import tasks
import ./ink { Ink, InkIndex, Inks }
import ./mesh { Corner, Place }
import ./model
import ./printing {
  Setup, black, black_and_clear, bytes_of, cream, excess_of, expect_inside_painted, for_each_spot,
  side,
}
import ./samples { by_name, by_overprinting, mix_of, page_tint, place, relabeled, tile, tinted }

test "every center inside a tangled patch is painted, at any depth limit" {
  set_time_limit(120s)
  var rng = random.new(1), found = 0
  for round in 0..80 {
    patches: List<Patch> = [samples.random_patch(edit rng)]
    setup = Setup { max_depth: [0, 1, 2, 4, 24][round % 5] }
    found += expect_inside_painted(patches, setup.render(patches))
  }

  expect found > 80 * 1000
}

test "every center inside a grid is painted, at any depth limit" {
  var rng = random.new(each(0..4))
  patches = samples.random_grid(edit rng)
  expect expect_inside_painted(patches, Setup { max_depth: each(0, 2, 24) }.render(patches)) > 3000
}

// The renderer may be off by a fifth of a pixel, and the spots are up to a tenth apart. It may also
// be off by one level, and then rounds. A seam or a stray pixel is far outside that.
test "each painted pixel has a color that the mesh has close to its center" {
  set_time_limit(120s)
  var rng = random.new(each(0..6))
  patches = samples.random_grid(edit rng)
  var lowest = List.filled(side * side, [999.0; 3]), highest = List.filled(side * side, [-999.0; 3])
  for patch in patches {
    for_each_spot(patch, 500, (u, v, index, _, distance) => {
      if distance > 0.27 { return }
      for channel in 0..3 {
        level = model.level(patch, u, v, channel)
        lowest[index][channel] = min(lowest[index][channel], level)
        highest[index][channel] = max(highest[index][channel], level)
      }
    })
  }

  pixels = Setup {}.render(patches)
  for index, pixel in pixels {
    levels = pixel else continue
    for channel, level in levels {
      expect lowest[index][channel] - 1.5 <= F64(level) <= highest[index][channel] + 1.5
    }
  }
}

test "nothing shows through between patches that touch without sharing edges" {
  var rng = random.new(each(0..10))
  var patches = relabeled(samples.random_grid(edit rng), by_name)
  for edit patch in patches {
    for edit own in patch.sides { own.corner.color = u32(rng.below(1 << 16)) }
  }

  pixels = Setup {}.render([tile("under", -90, -90, 490, 490, 0xff0000)] + patches)
  _ = expect_inside_painted(patches, pixels.map(pixel => if pixel?.get(0) == 0 {
    pixel
  } else {
    none
  }))
}

test "the picture doesn't depend on where its bands begin" {
  var rng = random.new(each(0..10))
  page = Setup { max_depth: each(1, 24) }.picture([samples.random_patch(edit rng)])
  by_row = List.filled_by(side, row => page.render_rows(row, row + 1).bytes)
  expect by_row.flat_map(bytes => copy bytes) == page.render_rows(0, side).bytes
}

test "skipping the pieces that are far from a row changes nothing" {
  set_time_limit(120s)
  var rng = random.new(each(0..12))
  page = Setup { max_depth: each(0, 1, 2, 3, 24) }.picture([samples.random_patch(edit rng)])
  var whole = Band(side, 0, side, 0xffffff)
  for piece in samples.pieces_of(page.patches[0], _ => true) { whole.paint(piece, 0) }
  by_row = List.filled_by(side, row => page.render_rows(row, row + 1).bytes)
  expect by_row.flat_map(bytes => copy bytes) == whole.to_bytes()
}

// Each row has a color that spells its number. The sizes are on both sides of the end of a band,
// and of a group of bands, and the widest picture has shorter bands than the rest.
test "every row comes out in its place" {
  set_time_limit(120s)
  (width, height) = each((2, 1), (2, 64), (2, 65), (2, 1024), (2, 1025), (3, 2200), (17_000, 70))
  stripes = List.filled_by(height, row => tile("{row}", 1, row, 2, row + 1, u32(row)))
  var expected = concat(["P6\n{width} {height}\n255\n"])
  for row in 0..height {
    expected.extend([255, 255, 255, 0, u8(row / 256), u8(row % 256)])
    expected.grow_by(3 * (width - 2), 255)
  }

  var ppm = List<u8>()
  page = Setup { dpi: 254, width, height }.picture(stripes)
  expect page.write_ppm(bytes => ppm.extend(bytes)) == Findings {}
  expect ppm.size == expected.size
  for at, byte in ppm { expect byte == expected[at] }
}

test "coarse patches are listed once each, in the file's order, wherever they are in the picture" {
  var tiles = [(2190, 2200), (500, 510), (0, 10), (1000, 1100), (2300, 2310)].map(
    ((top, bottom)) => tile("{top}", 0, top, 4, bottom)
  )
  for index in [0, 2, 3, 4] { tiles[index].sides[0].corner.color = 0xffffff }

  // The second needs no splitting, and the last is off the page.
  page = Setup { dpi: 254, width: 4, height: 2200, max_depth: 1 }.picture(tiles)
  expect page.write_ppm(_ => {}).coarse_patches == [0, 2, 3]
}

// At 254 dpi, a pixel is 100,000 nm.
test pixels_in {
  49_999, 254  => 0
  50_000, 254  => 1
  149_999, 254 => 1
  150_000, 254 => 2
}

// How many pieces it takes to paint a picture of 4 by 4 pixels, if a millimeter is a pixel.
fn pieces_in_close_up(patch: Patch) -> Int {
  window = band.Window { width: 4, top: 0, bottom: 4 }
  samples.pieces_of(
    Splitter(patch, samples.settings(max_depth: 40)),
    piece => window.is_near(piece),
  ).size
}

test "a large bow tie of one color is little work where it crosses" {
  far = 100_000
  places = [place(-far, -far), place(far, -far), place(-far, far), place(far, far)]
  expect pieces_in_close_up(samples.straight_patch("bow tie", places, [0; 4])) < 10_000
}

// A curve takes about √size steps, and a patch may be collapsed so that a few whole curves of it
// lie in the picture. But the work mustn't grow faster than that, whatever its edges and colors.
test "the work in a close-up grows no faster than the square root of a patch's size" (seed: Int) {
  var rng = random.new(seed)
  for far in [10_000, 1_000_000] {
    expect pieces_in_close_up(samples.plain_patch(far, edit rng)) <= 100 * far.isqrt()
  }
}

// Draws a picture of 4,001 pixels by 1, with the origin at its center. A pixel is 1.016 mm.
fn expect_row_within_2_megabytes(patch: Patch) {
  patches = samples.moved([patch], at => Place { x: at.x + 4001 * 508_000, y: at.y + 508_000 })
  strip = Setup { dpi: 25, width: 4001, height: 1, max_depth: 40 }.picture(patches)
  expect tasks.isolated(
    limits: tasks.Limits { memory: 2 << 20 },
    () => strip.render_rows(0, 1),
  ) succeeds
}

test "a patch that's collapsed onto a row doesn't fill memory" {
  places = [place(-2000, 0), place(2000, 0), place(-2000, 0), place(2000, 0)]
  expect_row_within_2_megabytes(samples.straight_patch("line", places, [0; 4]))
}

test "a band's memory doesn't depend on how many pieces it gets" (seed: Int) {
  var rng = random.new(seed)
  patch = if rng.chance(0.5) {
    samples.random_patch(edit rng)
  } else {
    samples.plain_patch(20, edit rng)
  }

  squeeze = 1 << rng.below(20)
  expect_row_within_2_megabytes(
    samples.moved([patch], at => Place { x: at.x * 20, y: at.y / squeeze })[0]
  )
}

// A row of pixels on gray paper, in two inks that absorb red and green.
const two_ink_row = Setup {
  dpi: 254,
  width: 4,
  height: 1,
  paper: 0xc8c8c8,
  inks: [Ink { name: "cyan", color: 0x00ffff }, Ink { name: "magenta", color: 0xff00ff }],
}

test "a later patch replaces all the inks beneath it, even those that it has at 0" {
  tiles: List<Patch> = [
    tile("under", 0, 0, 3, 1, mix: mix_of([10_000, 2500])),
    tile("hole", 1, 0, 2, 1),
    tile("tint", 2, 0, 3, 1, mix: mix_of([0, 5000])),
  ]

  expect bytes_of(two_ink_row.picture(tiles))
    == [0, 150, 200, 200, 200, 200, 200, 100, 200, 200, 200, 200]
}

test "inks are blended as percentages, and not as light" {
  var ramp = tile("ramp", 0, 0, 4, 1)
  for i in [1, 2] { ramp.sides[i].corner.mix[0] = 10_000 }
  expect bytes_of(two_ink_row.picture([ramp])).chunks(3).map(rgb => rgb[0]) == [175, 125, 75, 25]
}

test "marked pixels are summed up over all the bands, and the earliest patch is named" {
  tiles = [
    (500, 510, 5000),
    (2190, 2300, 5001),
    (0, 10, 6000),
    (1000, 1100, 9000),
    (1050, 1100, 0),
  ].map(((top, bottom, hundredths)) => tile("{top}", 0, top, 4, bottom, mix: mix_of([hundredths])))

  page = Setup { dpi: 254, width: 4, height: 2200, inks: black }.picture(tiles)
  expect excess_of(page, View { ink_limit: 50 })
    == Excess { pixels: 4 * (10 + 10 + 50), highest: 90 * ink.one_percent, first_patch: 1 }
}

fn tangle_or_grid(edit rng: random.Rng) -> List<Patch> {
  if rng.chance(0.5) { [samples.random_patch(edit rng)] } else { samples.random_grid(edit rng) }
}

test "an ink that's solid at every corner is black at every center inside, at any depth limit" {
  set_time_limit(120s)
  var rng = random.new(each(0..5))
  (patches, inks) = samples.varnished(tangle_or_grid(edit rng), edit rng)
  plate = inks.find_where(own => own.name == "varnish") else panic("there's a varnish")
  page = Setup { max_depth: each(0, 2, 24), paper: 0x808080, inks }.picture(patches)
  bytes = bytes_of(page, View { plate })
  expect bytes.all(level => level is 0 | 255)
  pixels = bytes.chunks(3).map(rgb => if rgb == [0, 0, 0] { some([u8(0); 3]) } else { none })
  expect expect_inside_painted(patches, pixels) > 500
}

// A plate gives a percentage to half a level, and the proof and the marks have to fit those.
test "the proof, the plates and the ink limit are in register, at any depth limit" {
  set_time_limit(120s)
  var rng = random.new(each(0..8))
  inks = samples.random_inks(edit rng)
  patches = samples.inked(tangle_or_grid(edit rng), inks.size, edit rng)
  setup = Setup { max_depth: each(0, 3, 24), paper: cream, inks }
  page = setup.picture(patches)
  views = [View {}] + List.filled_by(inks.size, i => View { plate: InkIndex(i) })
  pictures = views.map(view => bytes_of(page, view))
  expect pictures[1] == bytes_of(Setup { ..setup, paper: 0 }.picture(patches), views[1])

  // No pixel of this paper's proof is as green as a mark.
  ink_limit = 35 * inks.size
  marked = views.map(view => bytes_of(page, View { ..view, ink_limit }))
  var marks = 0
  for at in 0..3 * side * side by 3 {
    is_marked = marked[0][at..at + 3] == [0, 255, 0]
    for i, picture in marked {
      expect picture[at..at + 3]
        == if is_marked { marked[0][at..at + 3] } else { pictures[i][at..at + 3] }
    }

    shares = pictures[1..].map(plate => 1 - F64(plate[at]) / 255)
    over = 100 * shares.sum() - F64(ink_limit)
    expect (over > 0) == is_marked or over.abs() <= F64(inks.size) * 50.001 / 255
    var red = 240.0
    for i, own in inks { red *= 1 - shares[i] * (1 - F64(own.color >> 16) / 255) }
    expect (F64(pictures[0][at]) - red).abs() <= 0.5 + F64(inks.size) / 2
    if is_marked { marks += 1 }
  }

  for view in views {
    expect (excess_of(page, View { ..view, ink_limit })?.pixels else 0) == marks
  }
}

test "corners that total just the limit are never marked, and a hundredth more always is" {
  set_time_limit(120s)
  var rng = random.new(each(0..6))
  var patch = samples.random_patch(edit rng)
  more = each(0, 1)
  for edit own in patch.sides {
    (first, second) = (2000 + rng.below(3000), 2000 + rng.below(3000))
    own.corner.color = 0
    own.corner.mix = mix_of([first, 0, 5000, 0, second, 0, 0, 10_000 - first - second + more])
  }

  inks: Inks = List.filled(8, Ink { name: "", color: 0 })
  page = Setup { max_depth: each(0, 3, 24), inks }.picture([patch])

  // The third ink is halfway between two levels, so a rounding error would show as a speck.
  plate = bytes_of(page, View { plate: 2 })
  expect plate.all(level => level is 128 | 255)
  expect bytes_of(page, View { plate: 1 }).all(level => level == 255)
  painted = plate.count(level => level == 128) / 3
  marks = excess_of(page, View { ink_limit: 150 })?.pixels else 0
  expect painted > 500 and marks == more * painted
}

const in_black = Setup { inks: black }
const in_black_and_clear = Setup { inks: black_and_clear }

test "alone on the paper, a patch looks the same if it overprints, at any depth limit" {
  set_time_limit(120s)
  var rng = random.new(each(0..6))
  inks = samples.random_inks(edit rng)
  [patch] = samples.inked([samples.random_patch(edit rng)], inks.size, edit rng) else return
  setup = Setup { max_depth: each(0, 2, 4, 24), paper: cream, inks }
  expect bytes_of(setup.picture([Patch { ..patch, overprints: true }]))
    == bytes_of(setup.picture([patch]))
}

const unsplit = Setup { max_depth: 0, inks: black }

// Two coarse patches side by side, whose left and right edges bulge. They share the one between
// them.
fn coarse_pair(first: Str, second: Str) -> List<Patch> {
  text = """
    page 40 40
    ink black #000000
    patch {first}
    corner 10 10 20\nedge a\ncorner 20 10 20\nedge seam
    corner 20 30 20\nedge b\ncorner 10 30 20\nedge c 0 25 0 15
    patch {second}
    corner 20 10 20\nedge d\ncorner 30 10 20\nedge e 40 15 40 25
    corner 30 30 20\nedge f\ncorner 20 30 20\nedge seam
    """
  reader.parse(text).mesh.patches
}

test "a coarse patch's spread paint isn't added to a patch that's joined to it" {
  joined = coarse_pair("west overprint", "east overprint")
  expect unsplit.plate(joined) == unsplit.plate(coarse_pair("west", "east"))
}

test "any other patch overprints spread paint, but its own isn't added to anything" {
  coarse = coarse_pair("west", "east")
  alone = unsplit.plate(coarse)
  expect unsplit.plate(coarse + page_tint(overprints: true)) == alone.map(level => level - 51)

  // Its triangles are 39 pixels square.
  over = unsplit.plate(page_tint() + tinted(coarse, _ => true))
  expect over.all(level => level is 204 | 153)
  expect over.count(level => level == 153) == 39 * 39 < alone.count(level => level == 204)
}

// Gives the second ink a steep blend from patch to patch, so that their edges are split
// differently.
fn streaked(take patches: List<Patch>, edit rng: random.Rng) -> List<Patch> {
  for edit patch in patches {
    for edit own in patch.sides { own.corner.mix[1] = u16(rng.below(10_001) >> rng.below(8)) }
  }

  patches
}

test "an overprinting grid has no seams, at any depth limit" {
  set_time_limit(120s)
  var rng = random.new(each(0..6))
  grid = samples.random_grid(edit rng)
  setup = Setup { max_depth: each(0, 2, 24), inks: black }
  expect setup.plate(tinted(grid, _ => true)) == setup.plate(tinted(grid, _ => false))
}

test "a grid in which only some patches overprint is rejected, and has no seams if they just touch" {
  set_time_limit(120s)
  var rng = random.new(each(0..6))
  grid = samples.random_grid(edit rng)
  plain = in_black.plate(tinted(grid, _ => false))
  for chosen in [0b0110, 0b1001, 1 + rng.below(14)] {
    patches = tinted(grid, index => ((chosen >> index) & 1) == 1)
    expect Mesh(patches) fails mesh.Conflict { difference: :overprinting, .. }
    expect in_black.plate(relabeled(patches, by_overprinting)) == plain
  }
}

test "overprinting patches that touch without sharing edges have no seams either" {
  set_time_limit(120s)
  var rng = random.new(each(0..12))
  grid = streaked(relabeled(tinted(samples.random_grid(edit rng), _ => true), by_name), edit rng)
  plain = grid.map(patch => Patch { ..patch, overprints: false })
  expect in_black_and_clear.plate(page_tint() + grid)
    == in_black_and_clear.plate(plain).map(level => level - 51)
}

// Pixels at the outline may have any of the layers, so these grids bleed off the page.
test "grids that overprint each other have no seams, even if those coincide" {
  set_time_limit(120s)
  var rng = random.new(each(0..8))
  grids = List.filled_by(2, _ => samples.moved(samples.random_grid(edit rng), at => Place {
    x: 2 * at.x - 20_000_000,
    y: 2 * at.y - 20_000_000,
  }))

  // Each has its own second ink at each corner, so it's split in its own way.
  [art, shadow, varnish] = List.filled_by(3, layer => {
    var patches =
      relabeled(samples.inked(grids[rng.below(layer + 1) / 2], 2, edit rng), _ => "{layer}")
    for edit patch in patches {
      patch.overprints = layer > 0
      for edit own in patch.sides { own.corner.mix[0] = 2000 }
    }

    patches
  }) else panic("there are three")

  in_turns = List.filled_by(8, i => copy [shadow, varnish][i % 2][i / 2])
  for patches in [art + shadow + varnish, art + in_turns] {
    setup = Setup { max_depth: each(1, 24), inks: black_and_clear }
    expect setup.plate(patches).all(level => level == 102)
  }
}

// At 254 dpi, these meet on the centers of pixels, or up to 0.15 pixels from them.
test "tiles that meet on or beside centers are added once, and so is one that's collapsed" {
  shift = 50_000 + each(0, 1, -4000, 9000, -10_000, 11_000, -15_000)
  corners = [(-2, -2, 1, 1), (1, -2, 5, 1), (-2, 1, 1, 5), (1, 1, 5, 5)]
  tiles =
    corners.map(((left, top, right, bottom)) => { tile("{left} {top}", left, top, right, bottom) })

  var row = [tile("line", 1, -2, 1, 5), tile("a", -2, -2, 1, 5), tile("b", 1, -2, 5, 5)]
  (row[1].sides[1].edge_name, row[2].sides[3].edge_name) = ("line 3", "line 1")
  shapes = each(tiles, tiles.reversed(), row.reversed(), copy row[..])
  once = samples.moved(shapes, at => Place { x: at.x + shift, y: at.y + shift })
  first = relabeled(tinted(once, _ => each(false, true)), by_overprinting)
  twice = first + tinted(relabeled(once, _ => "again"), _ => true)
  page = Setup { ..one_pixel, width: 3, height: 3 }.picture(twice)
  expect bytes_of(page) == List.filled(27, u8(153))
}

// Two layers of two tiles, whose seams are 0.105 and 0.1 pixels left of the center.
test "two layers whose seams nearly coincide are each added once, in any order" {
  layers = [(39_500, "shadow"), (40_000, "varnish")].flat_map(((seam, label)) => {
    var pair = [tile("{label} a", -2, -2, 0, 3), tile("{label} b", 0, -2, 2, 3)]
    pair[1].sides[3].edge_name = "{label} a 1"
    samples.moved(copy pair[..], at => Place { x: at.x + seam, y: at.y })
  })

  var left = tinted(layers, _ => true)
  var patches = tinted([tile("art", -2, -2, 3, 3)], _ => false)
  while not left.is_empty() { patches.push(left.remove(each(0..left.size))) }
  expect bytes_of(one_pixel.picture(patches)) == [102; 3]
}

test "a tangled patch adds just what it shows by itself" {
  set_time_limit(120s)
  var rng = random.new(each(0..8))
  [patch] = samples.inked([samples.random_patch(edit rng)], 1, edit rng) else panic("there's one")
  expect in_black.plate(page_tint() + [Patch { ..patch, overprints: true }])
    == in_black.plate([patch]).map(level => level.saturating_sub(51))
}

// At a low depth limit, spread paint gives way to a joined patch, so there none is joined.
test "overprinting never takes ink away, or changes one that the patch has at 0" {
  set_time_limit(120s)
  var rng = random.new(each(0..4)), patches = List<Patch>()
  max_depth: Depth = each(0, 3, 24)
  setup = Setup { max_depth, inks: black_and_clear }
  for layer in 0..2 {
    shapes =
      relabeled(samples.random_grid(edit rng) + [samples.random_patch(edit rng)], _ => "{layer}")
    patches.append(if max_depth < 24 { relabeled(shapes, by_name) } else { shapes })
  }

  patches = samples.inked(patches, 1, edit rng)
  for edit patch in patches[..5] {
    for edit own in patch.sides { own.corner.mix[1] = 10_000 - own.corner.mix[0] }
  }

  var before = List.filled(2, List.filled(side * side, u8(255)))
  for count in 1..=patches.size {
    patches[count - 1].overprints = rng.chance(0.7)
    so_far = relabeled(copy patches[..count], by_overprinting)
    after = [0, 1].map(plate => setup.plate(so_far, plate))
    if patches[count - 1].overprints {
      for plate, levels in after {
        for at, level in levels { expect level <= before[plate][at] }
      }

      if count > 5 { expect after[1] == before[1] }
    }

    before = after
  }
}

// A plate's level is 2.55 for each percent, so each of these alone would be white.
test "sums aren't rounded, for a plate or for the ink limit" {
  mix = mix_of([15, 1000])
  tiles = List.filled_by(10, i => Patch { ..tile("{i}", -i, 0, 1, 1, mix: mix), overprints: true })
  page = Setup { ..two_ink_row, width: 1 }.picture(tiles)
  expect bytes_of(page, View { plate: 0 }) == [251; 3]
  expect excess_of(page, View { ink_limit: 101 })
    == Excess { pixels: 1, highest: 1015 * ink.one_percent / 10, first_patch: 9 }
}

test "with overprinting, the picture doesn't depend on where its bands begin" {
  set_time_limit(120s)
  var rng = random.new(each(0..4))
  grid = samples.random_grid(edit rng)
  shapes = grid + relabeled(grid, _ => "again") + [samples.random_patch(edit rng)]
  patches = relabeled(tinted(shapes, index => index > 2), by_overprinting)
  page = Setup { max_depth: each(1, 24), inks: black }.picture(patches)
  by_row = List.filled_by(side, row => page.render_rows(row, row + 1).bytes)
  expect by_row.flat_map(bytes => copy bytes) == page.render_rows(0, side).bytes
}

// Copies some shapes for each of several layers, which share out 70% of each of two inks at every
// corner. The first layer has `more` hundredths of the second ink on top of that, and a solid
// third.
fn even_layers(shapes: List<Patch>, count: Int, more: Int, edit rng: random.Rng) -> List<Patch> {
  var shares = Map<(Place, Int), List<Int>>(), patches = List<Patch>()
  for layer in 0..count {
    for shape in relabeled(shapes, _ => "{layer}") {
      var patch = Patch { ..samples.restarted(shape, edit rng), overprints: layer > 0 }
      for edit own in patch.sides {
        own.corner = Corner { place: own.corner.place }
        for i in 0..2 {
          cuts = shares.get_or_insert((own.corner.place, i), random_cuts(count, edit rng))
          own.corner.mix[i] = u16(cuts[layer + 1] - cuts[layer])
        }

        if layer == 0 {
          own.corner.mix[1] += u16(more)
          own.corner.mix[2] = 10_000
        }
      }

      patches.push(patch)
    }
  }

  patches
}

// Cuts 70% into parts, which are often all or none of it.
fn random_cuts(parts: Int, edit rng: random.Rng) -> List<Int> {
  cuts = List.filled_by(parts - 1, _ => [0, 7000, rng.below(7000), rng.below(7000)][rng.below(4)])
  (cuts + [0, 7000]).sorted()
}

// 70% is halfway between two levels, so the least bit more shows on its plate. A center that's just
// outside the outline may be reached by only the later layers, so the varnish tells which to judge.
test "blends with one outline and an even sum are even, and are marked only if that's over" {
  set_time_limit(120s)
  var rng = random.new(each(0..10))
  more = each(0, 1)
  patches = even_layers(samples.random_grid(edit rng), 2 + rng.below(2), more, edit rng)
  setup = Setup { inks: black_and_clear + [Ink { name: "varnish", color: 0xffffff }] }
  varnish = setup.plate(patches, 2)
  for at, level in setup.plate(patches) {
    expect level == 77 or (level > 77 and varnish[at] == 255)
  }

  excess = excess_of(setup.picture(patches), View { ink_limit: 240 })
  expect (excess?.pixels else 0) == more * varnish.count(level => level == 0)
}

// Tiles across the page, in any order. Their ink rises from 0, or falls from `first`.
fn cut_ramp(first: Int, label: Str, edit rng: random.Rng) -> List<Patch> {
  cuts = (List.filled_by(rng.below(12), _ => rng.below(400)) + [0, 400]).sorted()
  var tiles = List.filled_by(cuts.size - 1, i => {
    var patch = tile("{label} {i}", cuts[i], -10, cuts[i + 1], 410)
    patch.sides[3].edge_name = "{label} {i - 1} 1"
    for edit own in patch.sides {
      own.corner.mix[0] = u16((first - 15 * own.corner.place.x / 100_000).abs())
    }

    samples.restarted(patch, edit rng)
  })

  rng.shuffle(edit tiles)
  tiles
}

test "blends with an even sum are even wherever each is cut into patches" {
  set_time_limit(120s)
  var rng = random.new(each(0..20))
  shadow = cut_ramp(7000, "shadow", edit rng).map(patch => Patch { ..patch, overprints: true })
  expect in_black.plate(cut_ramp(0, "art", edit rng) + shadow).all(level => level == 77)
}

// Strips of 20% are 204 by themselves, and 153 on a tint of as much.
test "strips that share edges are added once, however thin they are, at any depth limit" {
  set_time_limit(120s)
  var rng = random.new(each(0..4))
  for round in 0..60 {
    max_depth: Depth = [1, 2, 3, 24][round % 4]
    setup = Setup { max_depth, inks: black }
    scale = if max_depth == 24 { 1 << rng.below(8) } else { 1 }
    widths = List.filled_by(2 + rng.below(3), _ => (1_000_000 + rng.below(2_000_000)) / scale)
    strips = tinted(samples.random_strips(widths, rng.chance(0.5), edit rng), _ => true)
    alone = setup.plate(strips.map(patch => Patch { ..patch, overprints: false }))
    expect setup.plate(strips) == alone

    // Spread paint isn't added to the tint.
    for at, level in setup.plate(page_tint() + strips) {
      expect level == alone[at] - 51 or (max_depth < 24 and level == 204)
    }
  }
}

// The other strip is a copy. It may share one edge, as if the mesh were folded there.
test "strips that lie on each other are both added, even if they share an edge" {
  set_time_limit(120s)
  var rng = random.new(each(0..4))
  for round in 0..40 {
    setup = Setup { max_depth: [1, 2, 3, 24][round % 4], inks: black }
    width = 3_000_000 >> rng.below(8)
    strip = tinted(samples.random_strips([width], rng.chance(0.5), edit rng), _ => true)
    var other = relabeled(strip, _ => "other")
    if round % 8 < 4 { other[0].sides[0].edge_name = strip[0].sides[0].edge_name }
    expect setup.plate(page_tint() + strip + other)
      == setup.plate(page_tint() + strip).map(level => if level == 153 { 102 } else { level })
  }
}

// Each strip has its own steep blend of the clear ink, so that they're split differently.
test "strips that only touch are added once, however thin they are" {
  set_time_limit(120s)
  var rng = random.new(each(0..4))
  for _ in 0..12 {
    widths = List.filled_by(2 + rng.below(3), _ => {
      [0, 2000, 20_000, 80_000, 160_000, 2_000_000][rng.below(6)]
    })

    shapes = relabeled(samples.random_strips(widths, rng.chance(0.3), edit rng), by_name)
    strips = streaked(tinted(shapes, _ => true), edit rng)
    alone = in_black_and_clear.plate(strips.map(patch => Patch { ..patch, overprints: false }))
    expect in_black_and_clear.plate(page_tint() + strips) == alone.map(level => level - 51)
  }
}

const one_pixel = Setup { dpi: 254, width: 1, height: 1, inks: black }

// In nanometers, that pixel's center, and two places that are well off the page.
const pixel_center = 50_000
const low = -150_000
const high = 250_000

test "a thin patch leaves no gap along the seam of a later layer" {
  (middle, half_width) = (pixel_center + each(0, 1000, -9000), each(0, 3, 1000, 6000))
  seam = middle + each(0, half_width, 2000, -11_000)
  hair = tile("hair", middle - half_width, low, middle + half_width, high, unit: 1)
  var west = tile("west", low, low, seam, high, unit: 1)
  var east = tile("east", seam, low, high, high, unit: 1)
  east.sides[3].edge_name = "west 1"
  expect one_pixel.plate(tinted(each([hair, west, east], [hair, east, west]), _ => true)) == [153]
}

test "a thin patch in a slit between two joined patches isn't added to them" {
  half_width = each(100, 1000, 6000)
  (slit_left, slit_right) = (pixel_center - half_width, pixel_center + half_width)
  west = tile("west", low, low, slit_left, high, unit: 1)
  east = tile("east", slit_right, low, high, high, unit: 1)

  // They're joined by a patch above the page, whose first and third edges are their tops.
  tops = [west.edge(0), east.edge(0)]
  corners = [tops[0].start, tops[0].end, tops[1].start, tops[1].end]
  var bridge = samples.straight_patch("bridge", mesh.per_side(i => corners[i].place), [0; 4])
  (bridge.sides[0].edge_name, bridge.sides[2].edge_name) = ("west 0", "east 0")

  var left: List<Patch> = [tile("hair", slit_left, low, slit_right, high, unit: 1), west, east]
  var patches: List<Patch> = [bridge]
  while not left.is_empty() { patches.push(left.remove(each(0..left.size))) }
  expect one_pixel.plate(tinted(patches, _ => true)) == [204]
}

// The tip is a collapsed edge with different percentages at its ends, and it's just beside a
// center.
test "blends with an even sum are even at the tip of a leaf too" {
  var rng = random.new(each(0..10))
  leaf = samples.random_strips([3_000_000], true, edit rng)
  tip = leaf[0].sides.map(own => own.corner.place).min() else panic("there are four corners")
  [shape] = samples.moved(leaf, at => Place {
    x: at.x - tip.x + 1_798_000,
    y: at.y - tip.y + 20_066_000,
  }) else panic("there's one")

  var art = shape, shadow = Patch { ..relabeled([shape], _ => "shadow")[0], overprints: true }
  for i in 0..4 {
    art.sides[i].corner.mix[0] = u16(rng.below(7001))
    shadow.sides[i].corner.mix[0] = 7000 - art.sides[i].corner.mix[0]
  }

  expect in_black.plate([art, samples.restarted(shadow, edit rng)])[39 * side + 3] == 77
}
