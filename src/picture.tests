// Which pixels are painted, how bands make up a picture, and the work and memory that a band takes.
import random
import tasks
import ./mesh { Place }
import ./model
import ./printing { Setup, black, expect_inside_painted, for_each_spot, side }
import ./samples { by_name, by_overprinting, place, relabeled, tile, tinted }

// How many pieces it takes to paint a picture of 4 by 4 pixels, if a millimeter is a pixel.
fn pieces_in_close_up(patch: Patch) -> Int {
  window = band.Window { width: 4, top: 0, bottom: 4 }
  samples.pieces_of(
    Splitter(patch, samples.settings(max_depth: 40)),
    piece => window.is_near(piece),
  ).size
}

// Draws a picture of 4,001 pixels by 1, with the origin at its center. A pixel is 1.016 mm.
fn expect_row_within_2_megabytes(patch: Patch) {
  patches = samples.moved([patch], at => Place { x: at.x + 4001 * 508_000, y: at.y + 508_000 })
  strip = Setup { dpi: 25, width: 4001, height: 1, max_depth: 40 }.picture(patches)
  expect tasks.isolated(
    limits: tasks.Limits { memory: 2 << 20 },
    () => strip.render_rows(0, 1),
  ) succeeds
}

test "every center inside a tangled patch is painted, at any depth limit" {
  set_time_limit(120s)
  var rng = random.new(1), found = 0
  for round in 0..80 {
    patches: List<Patch> = [samples.random_patch(edit rng)]
    setup = Setup { max_depth: [0, 1, 2, 4, 24][round % 5] }
    found += expect_inside_painted(patches, setup.render(patches))
  }

  expect found > 80 * 1000
}

test "every center inside a grid is painted, at any depth limit" {
  var rng = random.new(each(0..4))
  patches = samples.random_grid(edit rng)
  expect expect_inside_painted(patches, Setup { max_depth: each(0, 2, 24) }.render(patches)) > 3000
}

// The renderer may be off by a fifth of a pixel, and the spots are up to a tenth apart. It may also
// be off by one level, and then rounds. A seam or a stray pixel is far outside that.
test "each painted pixel has a color that the mesh has close to its center" {
  set_time_limit(120s)
  var rng = random.new(each(0..6))
  patches = samples.random_grid(edit rng)
  var lowest = List.filled(side * side, [999.0; 3]), highest = List.filled(side * side, [-999.0; 3])
  for patch in patches {
    for_each_spot(patch, 500, (u, v, index, _, distance) => {
      if distance > 0.27 { return }
      for channel in 0..3 {
        level = model.level(patch, u, v, channel)
        lowest[index][channel] = min(lowest[index][channel], level)
        highest[index][channel] = max(highest[index][channel], level)
      }
    })
  }

  pixels = Setup {}.render(patches)
  for index, pixel in pixels {
    levels = pixel else continue
    for channel, level in levels {
      expect lowest[index][channel] - 1.5 <= F64(level) <= highest[index][channel] + 1.5
    }
  }
}

test "nothing shows through between patches that touch without sharing edges" {
  var rng = random.new(each(0..10))
  var patches = relabeled(samples.random_grid(edit rng), by_name)
  for edit patch in patches {
    for edit own in patch.sides { own.corner.color = u32(rng.below(1 << 16)) }
  }

  pixels = Setup {}.render([tile("under", -90, -90, 490, 490, 0xff0000)] + patches)
  _ = expect_inside_painted(patches, pixels.map(pixel => if pixel?.get(0) == 0 {
    pixel
  } else {
    none
  }))
}

test "the picture doesn't depend on where its bands begin" {
  var rng = random.new(each(0..10))
  page = Setup { max_depth: each(1, 24) }.picture([samples.random_patch(edit rng)])
  by_row = List.filled_by(side, row => page.render_rows(row, row + 1).bytes)
  expect by_row.flat_map(bytes => copy bytes) == page.render_rows(0, side).bytes
}

test "with overprinting, the picture doesn't depend on where its bands begin" {
  set_time_limit(120s)
  var rng = random.new(each(0..4))
  grid = samples.random_grid(edit rng)
  shapes = grid + relabeled(grid, _ => "again") + [samples.random_patch(edit rng)]
  patches = relabeled(tinted(shapes, index => index > 2), by_overprinting)
  page = Setup { max_depth: each(1, 24), inks: black }.picture(patches)
  by_row = List.filled_by(side, row => page.render_rows(row, row + 1).bytes)
  expect by_row.flat_map(bytes => copy bytes) == page.render_rows(0, side).bytes
}

test "skipping the pieces that are far from a row changes nothing" {
  set_time_limit(120s)
  var rng = random.new(each(0..12))
  page = Setup { max_depth: each(0, 1, 2, 3, 24) }.picture([samples.random_patch(edit rng)])
  var whole = Band(side, 0, side, 0xffffff)
  for piece in samples.pieces_of(page.patches[0], _ => true) { whole.paint(piece, 0) }
  by_row = List.filled_by(side, row => page.render_rows(row, row + 1).bytes)
  expect by_row.flat_map(bytes => copy bytes) == whole.to_bytes()
}

// Each row has a color that spells its number. The sizes are on both sides of the end of a band,
// and of a group of bands, and the widest picture has shorter bands than the rest.
test "every row comes out in its place" {
  set_time_limit(120s)
  (width, height) = each((2, 1), (2, 64), (2, 65), (2, 1024), (2, 1025), (3, 2200), (17_000, 70))
  stripes = List.filled_by(height, row => tile("{row}", 1, row, 2, row + 1, u32(row)))
  var expected = concat(["P6\n{width} {height}\n255\n"])
  for row in 0..height {
    expected.extend([255, 255, 255, 0, u8(row / 256), u8(row % 256)])
    expected.grow_by(3 * (width - 2), 255)
  }

  var ppm = List<u8>()
  page = Setup { dpi: 254, width, height }.picture(stripes)
  expect page.write_ppm(bytes => ppm.extend(bytes)) == Findings {}
  expect ppm.size == expected.size
  for at, byte in ppm { expect byte == expected[at] }
}

test "coarse patches are listed once each, in the file's order, wherever they are in the picture" {
  var tiles = [(2190, 2200), (500, 510), (0, 10), (1000, 1100), (2300, 2310)].map(
    ((top, bottom)) => tile("{top}", 0, top, 4, bottom)
  )
  for index in [0, 2, 3, 4] { tiles[index].sides[0].corner.color = 0xffffff }

  // The second needs no splitting, and the last is off the page.
  page = Setup { dpi: 254, width: 4, height: 2200, max_depth: 1 }.picture(tiles)
  expect page.write_ppm(_ => {}).coarse_patches == [0, 2, 3]
}

// At 254 dpi, a pixel is 100,000 nm.
test pixels_in {
  49_999, 254  => 0
  50_000, 254  => 1
  149_999, 254 => 1
  150_000, 254 => 2
}

test "a large bow tie of one color is little work where it crosses" {
  far = 100_000
  places = [place(-far, -far), place(far, -far), place(-far, far), place(far, far)]
  expect pieces_in_close_up(samples.straight_patch("bow tie", places, [0; 4])) < 10_000
}

// A curve takes about √size steps, and a patch may be collapsed so that a few whole curves of it
// lie in the picture. But the work mustn't grow faster than that, whatever its edges and colors.
test "the work in a close-up grows no faster than the square root of a patch's size" (seed: Int) {
  var rng = random.new(seed)
  for far in [10_000, 1_000_000] {
    expect pieces_in_close_up(samples.plain_patch(far, edit rng)) <= 100 * far.isqrt()
  }
}

test "a patch that's collapsed onto a row doesn't fill memory" {
  places = [place(-2000, 0), place(2000, 0), place(-2000, 0), place(2000, 0)]
  expect_row_within_2_megabytes(samples.straight_patch("line", places, [0; 4]))
}

test "a band's memory doesn't depend on how many pieces it gets" (seed: Int) {
  var rng = random.new(seed)
  patch = if rng.chance(0.5) {
    samples.random_patch(edit rng)
  } else {
    samples.plain_patch(20, edit rng)
  }

  squeeze = 1 << rng.below(20)
  expect_row_within_2_megabytes(
    samples.moved([patch], at => Place { x: at.x * 20, y: at.y / squeeze })[0]
  )
}
