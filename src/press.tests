// Inks in whole pictures: the proof, the plates and the ink limit.
import random
import ./ink { Ink, Inks }
import ./mesh { Patch }
import ./printing { Setup, black, bytes_of, cream, excess_of, expect_inside_painted, side }
import ./samples { mix_of, tile }

// A row of pixels on gray paper, in two inks that absorb red and green.
const two_ink_row = Setup {
  dpi: 254,
  width: 4,
  height: 1,
  paper: 0xc8c8c8,
  inks: [Ink { name: "cyan", color: 0x00ffff }, Ink { name: "magenta", color: 0xff00ff }],
}

fn tangle_or_grid(edit rng: random.Rng) -> List<Patch> {
  if rng.chance(0.5) { [samples.random_patch(edit rng)] } else { samples.random_grid(edit rng) }
}

test "a later patch replaces all the inks beneath it, even those that it has at 0" {
  tiles: List<Patch> = [
    tile("under", 0, 0, 3, 1, mix: mix_of([10_000, 2500])),
    tile("hole", 1, 0, 2, 1),
    tile("tint", 2, 0, 3, 1, mix: mix_of([0, 5000])),
  ]

  expect bytes_of(two_ink_row.picture(tiles))
    == [0, 150, 200, 200, 200, 200, 200, 100, 200, 200, 200, 200]
}

test "inks are blended as percentages, and not as light" {
  var ramp = tile("ramp", 0, 0, 4, 1)
  for i in [1, 2] { ramp.sides[i].corner.mix[0] = 10_000 }
  expect bytes_of(two_ink_row.picture([ramp])).chunks(3).map(rgb => rgb[0]) == [175, 125, 75, 25]
}

test "marked pixels are summed up over all the bands, and the earliest patch is named" {
  tiles = [
    (500, 510, 5000),
    (2190, 2300, 5001),
    (0, 10, 6000),
    (1000, 1100, 9000),
    (1050, 1100, 0),
  ].map(((top, bottom, hundredths)) => tile("{top}", 0, top, 4, bottom, mix: mix_of([hundredths])))

  page = Setup { dpi: 254, width: 4, height: 2200, inks: black }.picture(tiles)
  expect excess_of(page, View { ink_limit: 50 })
    == Excess { pixels: 4 * (10 + 10 + 50), highest: 90 * ink.one_percent, first_patch: 1 }
}

test "an ink that's solid at every corner is black at every center inside, at any depth limit" {
  set_time_limit(120s)
  var rng = random.new(each(0..5))
  (patches, inks) = samples.varnished(tangle_or_grid(edit rng), edit rng)
  plate = inks.find_where(own => own.name == "varnish") else panic("there's a varnish")
  page = Setup { max_depth: each(0, 2, 24), paper: 0x808080, inks }.picture(patches)
  bytes = bytes_of(page, View { plate })
  expect bytes.all(level => level is 0 | 255)
  pixels = bytes.chunks(3).map(rgb => if rgb == [0, 0, 0] { some([u8(0); 3]) } else { none })
  expect expect_inside_painted(patches, pixels) > 500
}

// A plate gives a percentage to half a level, and the proof and the marks have to fit those.
test "the proof, the plates and the ink limit are in register, at any depth limit" {
  set_time_limit(120s)
  var rng = random.new(each(0..8))
  inks = samples.random_inks(edit rng)
  patches = samples.inked(tangle_or_grid(edit rng), inks.size, edit rng)
  setup = Setup { max_depth: each(0, 3, 24), paper: cream, inks }
  page = setup.picture(patches)
  views = [View {}] + List.filled_by(inks.size, i => View { plate: InkIndex(i) })
  pictures = views.map(view => bytes_of(page, view))
  expect pictures[1] == bytes_of(Setup { ..setup, paper: 0 }.picture(patches), views[1])

  // No pixel of this paper's proof is as green as a mark.
  ink_limit = 35 * inks.size
  marked = views.map(view => bytes_of(page, View { ..view, ink_limit }))
  var marks = 0
  for at in 0..3 * side * side by 3 {
    is_marked = marked[0][at..at + 3] == [0, 255, 0]
    for i, picture in marked {
      expect picture[at..at + 3]
        == if is_marked { marked[0][at..at + 3] } else { pictures[i][at..at + 3] }
    }

    shares = pictures[1..].map(plate => 1 - F64(plate[at]) / 255)
    over = 100 * shares.sum() - F64(ink_limit)
    expect (over > 0) == is_marked or over.abs() <= F64(inks.size) * 50.001 / 255
    var red = 240.0
    for i, own in inks { red *= 1 - shares[i] * (1 - F64(own.color >> 16) / 255) }
    expect (F64(pictures[0][at]) - red).abs() <= 0.5 + F64(inks.size) / 2
    if is_marked { marks += 1 }
  }

  for view in views {
    expect (excess_of(page, View { ..view, ink_limit })?.pixels else 0) == marks
  }
}

test "corners that total just the limit are never marked, and a hundredth more always is" {
  set_time_limit(120s)
  var rng = random.new(each(0..6))
  var patch = samples.random_patch(edit rng)
  more = each(0, 1)
  for edit own in patch.sides {
    (first, second) = (2000 + rng.below(3000), 2000 + rng.below(3000))
    own.corner.color = 0
    own.corner.mix = mix_of([first, 0, 5000, 0, second, 0, 0, 10_000 - first - second + more])
  }

  inks: Inks = List.filled(8, Ink { name: "", color: 0 })
  page = Setup { max_depth: each(0, 3, 24), inks }.picture([patch])

  // The third ink is halfway between two levels, so a rounding error would show as a speck.
  plate = bytes_of(page, View { plate: 2 })
  expect plate.all(level => level is 128 | 255)
  expect bytes_of(page, View { plate: 1 }).all(level => level == 255)
  painted = plate.count(level => level == 128) / 3
  marks = excess_of(page, View { ink_limit: 150 })?.pixels else 0
  expect painted > 500 and marks == more * painted
}

// A plate's level is 2.55 for each percent, so each of these alone would be white.
test "sums aren't rounded, for a plate or for the ink limit" {
  mix = mix_of([15, 1000])
  tiles = List.filled_by(10, i => Patch { ..tile("{i}", -i, 0, 1, 1, mix: mix), overprints: true })
  page = Setup { ..two_ink_row, width: 1 }.picture(tiles)
  expect bytes_of(page, View { plate: 0 }) == [251; 3]
  expect excess_of(page, View { ink_limit: 101 })
    == Excess { pixels: 1, highest: 1015 * ink.one_percent / 10, first_patch: 9 }
}
