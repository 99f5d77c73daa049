import random
import vectors { vec2 }

fn tint(hundredths: Hundredths) -> Mix { [hundredths, 0, 0, 0, 0, 0, 0, 0] }
fn flat(mix: Mix) -> Coverage { blend([mix; 4], Spot { u: 3_333_333, v: 1_234_567 }) }

fn palette_of(colors: [Color]) -> Palette { Palette(colors.map(color => Ink { name: "", color })) }

test "each ink blends bilinearly by itself" {
  corners: [Mix; 4] = [
    [10_000, 0, 0, 0, 0, 0, 0, 1250],
    [0, 10_000, 0, 0, 0, 0, 0, 1250],
    [0, 0, 10_000, 0, 0, 0, 0, 1250],
    [0, 0, 0, 10_000, 0, 0, 0, 1250],
  ]

  expect blend(corners, Spot.nearest(vec2(0.25, 0.1)))
    == flat([6750, 2250, 250, 750, 0, 0, 0, 1250])
}

test "a spot is the nearest step, and is on the patch" {
  expect Spot.nearest(vec2(0.29999996, 0.30000004)) == Spot { u: 3_000_000, v: 3_000_000 }
  expect Spot.nearest(vec2(-1e-16, 1.0000001)) == Spot { u: 0, v: steps }
}

test "the proof multiplies the paper by each ink, and rounds once" {
  expect palette_of([0x231f20]).proof_color(flat(tint(4000)), 0xffffff) == [167, 165, 166]
  expect palette_of([0x231f20]).proof_color(flat(no_ink), 0xf0e6dc) == [0xf0, 0xe6, 0xdc]

  // Each takes away about a quarter of a level.
  expect palette_of([0; 8]).proof_color(flat([10; 8]), 0xffffff) == [253, 253, 253]
}

// Three inks are as many as fit in an i128.
test "the proof is what exact fractions give" (seed: Int) {
  var rng = random.new(seed)
  colors: List<Color> = List.filled_by(3, _ => u32(rng.below(1 << 24)))
  paper = u32(rng.below(1 << 24))
  var mix = no_ink
  for i in 0..3 {
    mix[i] = u16(if rng.chance(0.5) { 2500 * rng.below(5) } else { rng.below(10_001) })
  }

  for channel, shown in palette_of(colors).proof_color(flat(mix), paper) {
    var above = i128((paper >> (16 - 8 * channel)) & 255), below: i128 = 1
    for i, color in colors {
      above *= 2_550_000 - Int(mix[i]) * (255 - Int((color >> (16 - 8 * channel)) & 255))
      below *= 2_550_000
    }

    expect i128(shown) == (2 * above + below) / (2 * below)
  }
}

test "every tint has the nearest level on its plate, as black ink on white has in the proof" {
  black = palette_of([0])
  for hundredths in 0..=10_000 {
    coverage = flat(tint(u16(hundredths)))
    level = u8((255 * (10_000 - hundredths) + 5000) / 10_000)
    expect plate_level(coverage[0]) == level
    expect black.proof_color(coverage, 0xffffff) == [level; 3]
  }
}

test percent_text {
  0                              => "0.0%"
  30_005 * one_percent / 100 - 1 => "300.0%"
  30_005 * one_percent / 100     => "300.1%"
  9_996 * one_percent / 100      => "100.0%"
  8 * solid                      => "800.0%"
}
