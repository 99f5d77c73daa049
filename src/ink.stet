// How inks blend across a patch, and how they look in the proof and on a plate.
//
// The blend is in whole numbers. With floats, rounding errors would speckle a tint that's halfway
// between two levels, as 50% is, or one that totals exactly the ink limit.
import vectors { Vec2, Vec3 }
import ./mesh { Color }

pub const max_inks = 8
pub type InkIndex = Int where 0 <= it < max_inks

// `color` is how it looks when it's solid on white.
pub data Ink { name: Text, color: Color }
pub type Inks = List<Ink> where it.size <= max_inks

// A corner's percentages, in the order of the file's inks. Those that the file doesn't have are 0.
pub type Mix = [Hundredths; max_inks]
pub type Hundredths = u16 where it <= 10_000
pub const no_ink: Mix = [0; max_inks]

// A patch's parameters, u and v, as whole numbers of steps. Any more would overflow a total.
pub const steps = 10_000_000
pub type Step = Int where 0 <= it <= steps
pub data Spot { u: Step, v: Step }

// The parameters can be outside the patch by a rounding error.
pub fn Spot.nearest(uv: Vec2<F64>) -> Spot {
  Spot {
    u: (uv.x * F64(steps) + 0.5).to_int_clamped(0, steps),
    v: (uv.y * F64(steps) + 0.5).to_int_clamped(0, steps),
  }
}

// The percentages at a spot, in a unit so small that blending leaves no remainder.
pub type Coverage = [Amount; max_inks]
pub type Amount = Int where 0 <= it <= solid
pub const one_percent = 100 * steps * steps
pub const solid = 100 * one_percent
pub const bare: Coverage = [0; max_inks]

// The corners are in the patch's order.
pub fn blend(corners: [Mix; 4], spot: Spot) -> Coverage {
  claim never panics
  claim every i in 0..max_inks { result[i] == bilinear(corners, spot, i) }

  var coverage: Coverage = [0; max_inks]
  for i in 0..max_inks { coverage[i] = blend_one(corners, spot, i) }

  coverage
}

fn blend_one(corners: [Mix; 4], spot: Spot, i: InkIndex) -> Amount {
  claim never panics
  claim result == bilinear(corners, spot, i)

  top = Int(corners[0][i]) * (steps - spot.u) + Int(corners[1][i]) * spot.u
  bottom = Int(corners[3][i]) * (steps - spot.u) + Int(corners[2][i]) * spot.u

  // No blend is more than solid.
  proof blend_is_at_most(corners[0][i], corners[1][i], spot.u, 10_000)
  proof blend_is_at_most(corners[3][i], corners[2][i], spot.u, 10_000)
  proof blend_is_at_most(top, bottom, spot.v, 10_000 * steps)
  top * (steps - spot.v) + bottom * spot.v
}

pub spec fn bilinear(corners: [Mix; 4], spot: Spot, i: InkIndex) -> Int {
  (u, v) = (spot.u, spot.v)
  (steps - u) * (steps - v) * corners[0][i]
    + u * (steps - v) * corners[1][i]
    + u * v * corners[2][i]
    + (steps - u) * v * corners[3][i]
}

// The least margin is more than rounding to a spot can add to a total, and the most is under a
// level.
pub const least_margin = one_percent / 1000
pub const most_margin = one_percent / 4

// A blend that's added to another is taken a little short, so that an even sum never comes out too
// high. It stands for the parameters `uv`. If those are beside the patch, it's also lowered toward
// what the patch would have if it went on that far.
pub fn blend_short(corners: [Mix; 4], spot: Spot, uv: Vec2<F64>) -> Coverage {
  claim never panics
  claim every i in 0..max_inks { is_within_margin(result[i], corners, spot, i) }

  is_beside = not (0 <= uv.x <= 1 and 0 <= uv.y <= 1)
  var coverage = blend(corners, spot)
  for i in 0..max_inks {
    if is_flat(corners, i) { continue }
    surplus = if is_beside { F64(coverage[i]) - blend_beside(corners, uv, i) } else { 0 }
    margin = least_margin + surplus.to_int_clamped(0, most_margin - least_margin)
    coverage[i] = max(coverage[i] - margin, 0)
  }

  coverage
}

fn is_flat(corners: [Mix; 4], i: InkIndex) -> Bool { corners.all(mix => mix[i] == corners[0][i]) }

fn blend_beside(corners: [Mix; 4], uv: Vec2<F64>, i: InkIndex) -> F64 {
  top = F64(corners[0][i]) * (1 - uv.x) + F64(corners[1][i]) * uv.x
  bottom = F64(corners[3][i]) * (1 - uv.x) + F64(corners[2][i]) * uv.x
  (top * (1 - uv.y) + bottom * uv.y) * F64(one_percent / 100)
}

// An amount is the blend at a spot, or up to a quarter of a percent less if the ink varies.
pub spec fn is_within_margin(amount: Int, corners: [Mix; 4], spot: Spot, i: InkIndex) -> Bool {
  short = bilinear(corners, spot, i) - amount
  short == 0 or (0 < 4 * short <= one_percent and any mix in corners { mix[i] != corners[0][i] })
}

// Each ink stops at 100%.
pub fn overprint(beneath: Coverage, above: Coverage) -> Coverage {
  claim never panics
  claim every i in 0..max_inks { result[i] == min(beneath[i] + above[i], solid) }

  var sum = bare
  for i in 0..max_inks { sum[i] = min(beneath[i] + above[i], solid) }

  sum
}

// The most that a pixel's percentages may total.
pub type Limit = Int where 1 <= it <= 800, "must be from 1 to 800"
pub type Total = Int where 0 <= it <= max_inks * solid

pub fn total(coverage: Coverage) -> Total { coverage.sum() }
pub fn is_over(coverage: Coverage, limit: Limit) -> Bool { total(coverage) > limit * one_percent }

// To the nearest tenth, as in "340.0%".
pub fn percent_text(amount: Total) -> Text {
  tenths = (amount + one_percent / 20) / (one_percent / 10)
  "{tenths / 10}.{tenths % 10}%"
}

pub fn plate_level(amount: Amount) -> u8 {
  claim -solid < 2 * (Int(result) * solid - 255 * (solid - amount)) <= solid

  u8((i128(solid - amount) * 255 + solid / 2) / solid)
}

// An ink that's the same at all four corners is just that everywhere.
pub proof fn flat_tints_are_exact(corners: [Mix; 4], spot: Spot, i: InkIndex) {
  spec amount = blend(corners, spot)[i]
  spec first = corners[0][i]

  require every mix in corners { mix[i] == first }

  claim 100 * amount == first * one_percent
  claim if first == 0 { plate_level(amount) == 255 }
  claim if first == 10_000 { plate_level(amount) == 0 }
}

// If a patch's corners are all on one side of the limit, so is every spot of it.
pub proof fn corners_decide_the_limit(corners: [Mix; 4], spot: Spot, limit: Limit) {
  spec is_marked = is_over(blend(corners, spot), limit)
  claim if corners.all(mix => mix.sum() <= 100 * limit) { not is_marked }
  claim if corners.all(mix => mix.sum() > 100 * limit) { is_marked }

  spec coverage = blend(corners, spot)
  [a, b, c, d] = corners
  spec top = a.sum() * (steps - spot.u) + b.sum() * spot.u
  spec bottom = d.sum() * (steps - spot.u) + c.sum() * spot.u
  sums_blend(corners, spot, coverage, max_inks)

  // The total is a blend of the corners' totals, so it's no more than the greatest of them.
  prove coverage.sum() == top * (steps - spot.v) + bottom * spot.v
  blend_is_at_most(a.sum(), b.sum(), spot.u, 100 * limit)
  blend_is_at_most(d.sum(), c.sum(), spot.u, 100 * limit)
  blend_is_at_most(top, bottom, spot.v, 100 * limit * steps)

  // Nor is it less than the least.
  blend_is_at_most(-a.sum(), -b.sum(), spot.u, -100 * limit - 1)
  blend_is_at_most(-d.sum(), -c.sum(), spot.u, -100 * limit - 1)
  blend_is_at_most(-top, -bottom, spot.v, (-100 * limit - 1) * steps)
}

proof fn blend_is_at_most(from: Int, to: Int, at: Step, most: Int) {
  claim if from <= most and to <= most { from * (steps - at) + to * at <= most * steps }
}

proof fn sums_blend(corners: [Mix; 4], spot: Spot, coverage: Coverage, count: Int) {
  require 0 <= count <= max_inks
  require every i in 0..max_inks { coverage[i] == bilinear(corners, spot, i) }
  claim coverage[..count].sum()
    == (steps - spot.u) * (steps - spot.v) * corners[0][..count].sum()
      + spot.u * (steps - spot.v) * corners[1][..count].sum()
      + spot.u * spot.v * corners[2][..count].sum()
      + (steps - spot.u) * spot.v * corners[3][..count].sum()

  if count > 0 { sums_blend(corners, spot, coverage, count - 1) }
}

// For each ink, the share of the red, green and blue that it takes away when it's solid.
pub type Palette { absorbed: [Vec3<F64>; max_inks] }

pub fn Palette.new(inks: Inks) -> Palette {
  var absorbed = [Vec3<F64>.zero(); max_inks]
  for i, ink in inks { absorbed[i] = 1 - levels_of(ink.color) / 255 }
  Palette { absorbed }
}

fn levels_of(color: Color) -> Vec3<F64> {
  vectors.vec3(F64(color >> 16), F64((color >> 8) & 255), F64(color & 255))
}

// The proof's sRGB levels, before they're rounded.
pub fn Palette.proof_levels(self, coverage: Coverage, paper: Color) -> Vec3<F64> {
  var levels = levels_of(paper)
  for i, amount in coverage { levels *= 1 - @absorbed[i] * (F64(amount) / F64(solid)) }
  levels
}

pub fn Palette.proof_color(self, coverage: Coverage, paper: Color) -> [u8; 3] {
  levels = @proof_levels(coverage, paper)
  [nearest_level(levels.x), nearest_level(levels.y), nearest_level(levels.z)]
}

// Halves go up, as on a plate, even if the product's rounding errors have left one just short.
fn nearest_level(level: F64) -> u8 { u8((level + 0.5 + 1e-11).to_int_clamped(0, 255)) }
