// How inks blend across a patch, and how they look in the proof and on a plate.
//
// The blend is in whole numbers. With floats, rounding errors would speckle a tint that's halfway
// between two levels, as 50% is, or one that totals exactly the ink limit.
import vectors { Vec2, Vec3 }
import ./mesh { Color }

pub const max_inks = 8
pub type InkIndex = Int where 0 <= it < max_inks

// `color` is how it looks when it's solid on white.
pub data Ink { name: Text, color: Color }
pub type Inks = List<Ink> where it.size <= max_inks

// A corner's percentages, in the order of the file's inks. Those that the file doesn't have are 0.
pub type Mix = [Hundredths; max_inks]
pub type Hundredths = u16 where it <= 10_000
pub const no_ink: Mix = [0; max_inks]

// A patch's parameters, u and v, as whole numbers of steps. Any more would overflow a total.
pub const steps = 10_000_000
pub type Step = Int where 0 <= it <= steps
pub data Spot { u: Step, v: Step }

// The parameters can be outside the patch by a rounding error.
pub fn Spot.nearest(uv: Vec2<F64>) -> Spot {
  Spot {
    u: (uv.x * F64(steps) + 0.5).to_int_clamped(0, steps),
    v: (uv.y * F64(steps) + 0.5).to_int_clamped(0, steps),
  }
}

// The percentages at a spot, in a unit so small that blending leaves no remainder.
pub type Coverage = [Amount; max_inks]
pub type Amount = Int where 0 <= it <= solid
pub const one_percent = 100 * steps * steps
pub const solid = 100 * one_percent

// The corners are in the patch's order.
pub fn blend(corners: [Mix; 4], spot: Spot) -> Coverage {
  [a, b, c, d] = corners
  var coverage: Coverage = [0; max_inks]
  for i in 0..max_inks {
    top = Int(a[i]) * (steps - spot.u) + Int(b[i]) * spot.u
    bottom = Int(d[i]) * (steps - spot.u) + Int(c[i]) * spot.u
    coverage[i] = top * (steps - spot.v) + bottom * spot.v
  }

  coverage
}

// The most that a pixel's percentages may total.
pub type Limit = Int where 1 <= it <= 800, "must be from 1 to 800"
pub type Total = Int where 0 <= it <= max_inks * solid

pub fn total(coverage: Coverage) -> Total { coverage.sum() }
pub fn is_over(coverage: Coverage, limit: Limit) -> Bool { total(coverage) > limit * one_percent }

// To the nearest tenth, as in "340.0%".
pub fn percent_text(amount: Total) -> Text {
  tenths = (amount + one_percent / 20) / (one_percent / 10)
  "{tenths / 10}.{tenths % 10}%"
}

pub fn plate_level(amount: Amount) -> u8 { u8((i128(solid - amount) * 255 + solid / 2) / solid) }

// For each ink, the share of the red, green and blue that it takes away when it's solid.
pub type Palette { absorbed: [Vec3<F64>; max_inks] }

pub fn Palette.new(inks: Inks) -> Palette {
  var absorbed = [Vec3<F64>.zero(); max_inks]
  for i, ink in inks { absorbed[i] = 1 - levels_of(ink.color) / 255 }
  Palette { absorbed }
}

fn levels_of(color: Color) -> Vec3<F64> {
  vectors.vec3(F64(color >> 16), F64((color >> 8) & 255), F64(color & 255))
}

// The proof's sRGB levels, before they're rounded.
pub fn Palette.proof_levels(self, coverage: Coverage, paper: Color) -> Vec3<F64> {
  var levels = levels_of(paper)
  for i, amount in coverage { levels *= 1 - @absorbed[i] * (F64(amount) / F64(solid)) }
  levels
}

pub fn Palette.proof_color(self, coverage: Coverage, paper: Color) -> [u8; 3] {
  levels = @proof_levels(coverage, paper)
  [nearest_level(levels.x), nearest_level(levels.y), nearest_level(levels.z)]
}

// Halves go up, as on a plate, even if the product's rounding errors have left one just short.
fn nearest_level(level: F64) -> u8 { u8((level + 0.5 + 1e-11).to_int_clamped(0, 255)) }
