// The levels that a point of a patch would show, which is what splitting has to know of its color.
import shading { Rgb }
import vectors { Vec2 }
import ./curve { Point }
import ./ink { Mix, Palette, Spot, max_inks }
import ./mesh

// From 0 to 255, in the proof and on every plate. Splitting heeds them all, whichever is asked for,
// so that each is made from the same pieces.
pub data Levels { proof: Rgb, plates: [F32; max_inks] = [255; max_inks] }

// A point carries its own light, while its inks follow from its parameters and the patch's corners.
pub type Coloring = light | inks(Palette, [Mix; 4])

pub fn Coloring.new(palette: Palette?, corners: [Mix; 4]) -> Coloring {
  if palette is some(own) { :inks(own, corners) } else { :light }
}

pub fn Coloring.levels(self, point: Point, uv: Vec2<F64>) -> Levels {
  claim never panics
  claim terminates

  :inks(palette, corners) = self else return Levels { proof: point.levels() }
  coverage = ink.blend(corners, Spot.nearest(uv))

  // A proof's steps are largest on white, so this will do for any paper.
  var levels = Levels { proof: Rgb.of(palette.proof_levels(coverage, mesh.white).to_f32()) }
  for i, amount in coverage {
    levels.plates[i] = F32(255 * (1 - F64(amount) / F64(ink.solid)))
  }

  levels
}

// Bounds how far the inks along a diagonal are from an even blend of its ends, in levels, for all
// the plates together. `size` is that of the diagonal's box of parameters.
pub fn Coloring.ink_bulge(self, size: Vec2<F64>) -> F64 {
  :inks(_, [a, b, c, d]) = self else return 0
  var twist = 0
  for i in 0..max_inks { twist += (Int(a[i]) - b[i] + c[i] - d[i]).abs() }
  255 * F64(twist) / 10_000 * size.x * size.y / 4
}
