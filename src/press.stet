// Turns a painted band into the proof or a plate. The band was painted without knowing which, so
// they're in register.
import ./band { Band }
import ./ink { Coverage, InkIndex, Mix, Palette }
import ./mesh { Color }

// What the operator asked to see. With no plate, it's the proof.
pub data View { plate: InkIndex? = none }

// `layers` has the mixes at each patch's corners.
pub data Press { paper: Color, palette: Palette, layers: List<[Mix; 4]> }

// A pixel's percentages. Only the patch that shows there has a say in them.
fn Press.coverage(self, band: Band, at: Size) -> Coverage {
  source = band.source(at) else return [0; ink.max_inks]
  ink.blend(@layers[source.layer], ink.Spot.nearest(source.uv))
}

fn Press.color(self, coverage: Coverage, view: View) -> [u8; 3] {
  plate = view.plate else return @palette.proof_color(coverage, @paper)
  [ink.plate_level(coverage[plate]); 3]
}

// Three sRGB bytes for each pixel, row by row.
pub fn Press.print(self, band: Band, view: View) -> List<u8> {
  var bytes = List<u8>()
  bytes.reserve(3 * band.pixel_count())
  for at in 0..band.pixel_count() { bytes.extend(@color(@coverage(band, at), view)) }

  bytes
}
