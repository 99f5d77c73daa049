// Turns a painted band into the proof of a file with inks.
import ./band { Band }
import ./ink { Coverage, Mix, Palette }
import ./mesh { Color }

// `layers` has the mixes at each patch's corners.
pub data Press { paper: Color, palette: Palette, layers: List<[Mix; 4]> }

// A pixel's percentages. Only the patch that shows there has a say in them.
fn Press.coverage(self, band: Band, at: Size) -> Coverage {
  source = band.source(at) else return [0; ink.max_inks]
  ink.blend(@layers[source.layer], ink.Spot.nearest(source.uv))
}

// Three sRGB bytes for each pixel, row by row.
pub fn Press.print(self, band: Band) -> List<u8> {
  var bytes = List<u8>()
  bytes.reserve(3 * band.pixel_count())
  for at in 0..band.pixel_count() {
    bytes.extend(@palette.proof_color(@coverage(band, at), @paper))
  }

  bytes
}
