// Turns a painted band into the proof or a plate, and marks the pixels that have too much ink. The
// band was painted without knowing what would be asked for, so all of these are in register.
import ./band { Band, Source }
import ./ink { Coverage, InkIndex, Limit, Mix, Palette, Total }
import ./mesh { Color }

const mark: [u8; 3] = [0, 255, 0]

// What the operator asked to see. With no plate, it's the proof.
pub data View { plate: InkIndex? = none, ink_limit: Limit? = none }

fn View.marks(self, coverage: Coverage) -> Bool {
  @ink_limit is some(limit) and ink.is_over(coverage, limit)
}

// Sums up some marked pixels. `first_layer` is the position of the earliest patch that has one.
pub data Excess { pixels: Size, highest: Total, first_layer: Size }

pub fn Excess.plus(self, other: Excess?) -> Excess {
  more = other else return self
  Excess {
    pixels: @pixels + more.pixels,
    highest: max(@highest, more.highest),
    first_layer: min(@first_layer, more.first_layer),
  }
}

// `layers` has the mixes at each patch's corners.
pub data Press { paper: Color, palette: Palette, layers: List<[Mix; 4]> }

// A pixel's percentages. Only the patch that shows there has a say in them.
fn Press.coverage(self, source: Source?) -> Coverage {
  shown = source else return [0; ink.max_inks]
  ink.blend(@layers[shown.layer], ink.Spot.nearest(shown.uv))
}

fn Press.color(self, coverage: Coverage, plate: InkIndex?) -> [u8; 3] {
  index = plate else return @palette.proof_color(coverage, @paper)
  [ink.plate_level(coverage[index]); 3]
}

// Returns three sRGB bytes for each pixel, row by row, and the marked pixels if there are any.
pub fn Press.print(self, band: Band, view: View) -> (List<u8>, Excess?) {
  var bytes = List<u8>(), excess: Excess? = none
  bytes.reserve(3 * band.pixel_count())
  for at in 0..band.pixel_count() {
    source = band.source(at)
    coverage = @coverage(source)
    if source is some(shown) and view.marks(coverage) {
      bytes.extend(mark)
      excess =
        Excess { pixels: 1, highest: ink.total(coverage), first_layer: shown.layer }.plus(excess)
    } else {
      bytes.extend(@color(coverage, view.plate))
    }
  }

  (bytes, excess)
}
