// Renders a page as a PPM, a few bands at a time, so that memory doesn't grow with its height.
import parallel
import ./band { Band, Coat }
import ./ink { Palette }
import ./inked_patch
import ./mesh { Color, Mesh, Nanometers, Patch }
import ./pieces { Piece, Receiver, Splitter }
import ./press { Excess, Press, View }
import ./quality { Depth, Settings }
import ./reader { Artwork }
import ./ring
import ./seam

// Up to here, the furthest point that a file can name is still placed to a millionth of a pixel.
pub type Dpi = Int where 1 <= it <= 100_000, "must be from 1 to 100000"

// A band holds at least one row, so this bounds its memory.
pub const max_side = 1_000_000
type Extent = Int where 1 <= it <= max_side

const nanometers_per_inch = 25_400_000
const max_band_rows = 64
const max_band_pixels = 1 << 20
const bands_at_once = 16

pub data BadSize { width: Int, height: Int }

pub type Picture {
  pub readonly width: Extent,
  pub readonly height: Extent,
  paper: Color,
  patches: List<Splitter>,
  press: Press?,  // This is none for a file without inks.
  has_overprints: Bool,
}

pub fn Picture.new(artwork: Artwork, dpi: Dpi, max_depth: Depth) -> Picture {
  claim if succeeds {
    every patch in result.patches { patch.max_depth == max_depth }
  }

  claim if succeeds { have_matching_seams(result.patches, artwork.mesh.patches) }

  size = BadSize {
    width: pixels_in(artwork.page.width, dpi),
    height: pixels_in(artwork.page.height, dpi),
  }

  width = Extent.of(size.width) else fail size
  height = Extent.of(size.height) else fail size
  pixels_per_nanometer = F64(dpi) / F64(nanometers_per_inch)
  press = press_for(artwork, pixels_per_nanometer)
  settings = Settings { pixels_per_nanometer, max_depth, palette: press?.palette }
  patches = splitters_for(artwork.mesh, settings)
  has_overprints = artwork.mesh.patches.any(patch => patch.overprints)
  Picture { width, height, paper: artwork.page.paper, patches, press, has_overprints }
}

fn press_for(artwork: Artwork, pixels_per_nanometer: F64) -> Press? {
  if artwork.inks.is_empty() { return none }
  patches = inked_patch.from_patches(artwork.mesh.patches, pixels_per_nanometer)
  Press { paper: artwork.page.paper, palette: Palette(artwork.inks), patches }
}

fn splitters_for(mesh: Mesh, settings: Settings) -> List<Splitter> {
  claim every splitter in result { splitter.max_depth == settings.max_depth }
  claim have_matching_seams(result, mesh.patches)

  splitters = parallel.map(mesh.patches, patch => Splitter(patch, settings))
  prove every p in 0..splitters.size { splitters[p].max_depth == settings.max_depth }
  prove every p in 0..splitters.size {
    every i in 0..4 {
      identical(splitters[p].seams[i], seam.Seam(mesh.patches[p].edge(i), settings))
    }
  }

  prove every p, a in mesh.patches {
    every q, b in mesh.patches {
      every i in 0..4 {
        every j in 0..4 {
          if a.sides[i].edge_name == b.sides[j].edge_name {
            splitters[p].seams[i].matches(splitters[q].seams[j], a.edge(i) == b.edge(j))
          }
        }
      }
    }
  } by {
    seam.seams_match(a.edge(i), b.edge(j), settings)
  }

  splitters
}

// Each patch has a splitter, and any two sides that name one edge have matching seams.
spec fn have_matching_seams(splitters: [Splitter], patches: [Patch]) -> Bool {
  splitters.size == patches.size and every p, a in patches {
    every q, b in patches {
      every i in 0..4 {
        every j in 0..4 {
          if a.sides[i].edge_name == b.sides[j].edge_name {
            splitters[p].seams[i].matches(splitters[q].seams[j], a.edge(i) == b.edge(j))
          }
        }
      }
    }
  }
}

// Counts the pixels whose centers are on the page.
fn pixels_in(length: Nanometers, dpi: Dpi) -> Int {
  (length * dpi + nanometers_per_inch / 2) / nanometers_per_inch
}

// `coarse_patches` has the indexes of the patches that the depth limit left coarse somewhere in
// the picture, and `excess` is none unless a pixel is over the ink limit.
pub data Findings { coarse_patches: List<Int> = [], excess: Excess? = none }

pub fn Picture.write_ppm<E>(self, add: fn([u8]) fails E, view: View = View {}) -> Findings {
  add("P6\n{@width} {@height}\n255\n")

  // With overprinting, a pixel takes about eight times the memory.
  band_pixels = if @has_overprints { max(max_band_pixels / 8, @width) } else { max_band_pixels }
  band_rows = min(band_pixels / @width, max_band_rows)
  tops = List.filled_by(@height.ceil_div(band_rows), index => index * band_rows)
  var coarse_patches = Set<Int>(), excess: Excess? = none
  for group in tops.chunks(bands_at_once) {
    for rows in parallel.map(group, top => @render_rows(top, min(top + band_rows, @height), view)) {
      add(rows.bytes)
      coarse_patches.extend(rows.coarse_patches)
      if rows.excess is some(more) { excess = more.plus(excess) }
    }
  }

  Findings { coarse_patches: coarse_patches.keys().sorted(), excess }
}

type Rows { bytes: List<u8>, coarse_patches: List<Int>, excess: Excess? = none }

fn Picture.render_rows(self, top: Size, bottom: Size, view: View = View {}) -> Rows {
  (band, coarse_patches) = @paint_rows(top, bottom)
  press = @press else return Rows { bytes: band.to_bytes(), coarse_patches }
  (bytes, excess) = press.print(band, view)
  Rows { bytes, coarse_patches, excess }
}

// Also returns the patches that are coarse there. It's given no view, so that every view of a pixel
// comes from the same spots of the same patches.
fn Picture.paint_rows(self, top: Size, bottom: Size) -> (Band, List<Int>) {
  var band = Band(@width, top, bottom, @paper), coarse_patches = List<Int>()
  var coat: Coat? = if @has_overprints { Coat(band) } else { none }
  window = band.window
  least_reach = if @has_overprints { ring.radius } else { 0 }
  for index, patch in @patches {
    var painter = Painter { band, coat, patch_index: index }
    patch.send_pieces(piece => window.is_near(piece, least_reach), edit painter)
    if painter.saw_coarse_piece { coarse_patches.push(index) }
    band = take painter.band
    coat = take painter.coat
    if edit coat is some(own) and @press is some(press) { band.lay(edit own, press.patches) }
  }

  (band, coarse_patches)
}

// Paints one patch's pieces on a band, or on the coat if there is one.
type Painter {
  band: Band,
  coat: Coat?,
  patch_index: Size,
  saw_coarse_piece: Bool = false,
  pieces: ProofOnly<List<Piece>> = proof_only([]),
}

Painter is Receiver {
  spec fn received(self) -> [Piece] { @pieces }

  fn receive(edit self, piece: Piece) {
    if edit @coat is some(coat) {
      coat.paint(piece, @patch_index)
    } else {
      @band.paint(piece, @patch_index)
    }

    if not piece.is_fine() { @saw_coarse_piece = true }
    @pieces = proof_only(@pieces + [piece])
  }
}
