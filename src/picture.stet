// Renders a page as a PPM, a few bands at a time, so that memory doesn't grow with its height.
import parallel
import ./band { Band, Coat }
import ./ink { Palette }
import ./inked_patch { InkedPatch }
import ./mesh { Color, Mesh, Nanometers, Patch }
import ./pieces { Piece, Receiver, Splitter }
import ./press { Excess, Press, View }
import ./quality { Depth, Settings }
import ./reader { Artwork }
import ./ring
import ./seam

// Up to here, the furthest point that a file can name is still placed to a millionth of a pixel.
pub type Dpi = Int where 1 <= it <= 100_000, "must be from 1 to 100000"

// A band holds at least one row, so this bounds its memory.
pub const max_side = 1_000_000
type Extent = Int where 1 <= it <= max_side

const nanometers_per_inch = 25_400_000
const max_band_rows = 64
const max_band_pixels = 1 << 20
const bands_at_once = 16

pub data BadSize { width: Int, height: Int }

pub type Picture {
  pub readonly width: Extent,
  pub readonly height: Extent,
  paper: Color,
  patches: List<Splitter>,
  process: Process,
}

// How a file is rendered. One with inks needs a press, and one in which some patch overprints is
// also painted in coats.
type Process = colors | inks(Press) | overprinted_inks(Press)

fn Process.press(self) -> read Press? {
  match self {
    :colors => none
    :inks(press) | :overprinted_inks(press) => press
  }
}

pub fn Picture.new(artwork: Artwork, dpi: Dpi, max_depth: Depth) -> Picture {
  claim if succeeds {
    every patch in result.patches { patch.max_depth == max_depth }
  }

  claim if succeeds { have_matching_seams(result.patches, artwork.mesh.patches) }

  size = BadSize {
    width: pixels_in(artwork.page.width, dpi),
    height: pixels_in(artwork.page.height, dpi),
  }

  width = Extent.of(size.width) else fail size
  height = Extent.of(size.height) else fail size
  pixels_per_nanometer = F64(dpi) / F64(nanometers_per_inch)
  process = process_for(artwork, pixels_per_nanometer)
  settings = Settings { pixels_per_nanometer, max_depth, palette: process.press()?.palette }
  patches = splitters_for(artwork.mesh, settings)
  Picture { width, height, paper: artwork.page.paper, patches, process }
}

fn process_for(artwork: Artwork, pixels_per_nanometer: F64) -> Process {
  if artwork.inks.is_empty() { return :colors }
  patches = inked_patch.from_patches(artwork.mesh.patches, pixels_per_nanometer)
  overprints = patches.any(patch => patch.overprints)
  press = Press { paper: artwork.page.paper, palette: Palette(artwork.inks), patches }
  if overprints { :overprinted_inks(press) } else { :inks(press) }
}

fn splitters_for(mesh: Mesh, settings: Settings) -> List<Splitter> {
  claim every splitter in result { splitter.max_depth == settings.max_depth }
  claim have_matching_seams(result, mesh.patches)

  splitters = parallel.map(mesh.patches, patch => Splitter(patch, settings))
  prove every p in 0..splitters.size { splitters[p].max_depth == settings.max_depth }
  prove every p in 0..splitters.size {
    every i in 0..4 {
      identical(splitters[p].seams[i], seam.Seam(mesh.patches[p].edge(i), settings))
    }
  }

  prove every p, a in mesh.patches {
    every q, b in mesh.patches {
      every i in 0..4 {
        every j in 0..4 {
          if a.sides[i].edge_name == b.sides[j].edge_name {
            splitters[p].seams[i].matches(splitters[q].seams[j], a.edge(i) == b.edge(j))
          }
        }
      }
    }
  } by {
    seam.seams_match(a.edge(i), b.edge(j), settings)
  }

  splitters
}

// Each patch has a splitter, and any two sides that name one edge have matching seams.
spec fn have_matching_seams(splitters: [Splitter], patches: [Patch]) -> Bool {
  splitters.size == patches.size and every p, a in patches {
    every q, b in patches {
      every i in 0..4 {
        every j in 0..4 {
          if a.sides[i].edge_name == b.sides[j].edge_name {
            splitters[p].seams[i].matches(splitters[q].seams[j], a.edge(i) == b.edge(j))
          }
        }
      }
    }
  }
}

// Counts the pixels whose centers are on the page.
fn pixels_in(length: Nanometers, dpi: Dpi) -> Int {
  (length * dpi + nanometers_per_inch / 2) / nanometers_per_inch
}

// `coarse_patches` has the indexes of the patches that the depth limit left coarse somewhere in
// the picture, and `excess` is none unless a pixel is over the ink limit.
pub data Findings { coarse_patches: List<Int> = [], excess: Excess? = none }

pub fn Picture.write_ppm<E>(self, add: fn([u8]) fails E, view: View = View {}) -> Findings {
  add("P6\n{@width} {@height}\n255\n")

  // With overprinting, a pixel takes about eight times the memory.
  band_pixels = if @process is :overprinted_inks(_) {
    max(max_band_pixels / 8, @width)
  } else {
    max_band_pixels
  }

  band_rows = min(band_pixels / @width, max_band_rows)
  tops = List.filled_by(@height.ceil_div(band_rows), index => index * band_rows)
  var coarse_patches = Set<Int>(), excess: Excess? = none
  for group in tops.chunks(bands_at_once) {
    for rows in parallel.map(group, top => @render_rows(top, min(top + band_rows, @height), view)) {
      add(rows.bytes)
      coarse_patches.extend(rows.coarse_patches)
      if rows.excess is some(more) { excess = more.plus(excess) }
    }
  }

  Findings { coarse_patches: coarse_patches.keys().sorted(), excess }
}

type Rows { bytes: List<u8>, coarse_patches: List<Int>, excess: Excess? = none }

fn Picture.render_rows(self, top: Size, bottom: Size, view: View = View {}) -> Rows {
  (band, coarse_patches) = @paint_rows(top, bottom)
  press = @process.press() else return Rows { bytes: band.to_bytes(), coarse_patches }
  (bytes, excess) = press.print(band, view)
  Rows { bytes, coarse_patches, excess }
}

// Also returns the patches that are coarse there. It's given no view, so that every view of a pixel
// comes from the same spots of the same patches.
fn Picture.paint_rows(self, top: Size, bottom: Size) -> (Band, List<Int>) {
  var band = Band(@width, top, bottom, @paper), coarse_patches = List<Int>()
  var coating: Coating? = none, least_reach = 0.0
  if @process is :overprinted_inks(press) {
    coating = Coating { coat: Coat(band), patches: press.patches }
    least_reach = ring.radius
  }

  window = band.window
  for index, patch in @patches {
    var painter = Painter { band, coating, patch_index: index }
    patch.send_pieces(piece => window.is_near(piece, least_reach), edit painter)
    if painter.saw_coarse_piece { coarse_patches.push(index) }
    band = take painter.band
    coating = take painter.coating
    if edit coating is some(own) { band.lay(edit own.coat, own.patches) }
  }

  (band, coarse_patches)
}

// A coat, and what it takes to lay it.
type Coating { coat: Coat, patches: [InkedPatch] }

// Paints one patch's pieces on a band, or on the coat if there is one.
type Painter {
  band: Band,
  coating: Coating?,
  patch_index: Size,
  saw_coarse_piece: Bool = false,
  pieces: ProofOnly<List<Piece>> = proof_only([]),
}

Painter is Receiver {
  spec fn received(self) -> [Piece] { @pieces }

  fn receive(edit self, piece: Piece) {
    if edit @coating is some(own) {
      own.coat.paint(piece, @patch_index)
    } else {
      @band.paint(piece, @patch_index)
    }

    if not piece.is_fine() { @saw_coarse_piece = true }
    @pieces = proof_only(@pieces + [piece])
  }
}
