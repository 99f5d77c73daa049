// Turns a painted band into the proof or a plate, and marks the pixels that have too much ink. The
// band was painted without knowing what would be asked for, so all of these are in register.
import ./band { Band }
import ./ink { Coverage, InkIndex, Limit, Palette, Total }
import ./inked_patch { InkedPatch }
import ./mesh { Color }

const mark: [u8; 3] = [0, 255, 0]

// What the operator asked to see. With no plate, it's the proof.
pub data View { plate: InkIndex? = none, ink_limit: Limit? = none }

fn View.marks(self, coverage: Coverage) -> Bool {
  @ink_limit is some(limit) and ink.is_over(coverage, limit)
}

// Sums up some marked pixels. `first_patch` is the index of the earliest patch that has one.
pub data Excess { pixels: Size, highest: Total, first_patch: Size }

pub fn Excess.plus(self, other: Excess?) -> Excess {
  more = other else return self
  Excess {
    pixels: @pixels + more.pixels,
    highest: max(@highest, more.highest),
    first_patch: min(@first_patch, more.first_patch),
  }
}

pub data Press { paper: Color, palette: Palette, patches: List<InkedPatch> }

// A pixel's percentages, and the index of the last patch that lies on it.
fn Press.inks(self, band: Band, at: Size) -> (Coverage, Size?) {
  claim every i in 0..ink.max_inks { result.0[i] == band.amount(at, @patches, i) }

  source = band.source(at)
  base = if source is some(shown) {
    ink.blend(@patches[shown.patch_index].corners, ink.Spot.nearest(shown.uv))
  } else {
    ink.bare
  }

  added = band.added(at) else return (base, source?.patch_index)
  (ink.overprint(base, added.inks), added.last_patch)
}

fn Press.color(self, coverage: Coverage, plate: InkIndex?) -> [u8; 3] {
  index = plate else return @palette.proof_color(coverage, @paper)
  [ink.plate_level(coverage[index]); 3]
}

// Returns three sRGB bytes for each pixel, row by row, and the marked pixels if there are any.
pub fn Press.print(self, band: Band, view: View) -> (List<u8>, Excess?) {
  claim @is_printed(result.0, band, view, band.pixel_count())
  claim @sums_up(result.1, band, view, band.pixel_count())

  var bytes = List<u8>(), excess: Excess? = none
  bytes.reserve(3 * band.pixel_count())
  for at in 0..band.pixel_count() {
    invariant @is_printed(bytes, band, view, at)
    invariant @sums_up(excess, band, view, at)

    (coverage, owner) = @inks(band, at)
    prove coverage == @coverage_at(band, at)
    prove (owner is not none and view.marks(coverage)) == @is_marked(band, view, at)
    if owner is some(index) and view.marks(coverage) {
      bytes.extend(mark)
      excess = Excess { pixels: 1, highest: ink.total(coverage), first_patch: index }.plus(excess)
    } else {
      bytes.extend(@color(coverage, view.plate))
    }
  }

  (bytes, excess)
}

// The rest is for claims. A pixel's percentages don't depend on the view.
spec fn Press.coverage_at(self, band: Band, at: Size) -> Coverage {
  added = band.added(at) else return @base_at(band, at)
  ink.overprint(@base_at(band, at), added.inks)
}

spec fn Press.base_at(self, band: Band, at: Size) -> Coverage {
  if band.source(at) is some(shown) and @patches.get(shown.patch_index) is some(patch) {
    return ink.blend(patch.corners, ink.Spot.nearest(shown.uv))
  }

  [0; ink.max_inks]
}

spec fn last_patch_at(band: Band, at: Size) -> Size? {
  band.added(at)?.last_patch else band.source(at)?.patch_index
}

spec fn Press.is_marked(self, band: Band, view: View, at: Size) -> Bool {
  view.ink_limit is some(limit) and @coverage_at(band, at).sum() > limit * ink.one_percent
}

spec fn Press.shows(self, band: Band, view: View, at: Size) -> [u8; 3] {
  coverage = @coverage_at(band, at)
  if @is_marked(band, view, at) { return [0, 255, 0] }
  if view.plate is some(index) { return [ink.plate_level(coverage[index]); 3] }
  @palette.proof_color(coverage, @paper)
}

// The bytes are those of the band's first `count` pixels.
spec fn Press.is_printed(self, bytes: [u8], band: Band, view: View, count: Size) -> Bool {
  count <= band.pixel_count() and bytes.size == 3 * count and every at in 0..count {
    [bytes[3 * at], bytes[3 * at + 1], bytes[3 * at + 2]] == @shows(band, view, at)
  }
}

// Among the band's first `count` pixels, the excess has the number that are marked, their highest
// total and their earliest patch.
spec fn Press.sums_up(self, excess: Excess?, band: Band, view: View, count: Size) -> Bool {
  if count > band.pixel_count() { return false }
  found = excess else return @count_marks(band, view, count) == 0
  found.pixels > 0
    and found.pixels == @count_marks(band, view, count)
    and (every at in 0..count {
      if @is_marked(band, view, at) {
        @coverage_at(band, at).sum() <= found.highest
          and last_patch_at(band, at) is some(index)
          and index >= found.first_patch
      }
    })
    and (any at in 0..count {
      @is_marked(band, view, at) and @coverage_at(band, at).sum() == found.highest
    })
    and any at in 0..count {
      @is_marked(band, view, at) and last_patch_at(band, at) == found.first_patch
    }
}

spec fn Press.count_marks(self, band: Band, view: View, count: Size) -> Int {
  require count <= band.pixel_count()
  claim (result == 0) == every at in 0..count { not @is_marked(band, view, at) }
  claim result >= 0

  if count == 0 { return 0 }
  @count_marks(band, view, count - 1) + if @is_marked(band, view, count - 1) { 1 } else { 0 }
}
