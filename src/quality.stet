// How finely patches are split.
import ./coloring { Levels }
import ./ink { Palette, max_inks }

// Beside a side that isn't split, each level only halves the error, so the largest patches need
// nearly this many. An F64 parameter still has digits to spare.
pub type Depth = Int where 0 <= it <= 40, "must be from 0 to 40"

// `palette` is none for a file without inks.
pub data Settings { pixels_per_nanometer: F64, max_depth: Depth, palette: Palette? = none }

// How far a piece may stray from the true patch, in pixels.
pub const flatness = 0.1

// How far a piece's color may stray, in linear light. That's one sRGB level near black, where the
// levels are closest, and less than a fifth of one in the middle tones.
pub const evenness = 1 / (255 * 12.92)

// A piece's sides are held to less, which leaves room for the piece to bulge between them.
pub const side_flatness = flatness / 2
pub const side_evenness = evenness / 2

// A pixel's inks come from its parameters, so a bulge in them does the picture no harm. But if a
// side's middle were far from its ends, no piece beside it could ever be fine. This is in levels.
pub const side_ink_bulge = 1.0

// A side that's straight and of one color is still split if it's long. Otherwise a twisted patch
// would be cut into slivers beside it, which each cross many bands and reach far off the page.
// `span` is the side's share of the patch's parameters. Counting that gives an edge about √(length)
// cuts, as a bend does.
pub fn is_short(pixels: F64, span: F64) -> Bool { pixels * span <= 64 }

// How much a piece's corners may differ in any channel or on any plate, in sRGB levels.
pub const color_step: F32 = 8

pub fn is_small_step(from: Levels, to: Levels) -> Bool {
  is_small_rise(from, to) and is_small_rise(to, from)
}

fn is_small_rise(from: Levels, to: Levels) -> Bool {
  for i in 0..max_inks {
    if to.plates[i] - from.plates[i] > color_step { return false }
  }

  rise = to.proof - from.proof
  rise.r <= color_step and rise.g <= color_step and rise.b <= color_step
}
