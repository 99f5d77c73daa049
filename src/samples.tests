// Shapes and helpers for the tests of several modules.
import random { Rng }
import vectors
import ./ink { Hundredths, Ink, Inks, Mix }
import ./mesh { Color, Corner, Edge, Patch, Place, Side }
import ./model
import ./pieces { Piece, Receiver, Splitter }
import ./quality { Depth, Settings }

// At this scale, a millimeter is a pixel.
pub fn settings(max_depth: Depth = 24) -> Settings {
  Settings { pixels_per_nanometer: 1e-6, max_depth }
}

pub fn place(x: Int, y: Int) -> Place { Place { x: x * 1_000_000, y: y * 1_000_000 } }

// The handle of a straight edge.
fn third_toward(from: Place, to: Place) -> Place {
  Place { x: (2 * from.x + to.x) / 3, y: (2 * from.y + to.y) / 3 }
}

pub fn straight_patch(name: Str, places: [Place; 4], colors: [Color; 4]) -> Patch {
  sides = mesh.per_side(i => Side {
    corner: Corner { place: places[i], color: colors[i] },
    edge_name: "{name} {i}",
    start_handle: third_toward(places[i], places[(i + 1) % 4]),
    end_handle: third_toward(places[(i + 1) % 4], places[i]),
  })

  Patch { name, sides }
}

// A rectangle of one color or mix. Its sides are given in units of so many nanometers, which are
// pixels at 254 dpi unless it says otherwise.
pub fn tile(
  name: Str,
  left: Int,
  top: Int,
  right: Int,
  bottom: Int,
  color: Color = 0,
  mix: Mix = ink.no_ink,
  unit: Int = 100_000,
) -> Patch {
  corners = [(left, top), (right, top), (right, bottom), (left, bottom)]
  places = mesh.per_side(i => Place { x: corners[i].0 * unit, y: corners[i].1 * unit })
  var patch = straight_patch(name, places, [color; 4])
  for edit side in patch.sides { side.corner.mix = mix }
  patch
}

// Takes the hundredths of the first few inks.
pub fn mix_of(hundredths: [Int]) -> Mix {
  var mix = ink.no_ink
  for i, own in hundredths { mix[i] = Hundredths(own) }
  mix
}

const fifth = mix_of([2000])

// Gives the patches 20% of the first ink, and has those overprint that `overprints` picks by index.
// On a plate, that's 204 by itself, and each further 20% takes away 51.
pub fn tinted(take patches: List<Patch>, overprints: fn(Int) -> Bool) -> List<Patch> {
  for index, edit patch in patches {
    patch.overprints = overprints(index)
    for edit side in patch.sides {
      side.corner = Corner { place: side.corner.place, mix: fifth }
    }
  }

  patches
}

// The same tint, all over a page of 40 mm.
pub fn page_tint(overprints: Bool = false) -> List<Patch> {
  tinted([tile("page", -10, -10, 410, 410)], _ => overprints)
}

pub fn moved(take patches: List<Patch>, move: fn(Place) -> Place) -> List<Patch> {
  for edit patch in patches {
    for edit side in patch.sides {
      side.corner.place = move(side.corner.place)
      side.start_handle = move(side.start_handle)
      side.end_handle = move(side.end_handle)
    }
  }

  patches
}

// The same patch, written from any of its corners, and either way around.
pub fn restarted(patch: Patch, edit rng: Rng) -> Patch {
  (first, is_reversed) = (rng.below(4), rng.chance(0.5))
  sides = mesh.per_side(i => {
    index = (first + if is_reversed { 4 - i } else { i }) % 4
    edge = if is_reversed { patch.edge(index).reversed() } else { patch.edge(index) }
    Side {
      corner: edge.start,
      edge_name: patch.sides[index].edge_name,
      start_handle: edge.start_handle,
      end_handle: edge.end_handle,
    }
  })

  Patch { ..patch, sides }
}

// Puts a label before the name of each edge, so that patches with different labels only touch.
pub fn relabeled(take patches: List<Patch>, label: fn(Patch) -> Text) -> List<Patch> {
  for edit patch in patches {
    prefix = label(patch)
    for edit side in patch.sides { side.edge_name = "{prefix} {side.edge_name}" }
  }

  patches
}

// Two labels. The first parts each patch from all the others, and the second parts the overprinting
// ones from the ordinary ones.
pub fn by_name(patch: Patch) -> Text { patch.name }
pub fn by_overprinting(patch: Patch) -> Text { "{patch.overprints}" }

// Somewhere in a square of 40 mm. Half are on a coarse grid, so that places often coincide.
pub fn random_place(edit rng: Rng) -> Place {
  if rng.chance(0.5) { return place(20 * rng.below(3), 20 * rng.below(3)) }
  Place { x: rng.below(40_000_000), y: rng.below(40_000_000) }
}

pub fn random_corner(edit rng: Rng) -> Corner {
  color = if rng.chance(0.3) { 0 } else { u32(rng.below(1 << 24)) }
  Corner { place: random_place(edit rng), color }
}

pub fn random_edge(edit rng: Rng) -> Edge {
  Edge {
    start: random_corner(edit rng),
    start_handle: random_place(edit rng),
    end_handle: random_place(edit rng),
    end: random_corner(edit rng),
  }
}

// Most of these cross themselves, and many have an edge or two that shrink to a point.
pub fn random_patch(edit rng: Rng) -> Patch {
  Patch { name: "random", sides: mesh.per_side(index => random_side(edit rng, "{index}")) }
}

fn random_side(edit rng: Rng, edge_name: Str) -> Side {
  Side {
    corner: random_corner(edit rng),
    edge_name,
    start_handle: random_place(edit rng),
    end_handle: random_place(edit rng),
  }
}

fn nudged(x: Int, y: Int, edit rng: Rng) -> Place {
  Place { x: x + rng.between(-2_000_000, 2_000_000), y: y + rng.between(-2_000_000, 2_000_000) }
}

// Two by two bent patches. Each starts at any of its corners, and goes around either way.
pub fn random_grid(edit rng: Rng) -> List<Patch> {
  corners = List.filled_by(9, i => Corner {
    place: nudged(4_000_000 + i % 3 * 16_000_000, 4_000_000 + i / 3 * 16_000_000, edit rng),
    color: random_corner(edit rng).color,
  })

  // The handle at one corner, toward another.
  handles = List.filled_by(81, i => {
    (from, to) = (corners[i / 9].place, corners[i % 9].place)
    nudged((2 * from.x + to.x) / 3, (2 * from.y + to.y) / 3, edit rng)
  })

  [0, 1, 3, 4].map(first => {
    around = if rng.chance(0.5) { [0, 1, 4, 3] } else { [0, 3, 4, 1] }
    turn = rng.below(4)
    sides = mesh.per_side(k => {
      (from, to) = (first + around[(k + turn) % 4], first + around[(k + turn + 1) % 4])
      Side {
        corner: corners[from],
        edge_name: "{min(from, to)}-{max(from, to)}",
        start_handle: handles[9 * from + to],
        end_handle: handles[9 * to + from],
      }
    })

    Patch { name: "{first}", sides }
  })
}

// Curved strips across the square, one below another, which neither fold nor overlap. Each shares
// an edge with the next, and is about as many nanometers wide as its entry in `widths`. If they
// `taper`, they all come to a point at each end.
pub fn random_strips(widths: [Int], taper: Bool, edit rng: Rng) -> List<Patch> {
  var above = mesh.per_side(i => Place {
    x: 2_000_000 + 12_000_000 * i,
    y: 6_000_000 + rng.below(20_000_000),
  })

  var strips = List<Patch>()
  while strips.size < widths.size {
    (index, width) = (strips.size, widths[strips.size])
    below = mesh.per_side(i => {
      if i is 0 | 3 {
        return Place { ..above[i], y: above[i].y + if taper { 0 } else { width } }
      }

      x = above[i].x + rng.between(-5 * width, 5 * width)
      Place { x, y: above[i].y + rng.between(0, 2 * width) }
    })

    var strip = straight_patch("strip {index}", [above[0], above[3], below[3], below[0]], [0; 4])
    strip.sides[0] = Side {
      ..strip.sides[0],
      edge_name: "strip {index - 1} 2",
      start_handle: above[1],
      end_handle: above[2],
    }

    (strip.sides[2].start_handle, strip.sides[2].end_handle) = (below[2], below[1])
    if width > 0 and is_folded(strip) { continue }
    strips.push(restarted(strip, edit rng))
    above = below
  }

  rng.shuffle(edit strips)
  strips
}

fn is_folded(patch: Patch) -> Bool {
  for i in 0..=50 {
    u = (F64(i) + 0.01) / 50.02
    if [0.0, 0.5, 1.0].any(v => not model.is_face_up(patch, vectors.vec2(u, v))) { return true }
  }

  false
}

// Its corners, and the handles of any edge that isn't straight, are 0 or `far` millimeters from the
// origin each way. So it's often collapsed or crossed there. It has one or two colors, so that many
// of its edges have neither a bend nor a blend.
pub fn plain_patch(far: Int, edit rng: Rng) -> Patch {
  is_collapsed = rng.chance(0.3)
  places = List.filled_by(12, _ => {
    x = far * (rng.below(3) - 1)
    place(x, if is_collapsed { x } else { far * (rng.below(3) - 1) })
  })

  palette: [Color; 2] = [0x206080, if rng.chance(0.5) { 0x206080 } else { 0xe0a040 }]
  colors = mesh.per_side(_ => palette[rng.below(2)])
  var patch = straight_patch("plain", mesh.per_side(i => places[i]), colors)
  for i, edit side in patch.sides {
    if rng.chance(0.2) {
      (side.start_handle, side.end_handle) = (places[4 + i], places[8 + i])
    }
  }

  patch
}

// One to eight. Black makes the steepest proof, and white shows only on its plate.
pub fn random_inks(edit rng: Rng) -> Inks {
  List.filled_by(1 + rng.below(8), i => {
    color = [0, 0xffffff, rng.below(1 << 24), rng.below(1 << 24)][rng.below(4)]
    Ink { name: "ink{i}", color: u32(color) }
  })
}

// Many percentages are 0, 100 or light, since a heavy mix hides its changes in the proof.
pub fn random_mix(ink_count: Int, edit rng: Rng) -> Mix {
  var mix = ink.no_ink
  for i in 0..ink_count {
    mix[i] = Hundredths([0, 10_000, rng.below(1000), rng.below(10_001)][rng.below(4)])
  }

  mix
}

// Swaps each color for a mix, so that corners that agreed still do.
pub fn inked(take patches: List<Patch>, ink_count: Int, edit rng: Rng) -> List<Patch> {
  var mixes = Map<Color, Mix>()
  for edit patch in patches {
    for edit side in patch.sides {
      mix = mixes.get_or_insert(side.corner.color, random_mix(ink_count, edit rng))
      side.corner = Corner { place: side.corner.place, mix }
    }
  }

  patches
}

// Gives the patches random inks. One is a clear varnish that's solid everywhere, so its plate shows
// just which pixels are painted.
pub fn varnished(patches: List<Patch>, edit rng: Rng) -> (List<Patch>, Inks) {
  var inks = random_inks(edit rng), coated = inked(patches, inks.size, edit rng)
  varnish = rng.below(inks.size)
  inks[varnish] = Ink { name: "varnish", color: 0xffffff }
  for edit patch in coated {
    for edit side in patch.sides { side.corner.mix[varnish] = 10_000 }
  }

  (coated, inks)
}

type Gatherer { pieces: List<Piece> = [] }

Gatherer is Receiver {
  spec fn received(self) -> [Piece] { @pieces }
  fn receive(edit self, piece: Piece) { @pieces.push(piece) }
}

pub fn pieces_of(splitter: Splitter, matters: pure fn(Piece) -> Bool) -> List<Piece> {
  var gatherer = Gatherer {}
  splitter.send_pieces(matters, edit gatherer)
  gatherer.pieces
}
