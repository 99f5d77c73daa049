// Paints a file in which some patch overprints.
//
// A patch's pieces overlap, at their sides and in a fold, and it must only be added once. So each
// patch is painted by itself, as a coat, and the finished coat is then laid on the band.
part of band

// What it takes to lay a patch on the earlier ones, and to print it. Patches are in the same
// `group` if they're joined by shared edges, directly or through others.
pub data Layer { corners: [Mix; 4], overprints: Bool, group: Size }

pub fn layers_of(patches: [Patch]) -> List<Layer> {
  var groups = UnionFind(), first_users = Map<Text, Size>()
  for index, patch in patches {
    for side in patch.sides {
      _ = groups.union(index, first_users.get_or_insert(side.edge_name, index))
    }
  }

  List.filled_by(patches.size, index => Layer {
    corners: patches[index].mixes(),
    overprints: patches[index].overprints,
    group: groups.find(index),
  })
}

// `touched` lists the pixels that aren't none, so that a small patch is little work.
pub type Coat { window: Window, pixels: List<Pixel?>, touched: List<Size> = [] }

pub fn Coat.new(band: Band) -> Coat {
  Coat { window: band.window, pixels: List<Pixel?>.filled(band.pixel_count(), none) }
}

pub fn Coat.paint(edit self, piece: Piece, layer: Size) {
  window = @window
  window.for_each_pixel(piece, layer, reach_of(piece), (at, painted) => {
    if @pixels[at] is some(below) {
      if not painted.covers(below) { return }
    } else {
      @touched.push(at)
    }

    @pixels[at] = painted
  })
}

// The sum of the patches that overprint a pixel, and the position of the last of them.
pub data Added { inks: Coverage, last_layer: Size }

pub fn Band.added(self, at: Size) -> Added? { try @added.get(at) }

// Leaves the coat empty, for the next patch.
pub fn Band.lay(edit self, edit coat: Coat, layers: [Layer]) {
  @added.grow_to(@pixels.size, none)
  while coat.touched.pop() is some(at) {
    paint = coat.pixels[at].take() else panic("a touched pixel has paint")
    lay_pixel(edit @pixels[at], edit @added[at], paint, layers)
  }
}

fn lay_pixel(edit base: Pixel, edit added: Added?, paint: Pixel, layers: [Layer]) {
  layer = layers[paint.layer]
  gives_way = base.gives_way_to(layer, layers)
  if not paint.is_close() {
    // Spread paint only goes where there's nothing nearer, and isn't added to anything.
    may_replace = not layer.overprints or not base.is_painted() or gives_way
    if added is none and may_replace and paint.covers(base) { base = paint }
  } else if layer.overprints {
    if gives_way { base.gap = F32.infinity() }
    own = ink.blend(layer.corners, Spot.nearest(paint.uv.to_f64()))
    added = Added { inks: ink.overprint(added?.inks else ink.bare, own), last_layer: paint.layer }
  } else {
    (base, added) = (paint, none)
  }
}

// What a coarse patch spreads past a shared edge isn't beneath its neighbor. Added to that, it
// would be a broad, dark seam. But elsewhere it stands for the true patch, and has to stay.
fn Pixel.gives_way_to(self, layer: Layer, layers: [Layer]) -> Bool {
  @is_painted() and not @is_close() and layers[@layer].group == layer.group
}
