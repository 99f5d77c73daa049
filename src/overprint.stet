// Lays finished coats on a band, and keeps the sum of the patches that overprint each pixel.
part of band

// The sum of the patches that overprint a pixel, and the index of the last of them.
pub data Added { inks: Coverage, last_patch: Size }

// The pixel stands for `points`. Those are in every patch that lies on it, and in no overprinting
// one that was left off. It's `at_border` if one of those that lie on it has only part of its ring.
// `place` is where the spot of the first blend among them truly is.
data Stack {
  added: Added? = none,
  points: Ring = ring.whole,
  at_border: Bool = false,
  place: Vec2<F64>? = none,
  visits: Visits = Visits {},
}

pub fn Band.added(self, at: Size) -> Added? { (try @stacks.get(at)).added }

// Leaves the coat empty, for the next patch.
pub fn Band.lay(edit self, edit coat: Coat, patches: [InkedPatch]) {
  require coat.touches.size == @pixels.size
  claim @has_laid(old self, old coat, coat, patches)
  claim every at in (old coat).touched { coat.touches.get(at) is some(none) }

  @stacks.grow_to(@pixels.size, Stack {})
  for at in coat.touched {
    touch = coat.touches[at].take() else panic("a touched pixel has a touch")
    @stacks[at].lay(edit @pixels[at], touch, patches)
  }

  coat.touched.clear()
}

// `base` is the paint that's beneath all that's added.
fn Stack.lay(edit self, edit base: Pixel, touch: Touch, patches: [InkedPatch]) {
  require touch.paint.is_painted()
  claim is_laid(
    Pile { base: old base, stack: old self },
    touch,
    Pile { base, stack: self },
    patches,
  )

  paint = touch.paint
  patch = patches[paint.patch_index]
  gives_way = base.gives_way_to(patch, patches)
  if not patch.overprints and touch.is_close() {
    (base, self) = (paint, Stack {})
    @keep_to(touch, patches)
  } else if patch.overprints and @accepts(base, touch, patches) {
    if gives_way { base.gap = F32.infinity() }
    own = touch.inks(patch, @place)
    @added = Added {
      inks: ink.overprint(@added?.inks else ink.bare, own),
      last_patch: paint.patch_index,
    }

    @keep_to(touch, patches)
  } else {
    if patch.overprints and touch.is_near() {
      @points &= ~touch.points
      @visits.note(touch.visit(is_laid: false), patches)
    }

    // Spread paint only goes where there's nothing nearer, and isn't added to anything.
    is_spread = touch.reaches and not paint.is_close()
    may_replace = not patch.overprints or not base.is_painted() or gives_way
    if is_spread and may_replace and @added is none and paint.covers(base) { base = paint }
  }
}

fn Stack.keep_to(edit self, touch: Touch, patches: [InkedPatch]) {
  patch = patches[touch.paint.patch_index]
  @visits.note(touch.visit(is_laid: true), patches)
  @points = if @points == 0 { touch.points } else { @points & touch.points }
  if touch.points != ring.whole { @at_border = true }
  if @place is none and patch.is_blend { @place = touch.place(patch) }
}

fn Touch.is_near(self) -> Bool { @is_close() or @points != 0 }

fn Touch.visit(self, is_laid: Bool) -> Visit {
  Visit { patch_index: @paint.patch_index, uv: @paint.uv, points: @points, is_laid }
}

// Whether an overprinting patch lies on the earlier ones here, and not just beside them.
fn Stack.accepts(self, base: Pixel, touch: Touch, patches: [InkedPatch]) -> Bool {
  if not touch.is_near() { return false }
  visit = touch.visit(is_laid: true)
  @visits.call_for(visit, patches)
    or (@has_room(base, touch) and not @visits.rule_out(visit, patches))
}

// The same, as far as the ring can tell.
fn Stack.has_room(self, base: Pixel, touch: Touch) -> Bool {
  // If it's only where an earlier one was left off, that one's neighbor would find no points left.
  if not @at_border {
    is_crowded_out = @points != 0 and touch.points != 0 and (touch.points & @points) == 0
    return touch.is_close() and not (is_crowded_out and (base.is_painted() or @added is not none))
  }

  // The last patch was too thin to have a point of its own.
  if @points == 0 { return touch.is_close() }

  // If this patch is left off for being beside them, its neighbor has to be added, even from a
  // little further away. Otherwise there'd be a gap where one seam runs along another.
  ring.has_middle(touch.points, @points)
    or (touch.is_close() and ring.overlaps(touch.points, @points))
}

// What a coarse patch spreads past a shared edge isn't beneath its neighbor. Added to that, it
// would be a broad, dark seam. But elsewhere it stands for the true patch, and has to stay.
fn Pixel.gives_way_to(self, patch: InkedPatch, patches: [InkedPatch]) -> Bool {
  @is_painted() and not @is_close() and patches[@patch_index].group == patch.group
}

// The rest is for claims. This is all that a pixel's percentages come from.
pub data Pile { base: Pixel, stack: Stack }

spec fn Band.pile(self, at: Size) -> Pile {
  require at < @pixels.size

  Pile { base: @pixels[at], stack: @stacks.get(at) else Stack {} }
}

pub spec fn Band.amount(self, at: Size, patches: [InkedPatch], i: InkIndex) -> Int {
  if at < @pixels.size { @pile(at).amount(patches, i) } else { 0 }
}

spec fn Pile.amount(self, patches: [InkedPatch], i: InkIndex) -> Int {
  beneath = if @base.gap < F32.infinity() { @base.amount(patches, i) } else { 0 }
  if @stack.added is some(added) { min(beneath + added.inks[i], ink.solid) } else { beneath }
}

spec fn Pixel.amount(self, patches: [InkedPatch], i: InkIndex) -> Int {
  patch = patches.get(@patch_index) else return 0
  ink.blend(patch.corners, Spot.nearest(@uv.to_f64()))[i]
}

// Each touch that's gone from the coat was laid on its pixel, once, and no other pixel has changed.
spec fn Band.has_laid(self, before: Band, coat: Coat, left: Coat, patches: [InkedPatch]) -> Bool {
  size = @pixels.size
  before.pixels.size == size
    and coat.touches.size == size
    and left.touches.size == size
    and every at in 0..size {
      if coat.touches[at] is some(touch) and left.touches[at] is none {
        is_laid(before.pile(at), touch, @pile(at), patches)
      } else {
        identical(@pile(at), before.pile(at)) and identical(left.touches[at], coat.touches[at])
      }
    }
}

// What laying a patch may do to a pixel. One that has the pixel's whole ring always counts, unless
// a patch that's joined to it is there already.
spec fn is_laid(before: Pile, touch: Touch, after: Pile, patches: [InkedPatch]) -> Bool {
  patch = patches.get(touch.paint.patch_index) else return false
  if before.is_painted() and not after.is_painted() { return false }

  is_close = touch.reaches and touch.paint.gap <= F32(fine_reach)
  if not patch.overprints {
    return if is_close { after.shows(touch.paint, none) }
  }

  if before.has_spread_paint_of(patch.group, patches) { return true }

  must_count = is_close
    and touch.points == ring.whole
    and not before.stack.visits.has_group(touch.paint.patch_index, patches)

  // Spread paint is laid by itself, on the paper.
  place = if after.stack.added is none { none } else { before.stack.place }
  is_added = after.last_patch() == touch.paint.patch_index and every i in 0..ink.max_inks {
    after.amount(patches, i)
      == min(before.amount(patches, i) + touch.inks(patch, place)[i], ink.solid)
  }

  is_added or (after.shows(before.base, before.stack.added) and not must_count)
}

spec fn Pile.shows(self, base: Pixel, added: Added?) -> Bool {
  identical(@base, base) and @stack.added == added
}

spec fn Pile.is_painted(self) -> Bool { @base.gap < F32.infinity() or @stack.added is not none }
spec fn Pile.last_patch(self) -> Size { @stack.added?.last_patch else @base.patch_index }

spec fn Pile.has_spread_paint_of(self, group: Size, patches: [InkedPatch]) -> Bool {
  F32(fine_reach) < @base.gap < F32.infinity() and patches.get(@base.patch_index)?.group == group
}

// Overprinting takes no ink away, and an ink that the patch has at 0 stays just as it was.
pub proof fn overprinting_keeps_ink(
  before: Pile,
  touch: Touch,
  after: Pile,
  patches: [InkedPatch],
  i: InkIndex,
) {
  require touch.paint.patch_index < patches.size, is_laid(before, touch, after, patches)

  spec patch = patches[touch.paint.patch_index]

  require patch.overprints, not before.has_spread_paint_of(patch.group, patches)

  claim before.amount(patches, i) <= after.amount(patches, i) <= ink.solid
  claim if patch.corners.all(mix => mix[i] == 0) {
    after.amount(patches, i) == before.amount(patches, i)
  }
}
