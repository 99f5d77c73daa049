// Lays finished coats on a band, and keeps the sum of the patches that overprint each pixel.
// What each touch of a coat does there is decided in verdict.stet.
part of band

// The sum of the patches that overprint a pixel, and the index of the last of them.
pub data Added { inks: Coverage, last_patch: Size }

// `place` is where the spot of the first blend on the pixel truly is.
data Stack { added: Added? = none, place: Vec2<F64>? = none, visits: Visits = Visits() }

pub fn Band.added(self, at: Size) -> Added? { (try @stacks.get(at)).added }

// Leaves the coat empty, for the next patch.
pub fn Band.lay(edit self, edit coat: Coat, patches: [InkedPatch]) {
  require coat.touches.size == @pixels.size
  claim @has_laid(old self, old coat, coat, patches)
  claim every at in (old coat).touched { coat.touches.get(at) is some(none) }

  @stacks.grow_to(@pixels.size, Stack {})
  for at in coat.touched {
    touch = coat.touches[at].take() else panic("a touched pixel has a touch")
    @stacks[at].lay(edit @pixels[at], touch, patches)
  }

  coat.touched.clear()
}

// `base` is the paint that's beneath all that's added. Without `inline`, the compiler copies the
// whole stack in and out at each pixel, which is about 8% more work for a file with overprinting.
inline fn Stack.lay(edit self, edit base: Pixel, touch: Touch, patches: [InkedPatch]) {
  require touch.paint.is_painted()
  claim is_laid(
    Pile { base: old base, stack: old self },
    touch,
    Pile { base, stack: self },
    patches,
  )

  paint = touch.paint
  patch = patches[paint.patch_index]
  is_bare = not base.is_painted() and @added is none
  verdict = touch.judge(@visits, is_bare, patches)
  match verdict {
    :replaces => (base, self) = (paint, Stack {})
    :added => {
      if base.gives_way_to(patch, patches) { base.gap = F32.infinity() }
      inks = ink.overprint(@added?.inks else ink.bare, touch.inks(patch, @place))
      @added = Added { inks, last_patch: paint.patch_index }
    }
    :left_off | :misses => if @takes_spread_paint(base, touch, patches) { base = paint }
  }

  if verdict is :misses { return }
  visit = Visit {
    patch_index: paint.patch_index,
    uv: paint.uv,
    points: touch.points,
    is_laid: verdict is not :left_off,
  }

  @visits.note(visit, patches)
  if visit.is_laid and @place is none and patch.is_blend { @place = touch.place(patch) }
}

// The rest is for claims. This is all that a pixel's percentages come from.
pub data Pile { base: Pixel, stack: Stack }

spec fn Band.pile(self, at: Size) -> Pile {
  require at < @pixels.size

  Pile { base: @pixels[at], stack: @stacks.get(at) else Stack {} }
}

pub spec fn Band.amount(self, at: Size, patches: [InkedPatch], i: InkIndex) -> Int {
  if at < @pixels.size { @pile(at).amount(patches, i) } else { 0 }
}

spec fn Pile.amount(self, patches: [InkedPatch], i: InkIndex) -> Int {
  beneath = if @base.gap < F32.infinity() { @base.amount(patches, i) } else { 0 }
  if @stack.added is some(added) { min(beneath + added.inks[i], ink.solid) } else { beneath }
}

spec fn Pixel.amount(self, patches: [InkedPatch], i: InkIndex) -> Int {
  patch = patches.get(@patch_index) else return 0
  ink.blend(patch.corners, Spot.nearest(@uv.to_f64()))[i]
}

// Each touch that's gone from the coat was laid on its pixel, once, and no other pixel has changed.
spec fn Band.has_laid(self, before: Band, coat: Coat, left: Coat, patches: [InkedPatch]) -> Bool {
  size = @pixels.size
  before.pixels.size == size
    and coat.touches.size == size
    and left.touches.size == size
    and every at in 0..size {
      if coat.touches[at] is some(touch) and left.touches[at] is none {
        is_laid(before.pile(at), touch, @pile(at), patches)
      } else {
        identical(@pile(at), before.pile(at)) and identical(left.touches[at], coat.touches[at])
      }
    }
}

// What laying a patch may do to a pixel. One that has the pixel's whole ring always counts, unless
// a patch that's joined to it is there already.
spec fn is_laid(before: Pile, touch: Touch, after: Pile, patches: [InkedPatch]) -> Bool {
  patch = patches.get(touch.paint.patch_index) else return false
  if before.is_painted() and not after.is_painted() { return false }

  is_close = touch.reaches and touch.paint.gap <= F32(fine_reach)
  if not patch.overprints {
    return if is_close { after.shows(touch.paint, none) }
  }

  if before.has_spread_paint_of(patch.group, patches) { return true }

  must_count = is_close
    and touch.points == ring.whole
    and not before.stack.visits.has_group(touch.paint.patch_index, patches)

  // Spread paint is laid by itself, on the paper.
  place = if after.stack.added is none { none } else { before.stack.place }
  is_added = after.last_patch() == touch.paint.patch_index and every i in 0..ink.max_inks {
    after.amount(patches, i)
      == min(before.amount(patches, i) + touch.inks(patch, place)[i], ink.solid)
  }

  is_added or (after.shows(before.base, before.stack.added) and not must_count)
}

spec fn Pile.shows(self, base: Pixel, added: Added?) -> Bool {
  identical(@base, base) and @stack.added == added
}

spec fn Pile.is_painted(self) -> Bool { @base.gap < F32.infinity() or @stack.added is not none }
spec fn Pile.last_patch(self) -> Size { @stack.added?.last_patch else @base.patch_index }

spec fn Pile.has_spread_paint_of(self, group: Size, patches: [InkedPatch]) -> Bool {
  F32(fine_reach) < @base.gap < F32.infinity() and patches.get(@base.patch_index)?.group == group
}

// Overprinting takes no ink away, and an ink that the patch has at 0 stays just as it was.
pub proof fn overprinting_keeps_ink(
  before: Pile,
  touch: Touch,
  after: Pile,
  patches: [InkedPatch],
  i: InkIndex,
) {
  require touch.paint.patch_index < patches.size, is_laid(before, touch, after, patches)

  spec patch = patches[touch.paint.patch_index]

  require patch.overprints, not before.has_spread_paint_of(patch.group, patches)

  claim before.amount(patches, i) <= after.amount(patches, i) <= ink.solid
  claim if patch.corners.all(mix => mix[i] == 0) {
    after.amount(patches, i) == before.amount(patches, i)
  }
}
