// Decides what a patch does to a pixel, in a file with overprinting.
//
// The hard part is to tell an overprinting patch that lies on the earlier ones from one that only
// meets them. Adding that would leave a dark line, while leaving off too many would leave a gap.
// `Touch.judge` has the rules in order, and the questions that they ask follow in the same order.
part of band

type Verdict =
  | replaces  // It takes the place of all that's there.
  | added     // Its inks are added to what's there.
  | left_off  // It overprints, but only meets what's there. The pixel remembers it.
  | misses    // It's too far from the pixel's center to count.

// The first rule that applies wins. The pixel `is_bare` if there's only paper on it so far. After
// `left_off` or `misses`, there's one more question, which is `Stack.takes_spread_paint`.
fn Touch.judge(self, visits: Visits, is_bare: Bool, patches: [InkedPatch]) -> Verdict {
  claim if patches[@paint.patch_index].overprints
      and @points == ring.whole
      and not visits.has_group(@paint.patch_index, patches) {
    result == :added
  }

  // 1. An ordinary patch covers whatever it's close to.
  patch = patches[@paint.patch_index]
  if not patch.overprints {
    return if @is_close() { :replaces } else { :misses }
  }

  // 2. An overprinting one has to be close too, or to have some of the ring.
  if not @is_close() and @points == ring.empty { return :misses }

  // 3. A group that's all around the center has to be added once, or it would have a gap.
  if @completes_its_group(visits, patches) { return :added }

  // 4. Otherwise it's left off if the ring shows that it's beside the earlier patches,
  if not @overlaps_in_ring(visits, is_bare) { return :left_off }

  // 5. or if the ring could be wrong about one of them, and their true shapes only meet.
  if visits.all.any(earlier => @only_meets(earlier, patches)) { return :left_off }

  :added
}

// For rule 3. No patch of its group lies on the pixel yet, and it has the whole ring, either alone
// or with those of its group that were left off.
fn Touch.completes_its_group(self, visits: Visits, patches: [InkedPatch]) -> Bool {
  claim if @points == ring.whole and not visits.has_group(@paint.patch_index, patches) { result }

  var points = @points
  for earlier in visits.all {
    if not @is_joined_to(earlier, patches) { continue }
    if earlier.is_laid { return false }
    points |= earlier.points
  }

  @points == ring.whole or (points == ring.whole and not @group_has_slit(visits, patches))
}

// The group only seems to have the whole ring if a thin patch on the pixel is in none of its
// patches. That one lies between them, in a slit that's too narrow for the ring to show.
fn Touch.group_has_slit(self, visits: Visits, patches: [InkedPatch]) -> Bool {
  visits.all.any(laid => {
    thin = laid.part(patches)
    laid.is_laid
      and thin.is_thin()
      and not visits.all.any(own => @is_joined_to(own, patches) and own.part(patches).holds(thin))
      and not @part(patches).holds(thin)
  })
}

// For rule 4. Whether it has the points that the pixel stands for, as far as the ring can tell.
fn Touch.overlaps_in_ring(self, visits: Visits, is_bare: Bool) -> Bool {
  if visits.has_no_points() { return @is_close() }

  // Where one seam runs along another, one of the two patches along it has to be added. The one
  // with the middle point is, even from a little further away.
  if visits.is_at_border() {
    return ring.has_middle(@points, visits.points)
      or (@is_close() and ring.overlaps(@points, visits.points))
  }

  // Here any missing points went to patches that were left off. If this one has only those, adding
  // it would leave no points for their neighbors.
  @is_close() and (is_bare or @is_too_thin_for_ring() or (@points & visits.points) != ring.empty)
}

// For rule 5. The ring goes by triangles, and those of a thin or a coarse patch may stick out past
// its border and lie on its neighbor's. So it isn't trusted for joined patches, or for a thin one
// at a border.
fn Touch.only_meets(self, earlier: Visit, patches: [InkedPatch]) -> Bool {
  if not earlier.is_laid { return false }
  (beneath, own) = (earlier.part(patches), @part(patches))
  is_ring_in_doubt = @is_joined_to(earlier, patches)
    or (earlier.is_at_border() and (beneath.is_thin() or own.is_thin()))
  is_ring_in_doubt and not beneath.overlaps(own)
}

// A coarse patch that's left off, or misses, may still spread its paint to the pixel. That only
// goes where there's nothing nearer, and is never added to anything.
fn Stack.takes_spread_paint(self, base: Pixel, touch: Touch, patches: [InkedPatch]) -> Bool {
  patch = patches[touch.paint.patch_index]
  is_spread = touch.reaches and not touch.paint.is_close()
  may_replace = not patch.overprints or not base.is_painted() or base.gives_way_to(patch, patches)
  is_spread and may_replace and @added is none and touch.paint.covers(base)
}

// What a coarse patch spreads past a shared edge isn't beneath its neighbor. Added to that, it
// would be a broad, dark seam. But elsewhere it stands for the true patch, and has to stay.
fn Pixel.gives_way_to(self, patch: InkedPatch, patches: [InkedPatch]) -> Bool {
  @is_painted() and not @is_close() and patches[@patch_index].group == patch.group
}

fn Touch.is_joined_to(self, earlier: Visit, patches: [InkedPatch]) -> Bool {
  patches[@paint.patch_index].group == patches[earlier.patch_index].group
}

fn Touch.part(self, patches: [InkedPatch]) -> Part {
  Part { shape: patches[@paint.patch_index].shape, uv: @paint.uv.to_f64() }
}
