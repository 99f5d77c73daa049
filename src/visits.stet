// Remembers the patches that came to a pixel, so that a later one isn't added to any that it only
// meets.
//
// The triangles of a thin or a coarse patch may stick out past its border, and lie on its
// neighbor's. The ring goes by triangles, so for such patches the true shapes have the last word.
import vectors { Vec2 }
import ./inked_patch { InkedPatch }
import ./ring { Ring }
import ./shape { Part }

// `is_laid` is false for an overprinting patch that was left off.
pub data Visit { patch_index: Size, uv: Vec2<F32>, points: Ring, is_laid: Bool }

fn Visit.part(self, patches: [InkedPatch]) -> Part {
  Part { shape: patches[@patch_index].shape, uv: @uv.to_f64() }
}

fn Visit.is_at_border(self) -> Bool { @is_laid and @points != ring.whole }

fn Visit.is_joined_to(self, other: Visit, patches: [InkedPatch]) -> Bool {
  patches[@patch_index].group == patches[other.patch_index].group
}

// Of patches that aren't joined, the ring is enough to judge any but thin ones.
fn Visit.only_meets(self, later: Visit, patches: [InkedPatch]) -> Bool {
  (own, other) = (@part(patches), later.part(patches))
  is_in_doubt =
    @is_joined_to(later, patches) or (@is_at_border() and (own.is_thin() or other.is_thin()))
  is_in_doubt and not own.overlaps(other)
}

// Whether an overprinting patch after `patch_index` could need to know of this visit.
fn Visit.matters_after(self, patch_index: Size, patches: [InkedPatch]) -> Bool {
  @is_at_border()
    or (patches[@patch_index].overprints and patches[@patch_index].group > patch_index)
}

pub data Visits { all: List<Visit> = [] }

// It drops those that no longer matter, so that memory doesn't grow with the number of patches.
pub fn Visits.note(edit self, visit: Visit, patches: [InkedPatch]) {
  @all.retain(earlier => earlier.matters_after(visit.patch_index, patches))
  if visit.matters_after(visit.patch_index, patches) { @all.push(visit) }
}

// Whether a patch only meets one of those that lie on the pixel.
pub fn Visits.rule_out(self, later: Visit, patches: [InkedPatch]) -> Bool {
  @all.any(visit => visit.is_laid and visit.only_meets(later, patches))
}

// Whether a patch closes the ring, alone or with joined ones that were all left off. If it were
// left off too, its group would have a gap.
pub fn Visits.call_for(self, later: Visit, patches: [InkedPatch]) -> Bool {
  claim if later.points == ring.whole and not @has_group(later.patch_index, patches) { result }

  var points = later.points
  for visit in @all {
    if not visit.is_joined_to(later, patches) { continue }
    if visit.is_laid { return false }
    points |= visit.points
  }

  later.points == ring.whole or (points == ring.whole and not @is_in_slit(later, patches))
}

// Whether a thin patch on the pixel lies between those that close the ring, in too narrow a slit
// for the ring to show.
fn Visits.is_in_slit(self, later: Visit, patches: [InkedPatch]) -> Bool {
  around = @all.filter(visit => visit.is_joined_to(later, patches)) + [later]
  @all.any(laid => {
    part = laid.part(patches)
    laid.is_laid and part.is_thin() and not around.any(visit => visit.part(patches).holds(part))
  })
}

// A patch that's joined to this one lies on the pixel.
pub spec fn Visits.has_group(self, patch_index: Size, patches: [InkedPatch]) -> Bool {
  any visit in @all {
    visit.is_laid and patches.get(visit.patch_index)?.group == patches.get(patch_index)?.group
  }
}
