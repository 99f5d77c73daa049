// What a pixel remembers of the patches that came to it, so that verdict.stet can judge the next.
import vectors { Vec2 }
import ./inked_patch { InkedPatch }
import ./ring { Ring }
import ./shape { Part }

// `is_laid` is false for an overprinting patch that was left off.
pub data Visit { patch_index: Size, uv: Vec2<F32>, points: Ring, is_laid: Bool }

pub fn Visit.part(self, patches: [InkedPatch]) -> Part {
  Part { shape: patches[@patch_index].shape, uv: @uv.to_f64() }
}

// The patch lies on the pixel, but has only part of its ring.
pub fn Visit.is_at_border(self) -> Bool { @is_laid and @points != ring.whole }

// Whether an overprinting patch after the one at `index` could need to know of this visit.
fn Visit.matters_after(self, index: Size, patches: [InkedPatch]) -> Bool {
  patch = patches[@patch_index]
  @is_at_border() or (patch.overprints and patch.group > index)
}

// The pixel stands for `points`. Those are in every patch that lies on it, and in no overprinting
// one that was left off. `all` drops the visits that no longer matter, so that memory doesn't grow
// with the number of patches.
pub type Visits { pub readonly points: Ring = ring.whole, pub readonly all: List<Visit> = [] }

pub fn Visits.new() -> Visits { Visits {} }

pub fn Visits.note(edit self, visit: Visit, patches: [InkedPatch]) {
  if not visit.is_laid {
    @points &= ~visit.points
  } else if @has_no_points() {
    @points = visit.points
  } else {
    @points &= visit.points
  }

  @all.retain(earlier => earlier.matters_after(visit.patch_index, patches))
  if visit.matters_after(visit.patch_index, patches) { @all.push(visit) }
}

// A patch on the pixel was too thin for the ring, or those that were left off took what remained.
// The ring then tells nothing, until it starts again from the next patch that's laid.
pub fn Visits.has_no_points(self) -> Bool { @points == ring.empty }

pub fn Visits.is_at_border(self) -> Bool { @all.any(visit => visit.is_at_border()) }

// A patch that's joined to this one lies on the pixel.
pub spec fn Visits.has_group(self, patch_index: Size, patches: [InkedPatch]) -> Bool {
  any visit in @all {
    visit.is_laid and patches.get(visit.patch_index)?.group == patches.get(patch_index)?.group
  }
}
