// Remembers the patches that came to a pixel, so that a later one isn't added to any that it only
// meets.
//
// The triangles of a thin or a coarse patch may stick out past its border, and lie on its
// neighbor's. The ring goes by triangles, so for such patches the true shapes have the last word.
import vectors { Vec2 }
import ./band { Layer }
import ./ring { Ring }
import ./shape { Part }

// `is_laid` is false for an overprinting patch that was left off.
pub data Visit { layer: Size, uv: Vec2<F32>, points: Ring, is_laid: Bool }

fn Visit.part(self, layers: [Layer]) -> Part {
  Part { shape: layers[@layer].shape, uv: @uv.to_f64() }
}

fn Visit.is_at_border(self) -> Bool { @is_laid and @points != ring.whole }

fn Visit.is_joined_to(self, other: Visit, layers: [Layer]) -> Bool {
  layers[@layer].group == layers[other.layer].group
}

// Of patches that aren't joined, the ring is enough to judge any but thin ones.
fn Visit.only_meets(self, later: Visit, layers: [Layer]) -> Bool {
  (own, other) = (@part(layers), later.part(layers))
  is_in_doubt =
    @is_joined_to(later, layers) or (@is_at_border() and (own.is_thin() or other.is_thin()))
  is_in_doubt and not own.overlaps(other)
}

// Whether an overprinting patch after `layer` could need to know of this visit.
fn Visit.matters_after(self, layer: Size, layers: [Layer]) -> Bool {
  @is_at_border() or (layers[@layer].overprints and layers[@layer].group > layer)
}

pub data Visits { all: List<Visit> = [] }

// It drops those that no longer matter, so that memory doesn't grow with the number of layers.
pub fn Visits.note(edit self, visit: Visit, layers: [Layer]) {
  @all.retain(earlier => earlier.matters_after(visit.layer, layers))
  if visit.matters_after(visit.layer, layers) { @all.push(visit) }
}

// Whether a patch only meets one of those that lie on the pixel.
pub fn Visits.rule_out(self, later: Visit, layers: [Layer]) -> Bool {
  @all.any(visit => visit.is_laid and visit.only_meets(later, layers))
}

// Whether a patch closes the ring, alone or with joined ones that were all left off. If it were
// left off too, its layer would have a gap.
pub fn Visits.call_for(self, later: Visit, layers: [Layer]) -> Bool {
  claim if later.points == ring.whole and not @has_group(later.layer, layers) { result }

  var points = later.points
  for visit in @all {
    if not visit.is_joined_to(later, layers) { continue }
    if visit.is_laid { return false }
    points |= visit.points
  }

  later.points == ring.whole or (points == ring.whole and not @is_in_slit(later, layers))
}

// Whether a thin patch on the pixel lies between those that close the ring, in too narrow a slit
// for the ring to show.
fn Visits.is_in_slit(self, later: Visit, layers: [Layer]) -> Bool {
  around = @all.filter(visit => visit.is_joined_to(later, layers)) + [later]
  @all.any(laid => {
    part = laid.part(layers)
    laid.is_laid and part.is_thin() and not around.any(visit => visit.part(layers).holds(part))
  })
}

// A patch that's joined to this one lies on the pixel.
pub spec fn Visits.has_group(self, layer: Size, layers: [Layer]) -> Bool {
  any visit in @all {
    visit.is_laid and layers.get(visit.layer)?.group == layers.get(layer)?.group
  }
}
