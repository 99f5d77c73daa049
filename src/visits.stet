// Remembers the patches on a pixel, so that a later one isn't added to any that it only meets.
//
// The triangles of a thin or a coarse patch may stick out past its border, and lie on its
// neighbor's. The ring goes by triangles, so for such patches the true shapes have the last word.
import vectors { Vec2 }
import ./band { Layer }
import ./shape { Part }

pub data Visit { layer: Size, uv: Vec2<F32> }

fn Visit.part(self, layers: [Layer]) -> Part {
  Part { shape: layers[@layer].shape, uv: @uv.to_f64() }
}

fn Visit.is_joined_to(self, other: Visit, layers: [Layer]) -> Bool {
  layers[@layer].group == layers[other.layer].group
}

fn Visit.only_meets(self, later: Visit, layers: [Layer]) -> Bool {
  @is_joined_to(later, layers) and not @part(layers).overlaps(later.part(layers))
}

// Whether an overprinting patch after `layer` could need to know of this visit.
fn Visit.matters_after(self, layer: Size, layers: [Layer]) -> Bool {
  layers[@layer].overprints and layers[@layer].group > layer
}

pub data Visits { all: List<Visit> = [] }

// It drops those that no longer matter, so that memory doesn't grow with the number of layers.
pub fn Visits.note(edit self, visit: Visit, layers: [Layer]) {
  @all.retain(earlier => earlier.matters_after(visit.layer, layers))
  if visit.matters_after(visit.layer, layers) { @all.push(visit) }
}

// Whether a patch only meets one of those that lie on the pixel.
pub fn Visits.rule_out(self, later: Visit, layers: [Layer]) -> Bool {
  claim if not @has_group(later.layer, layers) { not result }

  @all.any(visit => visit.only_meets(later, layers))
}

// A patch that's joined to this one lies on the pixel.
pub spec fn Visits.has_group(self, layer: Size, layers: [Layer]) -> Bool {
  any visit in @all { layers.get(visit.layer)?.group == layers.get(layer)?.group }
}
