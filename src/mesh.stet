// The artwork as the designer saved it. Its numbers are whole, so that "the same edge" is exact.
import ./ink { Coverage, Mix, Spot, Step, no_ink, steps }

// A kilometer each way. Within that, floats place a point to far less than a pixel.
pub type Nanometers = Int where -1_000_000_000_000 <= it <= 1_000_000_000_000

// An sRGB color, as 0xrrggbb.
pub type Color = u32 where it <= 0xffffff
pub const white: Color = 0xffffff

// Measured right and down from the page's top left corner.
pub data Place { x: Nanometers, y: Nanometers }

// A file gives either colors or mixes of its inks. The other is the same at every corner.
pub data Corner { place: Place, color: Color = 0, mix: Mix = no_ink }

// A cubic Bézier curve with a color at each end.
pub data Edge { start: Corner, start_handle: Place, end_handle: Place, end: Corner }

pub Place is Ordered
pub Corner is Ordered
pub Edge is Ordered

pub fn Edge.reversed(self) -> Edge {
  Edge { start: @end, start_handle: @end_handle, end_handle: @start_handle, end: @start }
}

// A corner of a patch, and the edge that leads from it to the next corner.
pub data Side { corner: Corner, edge_name: Text, start_handle: Place, end_handle: Place }
pub type SideIndex = Int where 0 <= it < 4
pub data Patch { name: Text, sides: [Side; 4], overprints: Bool = false }

pub fn per_side<T, E>(make: fn(SideIndex) -> T fails E) -> [T; 4] {
  [make(0), make(1), make(2), make(3)]
}

pub fn Patch.edge(self, index: SideIndex) -> Edge {
  side = @sides[index]
  Edge {
    start: side.corner,
    start_handle: side.start_handle,
    end_handle: side.end_handle,
    end: @sides[(index + 1) % 4].corner,
  }
}

pub fn Patch.mixes(self) -> [Mix; 4] { per_side(index => @sides[index].corner.mix) }

pub table Difference | words: Str {
  endpoints          | "disagree on its endpoints"
  curve              | "disagree on its curve"
  colors             | "disagree on the colors at its ends"
  overprinting       | "only one overprints"
}

// Says why two sides can't share an edge, if they can't. Either may run in either direction.
fn difference(first: Patch, i: SideIndex, second: Patch, j: SideIndex) -> Difference? {
  claim (result is none or result == :overprinting)
    == (first.edge(i) == second.edge(j) or first.edge(i) == second.edge(j).reversed())
  claim if result is none { first.overprints == second.overprints }
  claim if result == :overprinting { first.overprints != second.overprints }
  claim (result == :endpoints) == not joins_same_places(first.edge(i), second.edge(j))
  claim (result is none or result == :overprinting or result == :colors)
    == takes_same_path(first.edge(i), second.edge(j))

  (a, b) = (first.edge(i), second.edge(j))
  back = b.reversed()
  if not has_same_ends(a, b) and not has_same_ends(a, back) { return :endpoints }
  if not has_same_curve(a, b) and not has_same_curve(a, back) { return :curve }
  if a != b and a != back { return :colors }
  if first.overprints != second.overprints { :overprinting } else { none }
}

fn has_same_ends(a: Edge, b: Edge) -> Bool {
  a.start.place == b.start.place and a.end.place == b.end.place
}

fn has_same_curve(a: Edge, b: Edge) -> Bool {
  has_same_ends(a, b) and a.start_handle == b.start_handle and a.end_handle == b.end_handle
}

spec fn joins_same_places(a: Edge, b: Edge) -> Bool {
  (a.start.place, a.end.place) == (b.start.place, b.end.place)
    or (a.start.place, a.end.place) == (b.end.place, b.start.place)
}

spec fn takes_same_path(a: Edge, b: Edge) -> Bool {
  path(a) == path(b) or path(a) == path(b.reversed())
}

spec fn path(edge: Edge) -> (Place, Place, Place, Place) {
  (edge.start.place, edge.start_handle, edge.end_handle, edge.end.place)
}

pub data SideRef { patch: Size, side: SideIndex }

// Two sides that name one edge, but can't share it.
pub data Conflict { first: SideRef, second: SideRef, difference: Difference }

// Patches in the order in which they're painted. Those that share an edge agree on it, and on
// whether they overprint.
pub type Mesh { pub readonly patches: List<Patch> }
  claim agree(@patches)

pub spec fn agree(patches: [Patch]) -> Bool {
  every p in 0..patches.size {
    every q in 0..patches.size {
      every i in 0..4 {
        every j in 0..4 { not clash(patches[p], i, patches[q], j) }
      }
    }
  }
}

spec fn clash(a: Patch, i: SideIndex, b: Patch, j: SideIndex) -> Bool {
  is_same_edge = a.edge(i) == b.edge(j) or a.edge(i) == b.edge(j).reversed()
  a.sides[i].edge_name == b.sides[j].edge_name
    and not (is_same_edge and a.overprints == b.overprints)
}

// Both sides exist, and name one edge, but differ in the way that the conflict says.
pub spec fn is_real(conflict: Conflict, patches: [Patch]) -> Bool {
  (first, second) = (conflict.first, conflict.second)
  first.patch < patches.size
    and second.patch < patches.size
    and clash(patches[first.patch], first.side, patches[second.patch], second.side)
    and difference(patches[first.patch], first.side, patches[second.patch], second.side)
      == conflict.difference
}

// This is stated on the sides as the file gives them, so that a slip in `edge` or `reversed` can't
// let a gap through.
pub proof fn shared_edges_meet(mesh: Mesh, p: Size, i: SideIndex, q: Size, j: SideIndex) {
  require p < mesh.patches.size, q < mesh.patches.size
  require mesh.patches[p].sides[i].edge_name == mesh.patches[q].sides[j].edge_name

  spec a = mesh.patches[p].sides[i]
  spec b = mesh.patches[q].sides[j]
  spec a_end = mesh.patches[p].sides[(i + 1) % 4].corner
  spec b_end = mesh.patches[q].sides[(j + 1) % 4].corner
  claim (a.corner, a.start_handle, a.end_handle, a_end)
      == (b.corner, b.start_handle, b.end_handle, b_end)
    or (a.corner, a.start_handle, a.end_handle, a_end)
      == (b_end, b.end_handle, b.start_handle, b.corner)
}

// Two patches have the very same percentages all along an edge that they share, and leave the same
// there, whatever lies beneath them.
pub proof fn shared_edges_match_in_ink(
  mesh: Mesh,
  p: Size,
  i: SideIndex,
  q: Size,
  j: SideIndex,
  t: Step,
) {
  require p < mesh.patches.size, q < mesh.patches.size
  require mesh.patches[p].sides[i].edge_name == mesh.patches[q].sides[j].edge_name

  spec a = mesh.patches[p]
  spec b = mesh.patches[q]
  spec other_t = if a.edge(i) == b.edge(j) { t } else { steps - t }
  claim ink.blend(a.mixes(), spot_along(i, t)) == ink.blend(b.mixes(), spot_along(j, other_t))
  claim every beneath: Coverage {
    a.leaves(beneath, spot_along(i, t)) == b.leaves(beneath, spot_along(j, other_t))
  }

  only_ends_count(a.mixes(), i, t)
  only_ends_count(b.mixes(), j, other_t)
  shared_edges_meet(mesh, p, i, q, j)
}

spec fn Patch.leaves(self, beneath: Coverage, spot: Spot) -> Coverage {
  own = ink.blend(@mixes(), spot)
  if @overprints { ink.overprint(beneath, own) } else { own }
}

proof fn only_ends_count(corners: [Mix; 4], side: SideIndex, t: Step) {
  claim every k in 0..ink.max_inks {
    ink.bilinear(corners, spot_along(side, t), k)
      == steps * ((steps - t) * corners[side][k] + t * corners[(side + 1) % 4][k])
  }
}

spec fn spot_along(side: SideIndex, t: Step) -> Spot {
  match side {
    0 => Spot { u: t, v: 0 }
    1 => Spot { u: steps, v: t }
    2 => Spot { u: steps - t, v: steps }
    else => Spot { u: 0, v: steps - t }
  }
}

pub fn Mesh.new(take patches: List<Patch>) -> Mesh {
  claim if succeeds { result.patches == old patches }
  claim fails == not agree(old patches)
  claim if fails conflict { is_real(conflict, old patches) }

  if find_conflict(patches) is some(conflict) { fail conflict }
  Mesh { patches }
}

fn find_conflict(patches: [Patch]) -> Conflict? {
  claim if result is none { agree(patches) }
  claim if result is some(found) { is_real(found, patches) }

  var first_uses = Map<Text, SideRef>()
  for index, patch in patches {
    invariant are_uses(first_uses, patches)

    for side in 0..4 {
      invariant every p in 0..index {
        every i in 0..4 { matches_first(first_uses, patches, p, i) }
      }

      invariant every i in 0..side { matches_first(first_uses, patches, index, i) }

      second = SideRef { patch: index, side }
      first = first_uses.get_or_insert(patch.sides[side].edge_name, second)
      if difference(patches[first.patch], first.side, patch, side) is some(found) {
        return Conflict { first, second, difference: found }
      }
    }
  }

  none
}

spec fn are_uses(first_uses: Map<Text, SideRef>, patches: [Patch]) -> Bool {
  every name, first in first_uses {
    first.patch < patches.size and patches[first.patch].sides[first.side].edge_name == name
  }
}

spec fn matches_first(
  first_uses: Map<Text, SideRef>,
  patches: [Patch],
  p: Int,
  i: SideIndex,
) -> Bool {
  0 <= p < patches.size
    and first_uses.get(patches[p].sides[i].edge_name) is some(first)
    and first.patch < patches.size
    and not clash(patches[first.patch], first.side, patches[p], i)
}
