// What painting and printing need to know of each patch, in a file with inks.
import graph { UnionFind }
import ./ink { Mix }
import ./mesh { Patch }
import ./shape { Shape }

// A patch `is_blend` unless it's a flat tint. Patches are in the same `group` if they're joined by
// shared edges, directly or through others, and it's the index of the last of them.
pub data InkedPatch {
  corners: [Mix; 4],
  is_blend: Bool,
  shape: Shape,
  overprints: Bool,
  group: Size,
}

pub fn from_patches(patches: [Patch], pixels_per_nanometer: F64) -> List<InkedPatch> {
  groups = groups_of(patches)
  List.filled_by(patches.size, index => {
    patch = patches[index]
    corners = patch.mixes()
    InkedPatch {
      corners,
      is_blend: corners.any(mix => mix != corners[0]),
      shape: Shape(patch, pixels_per_nanometer),
      overprints: patch.overprints,
      group: groups[index],
    }
  })
}

fn groups_of(patches: [Patch]) -> List<Size> {
  var joined = UnionFind(), first_users = Map<Text, Size>()
  for index, patch in patches {
    for side in patch.sides {
      _ = joined.union(index, first_users.get_or_insert(side.edge_name, index))
    }
  }

  var last_members = List<Size>.filled(patches.size, 0)
  for index in 0..patches.size { last_members[joined.find(index)] = index }

  List.filled_by(patches.size, index => last_members[joined.find(index)])
}
