fn side(x: Nanometers, y: Nanometers, edge_name: Str) -> Side {
  middle = Place { x: 5, y: 5 }
  corner = Corner { place: Place { x, y }, color: 0 }
  Side { corner, edge_name, start_handle: middle, end_handle: middle }
}

// Two squares, which go along the edge "seam" in opposite directions.
fn neighbors() -> List<Patch> {
  west = [side(0, 0, "a"), side(9, 0, "seam"), side(9, 9, "b"), side(0, 9, "c")]
  east = [side(9, 0, "d"), side(18, 0, "e"), side(18, 9, "f"), side(9, 9, "seam")]
  [Patch { name: "west", sides: west }, Patch { name: "east", sides: east }]
}

test "an edge may be shared in either direction" {
  expect Mesh(neighbors()).patches.size == 2
  expect Mesh(neighbors() + neighbors()).patches.size == 4
}

test "a conflict says which sides differ, and how" {
  var patches = neighbors()
  kind = each(Difference.all)
  match kind {
    :endpoints => patches[1].sides[each(0, 3)].corner.place.y += 1
    :curve => patches[1].sides[3].end_handle.x += 1
    :colors => patches[1].sides[each(0, 3)].corner.color = 1
    :overprinting => patches[each(0, 1)].overprints = true
  }

  first = SideRef { patch: 0, side: 1 }
  second = SideRef { patch: 1, side: 3 }
  expect Mesh(patches) fails Conflict { first, second, difference: kind }
}

test "a shared edge's ends have to agree on every ink" {
  var patches = neighbors()
  patches[1].sides[each(0, 3)].corner.mix[each(0..8)] = 1
  expect Mesh(patches) fails Conflict { difference: :colors, .. }
}

test "an edge that ends where it starts is matched by its handles" {
  var petal = Patch { name: "petal", sides: per_side(_ => side(0, 0, "a")) }
  (east, south) = (Place { x: 9, y: 0 }, Place { x: 0, y: 9 })
  (petal.sides[0].start_handle, petal.sides[0].end_handle) = (east, south)
  (petal.sides[1].start_handle, petal.sides[1].end_handle) = (south, east)
  expect difference(petal, 0, petal, 1) is none
  (petal.sides[1].start_handle, petal.sides[1].end_handle) = (east, east)
  expect difference(petal, 0, petal, 1) == :curve
}
