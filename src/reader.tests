import random
import ./mesh { Edge }
import ./samples

const two_patches = """
  page 60 30 #fff8e0  // cream paper
  patch west
    corner 0 0 #ff0000
    edge a
    corner 30 0 #00ff00
    edge seam 35 10 25.5 20
    corner 30 30 #0000FF
    edge b
    corner 0 30 #000000
    edge c

  patch east
    corner 30.0 0 #00ff00
    edge d
    corner 60 0 #ffffff
    edge e
    corner 60 30 #ffffff
    edge f
    corner 3e1 30 #0000ff
    edge seam 25.5 20 35 10
  """

fn mistake_after(from: Str, to: Str) -> Text {
  _ = parse(two_patches.replace(from, to)) catch e { return "{e.line}: {e.message}" }
  "accepted"
}

test "reads the page, the corners and the edges" {
  artwork = parse(two_patches.replace("\n", each("\n", "\r\n")))
  expect artwork.page == Page { width: 60_000_000, height: 30_000_000, paper: 0xfff8e0 }
  expect artwork.mesh.patches.map(patch => copy patch.name) == ["west", "east"]
  expect artwork.mesh.patches[0].edge(1) == Edge {
    start: Corner { place: Place { x: 30_000_000, y: 0 }, color: 0x00ff00 },
    start_handle: Place { x: 35_000_000, y: 10_000_000 },
    end_handle: Place { x: 25_500_000, y: 20_000_000 },
    end: Corner { place: Place { x: 30_000_000, y: 30_000_000 }, color: 0x0000ff },
  }
}

test "paper is white, and an edge is straight, unless the file says otherwise" {
  artwork = parse(two_patches.replace("#fff8e0", ""))
  expect artwork.page.paper == 0xffffff
  top = artwork.mesh.patches[0].edge(0)
  expect top.start_handle == Place { x: 10_000_000, y: 0 }
  expect top.end_handle == Place { x: 20_000_000, y: 0 }
}

test "a straight edge agrees with the same edge, written with its handles" {
  text = two_patches.replace("30 30 #0000FF", "30 10 #0000FF").replace("3e1 30", "30 10")
  straight = text.replace("seam 35 10 25.5 20", "seam")
  expect parse(straight.replace("25.5 20 35 10", "30 6.666666667 30 3.333333333")) succeeds
}

test "a disagreement names both patches" {
  both = "20: patches west (line 6) and east share edge seam but disagree on"
  expect mistake_after("30.0 0", "30.000001 0") == "{both} its endpoints"
  expect mistake_after("3e1 30", "30 31") == "{both} its endpoints"
  expect mistake_after("25.5 20 35 10", "35 10 25.5 20") == "{both} its curve"
  expect mistake_after("#0000ff", "#0000fe") == "{both} the colors at its ends"
}

test "a mistake is reported with its line" {
  expect parse("// nothing") fails Mistake { line: 1, message: "the file has no `page` line" }
  expect parse("\npage 1 1") fails Mistake { line: 2, message: "no patch follows the page" }
  expect mistake_after("page", "size")
    == "1: expected `page WIDTH HEIGHT` or `page WIDTH HEIGHT #RRGGBB`"
  expect mistake_after("page 60", "page 0") == "1: the page's size must be above 0"
  expect mistake_after("patch east", "patch far east") == "12: expected `patch NAME`"
  expect mistake_after("east", "west") == "12: two patches are named west"
  expect mistake_after("edge b", "") == "2: patch west needs four corners, each followed by an edge"
  expect mistake_after("edge e", "")
    == "12: patch east needs four corners, each followed by an edge"
  expect mistake_after("0 30 #000000", "0 30") == "9: expected `corner X Y #RRGGBB`"
  expect mistake_after("edge c", "edge c 1 2")
    == "10: expected `edge NAME` or `edge NAME X1 Y1 X2 Y2`"
}

test "numbers and colors are checked" {
  number = each("nan", "inf", "1e300", "-1000000.1", "3mm")
  expect mistake_after("3e1", number)
    == "19: expected a number from -1000000 to 1000000, not {number}"
  color = each("#f00", "ff0000", "#ff00000", "#gg0000", "#-f0000")
  expect mistake_after("#ff0000", color) == "3: expected a color such as #ff8800, not {color}"
}

test "damaged input is read or refused, and never panics" (position: u16, new_byte: u8?) {
  var input = copy two_patches.bytes
  index = Int(position) % input.size
  if new_byte is some(byte) { input[index] = byte } else { input.truncate(index) }
  _ = parse(input.utf8_lossy()) catch e {
    expect 1 <= e.line <= 21
    return
  }
}

fn written(place: Place) -> Text { "{place.x}e-6 {place.y}e-6" }

fn file_of(patches: [Patch]) -> Text {
  var text = "page 40 40\n"
  for patch in patches {
    text.add("patch {patch.name}\n")
    for side in patch.sides {
      text.add("corner {written(side.corner.place)} #{Int(side.corner.color).hex(6)}\n")
      text.add("edge {side.edge_name} {written(side.start_handle)} {written(side.end_handle)}\n")
    }
  }

  text
}

test "a grid reads back as it was written" (seed: Int) {
  var rng = random.new(seed)
  patches = samples.moved(samples.random_grid(edit rng), place => Place {
    x: -place.x,
    y: place.y * 20_000,
  })

  expect parse(file_of(patches)).mesh.patches == patches
}

test "a disagreement anywhere in a grid is reported with both patches and both lines" {
  var rng = random.new(each(0..4))
  var patches = samples.random_grid(edit rng)
  (changed, side) = (each(0..4), each(0..4))
  patches[changed].sides[side].start_handle.x += 1

  // The patch and the line of each side that has this edge.
  name = patches[changed].sides[side].edge_name
  var sharers = List<(Str, Int)>()
  for p, patch in patches {
    for i, own in patch.sides {
      if own.edge_name == name { sharers.push((patch.name, 4 + 9 * p + 2 * i)) }
    }
  }

  if sharers is [(first, first_line), (second, line)] {
    message =
      "patches {first} (line {first_line}) and {second} share edge {name} but disagree on its curve"
    expect parse(file_of(patches)) fails Mistake { line, message }
  } else {
    expect parse(file_of(patches)) succeeds
  }
}
