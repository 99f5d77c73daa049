import random
import ./mesh { Edge }
import ./samples

const two_patches = """
  page 60 30 #fff8e0  // cream paper
  patch west
    corner 0 0 #ff0000
    edge a
    corner 30 0 #00ff00
    edge seam 35 10 25.5 20
    corner 30 30 #0000FF
    edge b
    corner 0 30 #000000
    edge c

  patch east
    corner 30.0 0 #00ff00
    edge d
    corner 60 0 #ffffff
    edge e
    corner 60 30 #ffffff
    edge f
    corner 3e1 30 #0000ff
    edge seam 25.5 20 35 10
  """

const two_inks = """
  page 60 30
  ink black #231f20  // These two look alike.

  ink key #231f20
  patch west
    corner 0 0 100 12.5
    edge a
    corner 30 0 60 0
    edge seam
    corner 30 30 33.333 1e1
    edge b
    corner 0 30 0 0
    edge c
  patch east
    corner 30 0 60.0 0
    edge d
    corner 60 0 1 2
    edge e
    corner 60 30 3 4
    edge f
    corner 30 30 33.33 10
    edge seam
  """

fn mistake_after(from: Str, to: Str, text: Str = two_patches) -> Text {
  _ = parse(text.replace(from, to)) catch e { return "{e.line}: {e.message}" }
  "accepted"
}

test "reads the page, the corners and the edges" {
  artwork = parse(two_patches.replace("\n", each("\n", "\r\n")))
  expect artwork.page == Page { width: 60_000_000, height: 30_000_000, paper: 0xfff8e0 }
  expect artwork.mesh.patches.map(patch => copy patch.name) == ["west", "east"]
  expect artwork.mesh.patches[0].edge(1) == Edge {
    start: Corner { place: Place { x: 30_000_000, y: 0 }, color: 0x00ff00 },
    start_handle: Place { x: 35_000_000, y: 10_000_000 },
    end_handle: Place { x: 25_500_000, y: 20_000_000 },
    end: Corner { place: Place { x: 30_000_000, y: 30_000_000 }, color: 0x0000ff },
  }
}

test "paper is white, and an edge is straight, unless the file says otherwise" {
  artwork = parse(two_patches.replace("#fff8e0", ""))
  expect artwork.page.paper == 0xffffff
  top = artwork.mesh.patches[0].edge(0)
  expect top.start_handle == Place { x: 10_000_000, y: 0 }
  expect top.end_handle == Place { x: 20_000_000, y: 0 }
}

test "a straight edge agrees with the same edge, written with its handles" {
  text = two_patches.replace("30 30 #0000FF", "30 10 #0000FF").replace("3e1 30", "30 10")
  straight = text.replace("seam 35 10 25.5 20", "seam")
  expect parse(straight.replace("25.5 20 35 10", "30 6.666666667 30 3.333333333")) succeeds
}

test "a disagreement names both patches" {
  both = "20: patches west (line 6) and east share edge seam but disagree on"
  expect mistake_after("30.0 0", "30.000001 0") == "{both} its endpoints"
  expect mistake_after("3e1 30", "30 31") == "{both} its endpoints"
  expect mistake_after("25.5 20 35 10", "35 10 25.5 20") == "{both} its curve"
  expect mistake_after("#0000ff", "#0000fe") == "{both} the colors at its ends"
}

test "a misspelled edge name makes a separate edge, which isn't checked" {
  expect mistake_after("seam 25.5 20 35 10", "Seam 1 2 3 4") == "accepted"
}

test "spaces and tabs separate words, but a no-break space doesn't" {
  expect parse(two_patches.replace(" ", " \t")).mesh.patches == parse(two_patches).mesh.patches
  east = parse(two_inks.replace("east", "east\u{a0}overprint")).mesh.patches[1]
  expect east.name == "east\u{a0}overprint" and not east.overprints
}

test "a mistake is reported with its line" {
  expect parse("// nothing") fails Mistake { line: 1, message: "the file has no `page` line" }
  expect parse("\npage 1 1") fails Mistake { line: 2, message: "no patch follows the page" }
  expect mistake_after("page", "size")
    == "1: expected `page WIDTH HEIGHT` or `page WIDTH HEIGHT #RRGGBB`"
  expect mistake_after("page 60", "page 0") == "1: the page's size must be above 0"
  expect mistake_after("patch east", "patch far east") == "12: expected `patch NAME`"
  expect mistake_after("east", "west") == "12: two patches are named west"
  expect mistake_after("edge b", "") == "2: patch west needs four corners, each followed by an edge"
  expect mistake_after("edge e", "")
    == "12: patch east needs four corners, each followed by an edge"
  expect mistake_after("0 30 #000000", "0 30") == "9: expected `corner X Y #RRGGBB`"
  expect mistake_after("edge c", "edge c 1 2")
    == "10: expected `edge NAME` or `edge NAME X1 Y1 X2 Y2`"
}

test "numbers and colors are checked" {
  number = each("nan", "inf", "1e300", "-1000000.1", "3mm")
  expect mistake_after("3e1", number)
    == "19: expected a number from -1000000 to 1000000, not {number}"
  color = each("#f00", "ff0000", "#ff00000", "#gg0000", "#-f0000")
  expect mistake_after("#ff0000", color) == "3: expected a color such as #ff8800, not {color}"
}

test "damaged input is read or refused, and never panics" (position: u16, new_byte: u8?) {
  var input = copy two_patches.bytes
  index = Int(position) % input.size
  if new_byte is some(byte) { input[index] = byte } else { input.truncate(index) }
  _ = parse(input.utf8_lossy()) catch e {
    expect 1 <= e.line <= 21
    return
  }
}

test "reads the inks, and a percentage of each at every corner" {
  artwork = parse(two_inks)
  expect artwork.inks
    == [Ink { name: "black", color: 0x231f20 }, Ink { name: "key", color: 0x231f20 }]
  expect artwork.mesh.patches[0].mixes().map(mix => (mix[0], mix[1], mix[2]))
    == [(10_000, 1250, 0), (6000, 0, 0), (3333, 1000, 0), (0, 0, 0)]
  expect parse(two_patches).inks.is_empty()
}

test "every percentage is rounded to the nearest hundredth, and halves go up" {
  for hundredths in 0..10_000 {
    digits = "{hundredths / 100}.{(hundredths % 100).zero_pad(2)}"
    for (more, step) in [("", 0), ("4999", 0), ("5", 1), ("999", 1)] {
      expect to_hundredths(digits + more) == Hundredths.of(hundredths + step)
    }
  }
}

test "a file may have eight inks, but not nine" {
  lines = List.filled_by(9, i => "ink {i} #00000{i}\n")
  patch = "patch p\n" + "corner 0 0 1 2 3 4 5 6 7 8\nedge e\n".repeat(4)
  artwork = parse("page 1 1\n" + lines[..8].join("") + patch)
  expect artwork.inks.map(own => own.color) == [0, 1, 2, 3, 4, 5, 6, 7]
  expect artwork.mesh.patches[0].mixes()[3] == [100, 200, 300, 400, 500, 600, 700, 800]
  expect parse("page 1 1\n" + lines.join("") + patch) fails Mistake {
    line: 10,
    message: "a file may have at most 8 inks",
  }
}

test "a mistake in an ink is reported with its line" {
  expect mistake_after("ink key", "ink black", two_inks) == "4: two inks are named black"
  expect mistake_after("ink key", "ink", two_inks) == "4: expected `ink NAME #RRGGBB`"
  expect mistake_after("key #231f20", "key 40", two_inks)
    == "4: expected a color such as #ff8800, not 40"
  expect parse("page 1 1\nink a #000000") fails Mistake {
    line: 1,
    message: "no patch follows the page",
  }
}

test "an ink line anywhere else is reported with its own line" {
  var lines = two_inks.lines()
  at = each(0..=22)
  lines.insert(at, "ink stray #000000")
  if at == 0 {
    expect parse(lines.join("\n")) fails Mistake { line: 1, .. }
  } else if at > 4 {
    message = "an `ink` line belongs between `page` and the first patch"
    expect parse(lines.join("\n")) fails Mistake { line: at + 1, message }
  }
}

test "a corner has one percentage for each ink, from 0 to 100" {
  expect mistake_after("100 12.5", each("", "100", "100 12.5 0", "#ff0000"), two_inks)
    == "6: expected `corner X Y` and 2 percentages, one for each ink"
  word = each("100.01", "100.001", "-0.001", "nan", "inf", "40%", "#ff0000")
  expect mistake_after("12.5", word, two_inks)
    == "6: expected a percentage from 0 to 100, not {word}"
}

test "a shared edge's percentages have to agree, even if the mixes look alike" {
  expect mistake_after("60.0 0", each("0 60", "60.01 0", "60 0.005"), two_inks)
    == "22: patches west (line 9) and east share edge seam but disagree on the colors at its ends"
}

test "a patch overprints if that word follows its name" {
  for (line, name, overprints) in [
    ("patch east overprint // a shadow", "east", true),
    ("patch east // overprint", "east", false),
    ("patch overprint", "overprint", false),
    ("patch overprint overprint", "overprint", true),
  ] {
    touching = two_inks.replace("edge seam\n  corner", "edge beside\n  corner")
    patches = parse(touching.replace("patch east", line)).mesh.patches
    expect patches.map(patch => (copy patch.name, patch.overprints))
      == [("west", false), (name, overprints)]
  }
}

test "no other word may follow a patch's name, and that one needs inks" {
  words = each("multiply", "Overprint", "overprint overprint", "overprint 50")
  expect mistake_after("east", "east {words}", two_inks) == "14: expected `patch NAME`"
  expect mistake_after("east", "east overprint") == "12: `overprint` needs a file with inks"
}

test "damaged inks are read or refused, and never panic" (position: u16, new_byte: u8?) {
  var input = copy two_inks.bytes
  index = Int(position) % input.size
  if new_byte is some(byte) { input[index] = byte } else { input.truncate(index) }
  _ = parse(input.utf8_lossy()) catch e {
    expect 1 <= e.line <= 23
    return
  }
}

fn written(place: Place) -> Text { "{place.x}e-6 {place.y}e-6" }

fn file_of(patches: [Patch]) -> Text {
  var text = "page 40 40\n"
  for patch in patches {
    text.add("patch {patch.name}\n")
    for side in patch.sides {
      text.add("corner {written(side.corner.place)} #{Int(side.corner.color).hex(6)}\n")
      text.add("edge {side.edge_name} {written(side.start_handle)} {written(side.end_handle)}\n")
    }
  }

  text
}

test "a grid reads back as it was written" (seed: Int) {
  var rng = random.new(seed)
  patches = samples.moved(samples.random_grid(edit rng), place => Place {
    x: -place.x,
    y: place.y * 20_000,
  })

  expect parse(file_of(patches)).mesh.patches == patches
}

test "a disagreement anywhere in a grid is reported with both patches and both lines" {
  var rng = random.new(each(0..4))
  var patches = samples.random_grid(edit rng)
  (changed, side) = (each(0..4), each(0..4))
  patches[changed].sides[side].start_handle.x += 1

  // The patch and the line of each side that has this edge.
  name = patches[changed].sides[side].edge_name
  var sharers = List<(Str, Int)>()
  for p, patch in patches {
    for i, own in patch.sides {
      if own.edge_name == name { sharers.push((patch.name, 4 + 9 * p + 2 * i)) }
    }
  }

  if sharers is [(first, first_line), (second, line)] {
    message =
      "patches {first} (line {first_line}) and {second} share edge {name} but disagree on its curve"
    expect parse(file_of(patches)) fails Mistake { line, message }
  } else {
    expect parse(file_of(patches)) succeeds
  }
}
