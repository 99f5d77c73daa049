// Reads the text format that README.md describes.
import ./ink { Hundredths, Ink, Inks }
import ./mesh { Color, Conflict, Corner, Mesh, Nanometers, Patch, Place, Side, SideRef, white }

pub data Page { width: Nanometers, height: Nanometers, paper: Color }
pub data Artwork { page: Page, inks: Inks = [], mesh: Mesh }
pub data Mistake { line: Int, message: Text }

// A line that isn't blank, without its comment.
type Line { number: Int, words: List<Str> }

// A patch is its `patch` line, and then a `corner` line and an `edge` line for each side.
const lines_per_patch = 9

pub fn parse(text: Str) -> Artwork {
  lines = significant_lines(text)
  first = lines.first() else fail Mistake { line: 1, message: "the file has no `page` line" }
  page = parse_page(first)
  ink_lines = lines[1..].find_where(line => not line.is_ink()) else lines.size - 1
  inks = parse_inks(lines[1..1 + ink_lines])
  blocks = lines[1 + ink_lines..].chunks(lines_per_patch).list()
  if blocks.is_empty() { fail first.mistake("no patch follows the page") }

  var patches = List<Patch>(), names = Set<Text>()
  for index, block in blocks {
    invariant are_read_from(patches, blocks[..index])

    patch = parse_patch(block, inks)
    if names.has(patch.name) { fail block[0].mistake("two patches are named {patch.name}") }
    names.add(patch.name)
    patches.push(patch)
  }

  Artwork { page, inks, mesh: join(patches, blocks) }
}

spec fn are_read_from(patches: [Patch], blocks: [[Line]]) -> Bool {
  patches.size == blocks.size
    and every i in 0..patches.size { is_named(blocks[i], patches[i].name) }
}

spec fn is_named(block: [Line], name: Str) -> Bool {
  block.size > 0 and block[0].words.size > 1 and block[0].words[1] == name
}

fn join(take patches: List<Patch>, blocks: [[Line]]) -> Mesh {
  proved require are_read_from(patches, blocks)
  claim fails == not mesh.agree(old patches)
  claim if succeeds { result.patches == old patches }
  claim if fails mistake {
    any conflict: Conflict {
      mesh.is_real(conflict, old patches)
        and mistake.message.contains((old patches)[conflict.first.patch].name)
        and mistake.message.contains((old patches)[conflict.second.patch].name)
    }
  }

  Mesh(patches) catch conflict { fail explain(conflict, blocks) }
}

fn significant_lines(text: Str) -> List<Line> {
  var lines = List<Line>()
  for index, line in text.lines() {
    words = line.cut_text("//").0.words().list()
    if not words.is_empty() { lines.push(Line { number: index + 1, words }) }
  }

  lines
}

fn explain(conflict: Conflict, blocks: [[Line]]) -> Mistake {
  claim result.message.contains(find_side(conflict.first, blocks).0)
  claim result.message.contains(find_side(conflict.second, blocks).0)

  (first_name, first) = find_side(conflict.first, blocks)
  (second_name, second) = find_side(conflict.second, blocks)
  second.mistake(
    "patches {first_name} (line {first.number}) and {second_name} share edge {second.words[1]} "
      + "but {conflict.difference.words}"
  )
}

// Returns the patch's name, and the side's `edge` line.
fn find_side(at: SideRef, blocks: [[Line]]) -> (Str, read Line) {
  block = blocks[at.patch]
  (block[0].words[1], block[2 + 2 * at.side])
}

fn parse_page(line: Line) -> Page {
  (width, height, paper) = match line.words {
    ["page", width, height] => (width, height, white)
    ["page", width, height, paper] => (width, height, line.color(paper))
    else => fail line.mistake("expected `page WIDTH HEIGHT` or `page WIDTH HEIGHT #RRGGBB`")
  }

  page = Page { width: line.length(width), height: line.length(height), paper }
  if page.width <= 0 or page.height <= 0 { fail line.mistake("the page's size must be above 0") }
  page
}

fn parse_inks(lines: [Line]) -> Inks {
  var inks: Inks = []
  for line in lines {
    ["ink", name, color] = line.words else fail line.mistake("expected `ink NAME #RRGGBB`")
    if inks.size == ink.max_inks {
      fail line.mistake("a file may have at most {ink.max_inks} inks")
    }

    if inks.any(own => own.name == name) { fail line.mistake("two inks are named {name}") }
    inks.push(Ink { name, color: line.color(color) })
  }

  inks
}

fn Line.is_ink(self) -> Bool { @words[0] == "ink" }

fn parse_patch(block: [Line], inks: Inks) -> Patch {
  if block.first_where(line => line.is_ink()) is some(line) {
    fail line.mistake("an `ink` line belongs between `page` and the first patch")
  }

  (name, overprints) = match block[0].words {
    ["patch", name] => (name, false)
    ["patch", name, "overprint"] => (name, true)
    else => fail block[0].mistake("expected `patch NAME`")
  }

  if overprints and inks.is_empty() { fail block[0].mistake("`overprint` needs a file with inks") }
  if block.size < lines_per_patch or block[1..].any(line => line.words[0] == "patch") {
    fail block[0].mistake("patch {name} needs four corners, each followed by an edge")
  }

  corners = mesh.per_side(i => parse_corner(block[1 + 2 * i], inks))
  sides = mesh.per_side(i => parse_side(block[2 + 2 * i], corners[i], corners[(i + 1) % 4]))
  Patch { name, sides, overprints }
}

fn parse_corner(line: Line, inks: Inks) -> Corner {
  if not inks.is_empty() { return parse_inked_corner(line, inks) }
  ["corner", x, y, color] = line.words else fail line.mistake("expected `corner X Y #RRGGBB`")
  Corner { place: line.place(x, y), color: line.color(color) }
}

fn parse_inked_corner(line: Line, inks: Inks) -> Corner {
  if line.words[0] != "corner" or line.words.size != 3 + inks.size {
    percentages = inks.size.with_noun("percentage")
    fail line.mistake("expected `corner X Y` and {percentages}, one for each ink")
  }

  var corner = Corner { place: line.place(line.words[1], line.words[2]) }
  for i, word in line.words[3..] { corner.mix[i] = line.percentage(word) }
  corner
}

fn parse_side(line: Line, corner: Corner, next: Corner) -> Side {
  (start_handle, end_handle) = match line.words {
    ["edge", _] => (third_toward(corner.place, next.place), third_toward(next.place, corner.place))
    ["edge", _, x1, y1, x2, y2] => (line.place(x1, y1), line.place(x2, y2))
    else => fail line.mistake("expected `edge NAME` or `edge NAME X1 Y1 X2 Y2`")
  }

  Side { corner, edge_name: line.words[1], start_handle, end_handle }
}

// The handle of a straight edge. It's rounded as a length in the file is, so that the two agree.
fn third_toward(from: Place, to: Place) -> Place {
  claim is_nearest_third(result.x - from.x, to.x - from.x)
  claim is_nearest_third(result.y - from.y, to.y - from.y)

  Place { x: (2 * from.x + to.x + 1).floor_div(3), y: (2 * from.y + to.y + 1).floor_div(3) }
}

spec fn is_nearest_third(part: Int, whole: Int) -> Bool { -1 <= 3 * part - whole <= 1 }

fn Line.place(self, x: Str, y: Str) -> Place { Place { x: @length(x), y: @length(y) } }

fn Line.length(self, word: Str) -> Nanometers {
  to_nanometers(word) else fail @mistake("expected a number from -1000000 to 1000000, not {word}")
}

fn to_nanometers(millimeters: Str) -> Nanometers? {
  Nanometers.of(try (try millimeters.to_float() * 1e6).round().to_int())
}

fn Line.color(self, word: Str) -> Color {
  to_color(word) else fail @mistake("expected a color such as #ff8800, not {word}")
}

fn to_color(word: Str) -> Color? {
  digits = try word.strip_prefix("#")
  if digits.size != 6 { return none }
  Color.of(try digits.parse_digits(16))
}

fn Line.percentage(self, word: Str) -> Hundredths {
  to_hundredths(word) else fail @mistake("expected a percentage from 0 to 100, not {word}")
}

// 1.005 × 100 is a little under 100.5 in floats, so this compares with the half as it would be
// read.
fn to_hundredths(word: Str) -> Hundredths? {
  percentage = try word.to_float()
  if not (0 <= percentage <= 100) { return none }
  below = try (percentage * 100).to_int()
  Hundredths.of(if percentage < F64(2 * below + 1) / 200 { below } else { below + 1 })
}

fn Line.mistake(self, take message: Text) -> Mistake { Mistake { line: @number, message } }
