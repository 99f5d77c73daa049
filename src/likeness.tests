// Judges each pixel of a picture against the model: that it's painted if its center is inside the
// mesh, and that its color is one that's on top close by.
import math { tau }
import random { Rng }
import vectors { Vec2, vec2 }
import ./ink { InkIndex, Inks }
import ./mesh { Color, Patch, Place }
import ./model { Spot, Wanted }
import ./picture { Dpi, Picture }
import ./press { View }
import ./printing { Setup, bytes_of, cream }
import ./samples

// These are README.md's limits, in pixels and in sRGB levels.
const radius = 0.21
const tolerance = 1.501

// No patch may be left coarse, so this splits as deep as the program can.
fn square_setup(dpi: Dpi, side: Int, inks: Inks) -> Setup {
  Setup { dpi, width: side, height: side, max_depth: 40, paper: cream, inks }
}

fn plates_of(page: Picture, inks: Inks) -> List<List<u8>> {
  List.filled_by(inks.size, i => bytes_of(page, View { plate: InkIndex(i) }, may_warn: false))
}

// Each pixel's levels, which are none where the paper shows. With inks, they're the proof's and
// then each plate's, and one of the inks has to be a varnish.
fn levels_of(patches: List<Patch>, setup: Setup) -> List<List<F64>?> {
  inks = setup.inks
  if inks.is_empty() {
    pixels = setup.render(patches, may_warn: false)
    return pixels.map(pixel => pixel.map(rgb => rgb.map(level => F64(level))))
  }

  picture = setup.picture(patches)
  proof = bytes_of(picture, may_warn: false)
  plates = plates_of(picture, inks)
  varnish = inks.find_where(own => own.name == "varnish") else panic("there's a varnish")
  List.filled_by(setup.width * setup.height, i => {
    levels = proof[3 * i..3 * i + 3] + plates.map(plate => plate[3 * i])
    if plates[varnish][3 * i] == 0 { return some(levels.map(level => F64(level))) }
    expect levels[..3] == [0xf0, 0xe6, 0xdc] and levels[3..].all(level => level == 255)
    none
  })
}

// Returns the least height of one layer of a fold within `distance` of a spot. If the layer ends or
// creases that close, the pieces may stop short of the spot, and so this is none.
fn least_height_around(patch: Patch, spot: Spot, distance: F64) -> F64? {
  center = model.position(patch, spot.x, spot.y)
  var least = model.height(spot)
  for step in 0..8 {
    angle = F64(step) * tau / 8
    beside = try model.spot_at(patch, center + vec2(angle.cos(), angle.sin()) * distance, spot)
    if model.is_face_up(patch, beside) != model.is_face_up(patch, spot) { return none }
    least = min(least, model.height(beside))
  }

  least
}

// Counts the pixels of each kind, so that a test can tell that it judged some.
data Tally { bare: Int = 0, painted: Int = 0, overlapped: Int = 0, folded: Int = 0 }

fn Tally.judge(edit self, patches: List<Patch>, dpi: Dpi, side: Int, inks: Inks = []) {
  pixels = levels_of(patches, square_setup(dpi, side, inks))
  pixel_size = 25.4 / F64(dpi)
  for index, pixel in pixels {
    target = (vec2(F64(index % side), F64(index / side)) + 0.5) * pixel_size
    spots = patches.map(patch => model.spots_at(patch, target))
    covering = spots.count(found => not found.is_empty())
    levels = pixel else {
      expect covering == 0
      @bare += 1
      continue
    }

    // It may not show a patch that's under the last one here, or a lower layer of that one.
    top = spots.find_last_where(found => not found.is_empty()) else 0
    heights =
      spots[top].filter_map(spot => least_height_around(patches[top], spot, radius * pixel_size))
    wanted = Wanted {
      target,
      radius: radius * pixel_size,
      least_height: 0,
      levels,
      tolerance,
      inks,
      paper: cream,
    }

    on_top = Wanted { ..wanted, least_height: heights.max() else 0 }
    expect model.has_spot(patches[top], on_top, spots[top])
      or patches[top + 1..].any(patch => model.has_spot(patch, wanted))

    @painted += 1
    if covering > 1 { @overlapped += 1 }
    if heights.size > 1 { @folded += 1 }
  }
}

// The patches' edges get names of their own, so they don't have to agree.
fn tangled_patches(count: Int, edit rng: Rng) -> List<Patch> {
  patches =
    List.filled_by(count, index => Patch { ..samples.random_patch(edit rng), name: "{index}" })
  samples.relabeled(patches, samples.by_name)
}

test "a tangled patch shows the colors of its top layer" {
  set_time_limit(120s)
  var rng = random.new(each(0..4)), tally = Tally {}
  for _ in 0..6 { tally.judge(tangled_patches(1, edit rng), 25, 40) }
  expect tally.bare > 1000 and tally.painted > 1000 and tally.folded > 200
}

test "where tangled patches overlap, the last one shows" {
  set_time_limit(120s)
  var rng = random.new(each(4..8)), tally = Tally {}
  for _ in 0..2 { tally.judge(tangled_patches(3, edit rng), 25, 40) }
  expect tally.overlapped > 200 and tally.folded > 100
}

// Moves and scales patches about `middle`, which lands in the middle of a square picture.
fn framed(patches: List<Patch>, middle: Vec2<F64>, zoom: Int, dpi: Dpi, side: Int) -> List<Patch> {
  x = (middle.x * 1e6 * F64(zoom)).to_int() else panic("the middle is a number")
  y = (middle.y * 1e6 * F64(zoom)).to_int() else panic("the middle is a number")
  half = side * 25_400_000 / dpi / 2
  samples.moved(patches, place => Place {
    x: place.x * zoom - x + half,
    y: place.y * zoom - y + half,
  })
}

type Landmark = inside | edge | corner | crease

// Returns none if it doesn't come across a crease.
fn find_landmark(patch: Patch, landmark: Landmark, edit rng: Rng) -> Spot? {
  var spot = vec2(rng.float(), rng.float()), other = vec2(rng.float(), rng.float())
  match landmark {
    :inside => {}
    :edge => if rng.chance(0.5) { spot.x = spot.x.round() } else { spot.y = spot.y.round() }
    :corner => spot = spot.map(t => t.round())
    :crease => {
      if model.is_face_up(patch, spot) == model.is_face_up(patch, other) { return none }
      for _ in 0..40 {
        middle = spot.mix(other, 0.5)
        if model.is_face_up(patch, middle) == model.is_face_up(patch, spot) {
          spot = middle
        } else {
          other = middle
        }
      }
    }
  }

  spot
}

// A whole sheet would take the model hours, so these are close-ups of where mistakes would show.
// The last size is nearly the largest that a file can name, and its edges are slow to split.
test "close-ups at a press resolution and beyond show the right colors" {
  set_time_limit(120s)
  (dpi, zoom, rounds) = each((2400, 1, 16), (600, 20, 16), (100_000, 1, 16), (100_000, 20_000, 5))
  var rng = random.new(dpi + zoom), tally = Tally {}
  for round in 0..rounds {
    patches = if round % 2 == 0 {
      tangled_patches(2, edit rng)
    } else {
      samples.random_grid(edit rng)
    }

    patch = patches[rng.below(patches.size)]
    for landmark in Landmark.all {
      spot = find_landmark(patch, landmark, edit rng) else continue
      tally.judge(framed(patches, model.position(patch, spot.x, spot.y), zoom, dpi, 10), dpi, 10)
    }
  }

  expect tally.bare > 100 and tally.overlapped > 100 and tally.folded > 100
}

// The small ones are seen whole. The large ones are split for their length, and are seen where they
// cross or collapse, which is on a pixel's center.
test "patches with straight edges and few colors show the right colors" {
  set_time_limit(120s)
  (far, dpi) = each((1, 254), (100, 254), (500, 2400))
  var rng = random.new(far), tally = Tally {}
  for _ in 0..40 {
    patch = samples.plain_patch(far, edit rng)
    tally.judge(framed([patch], vec2(0.0, 0.0), 1, dpi, 21), dpi, 21)
  }

  expect tally.bare > 1000 and tally.painted > 1000 and tally.folded > 100
}

// These have no area, and run through the centers of pixels, so rounding decides what's inside.
test "a patch that's collapsed onto a line shows the colors that it has there" {
  (across, down) = each((1, 0), (1, 1), (3, 1), (2, -1), (2, 5), (7, 3))
  var tally = Tally {}
  for length in 1..=5 {
    start = Place { x: 50_000, y: if down < 0 { 3_950_000 } else { 50_000 } }
    end = Place { x: start.x + across * length * 600_000, y: start.y + down * length * 600_000 }
    colors: [Color; 4] = [0x404040, 0xc0c0c0, 0xc0c0c0, 0x404040]
    tally.judge([samples.straight_patch("line", [start, end, end, start], colors)], 254, 40)
  }

  expect tally.painted > 20
}

// One spot of the mesh has to account for a pixel's proof and for all of its plates.
test "the proof and every plate show the inks of one spot on the top layer" {
  set_time_limit(120s)
  var rng = random.new(each(0..4)), tally = Tally {}
  for patches in [
    tangled_patches(1, edit rng),
    tangled_patches(3, edit rng),
    samples.random_grid(edit rng),
  ] {
    (inked, inks) = samples.varnished(patches, edit rng)
    tally.judge(inked, 20, 32, inks)
  }

  expect tally.bare > 500 and tally.overlapped > 50 and tally.folded > 50
}

test "close-ups show the right inks" {
  set_time_limit(120s)
  (dpi, zoom) = each((2400, 1), (600, 20), (100_000, 1), (100_000, 200))
  var rng = random.new(dpi + zoom), tally = Tally {}
  for round in 0..6 {
    shapes = if round % 2 == 0 {
      tangled_patches(2, edit rng)
    } else {
      samples.random_grid(edit rng)
    }

    (patches, inks) = samples.varnished(shapes, edit rng)
    patch = patches[rng.below(patches.size)]
    for landmark in Landmark.all {
      spot = find_landmark(patch, landmark, edit rng) else continue
      tally.judge(
        framed(patches, model.position(patch, spot.x, spot.y), zoom, dpi, 10),
        dpi,
        10,
        inks,
      )
    }
  }

  expect tally.bare > 50 and tally.painted > 500
}

// Lists the pixels of a square picture whose centers may be within the radius of an edge.
fn pixels_along_edges(patches: [Patch], pixel_size: F64) -> Set<(Int, Int)> {
  var pixels = Set<(Int, Int)>()
  for patch in patches {
    for step in 0..=200 {
      t = F64(step) / 200
      for (u, v) in [(t, 0.0), (t, 1.0), (0.0, t), (1.0, t)] {
        at = model.position(patch, u, v) / pixel_size
        if (at - at.map(x => x.floor() + 0.5)).length() > radius + 0.05 { continue }
        pixels.add((at.x.floor().to_int_clamped(-1, 999), at.y.floor().to_int_clamped(-1, 999)))
      }
    }
  }

  pixels
}

// The least and the most of each ink that the patches leave, if each may be off by the radius. Also
// returns how many of them were added to another. They mustn't fold, or have an edge nearby.
fn sums_around(patches: [Patch], target: Vec2<F64>, distance: F64) -> ([(F64, F64); 8], Int) {
  var sums = [(0.0, 0.0); 8], depth = 0
  for patch in patches {
    spot = model.spots_at(patch, target).first() else continue
    around = List.filled_by(8, step => {
      angle = F64(step) * tau / 8
      beside = target + vec2(angle.cos(), angle.sin()) * distance
      model.spot_at(patch, beside, spot) else panic("no edge is nearby")
    })

    for i, edit sum in sums {
      own = around.map(near => model.percentage(patch, near.x, near.y, i)).sorted_by(it => it)
      sum = (
        model.percentage_after(patch, own[0], sum.0),
        model.percentage_after(patch, own[7], sum.1),
      )
    }

    depth = if patch.overprints { depth + 1 } else { 1 }
  }

  (sums, max(depth - 1, 0))
}

test "where grids overprint, each plate has their sum" {
  set_time_limit(120s)
  var rng = random.new(each(0..4)), patches = List<Patch>()
  inks = samples.random_inks(edit rng)
  for round in 0..3 {
    grid = samples.inked(samples.random_grid(edit rng), inks.size, edit rng)
    for patch in samples.relabeled(grid, _ => "{round}") {
      patches.push(Patch { ..patch, overprints: rng.chance(0.8) })
    }
  }

  patches = samples.relabeled(patches, samples.by_overprinting)
  plates = plates_of(square_setup(20, 32, inks).picture(patches), inks)
  along_edges = pixels_along_edges(patches, 1.27)
  var overprinted = 0
  for at in 0..32 * 32 {
    if along_edges.has((at % 32, at / 32)) { continue }
    target = (vec2(F64(at % 32), F64(at / 32)) + 0.5) * 1.27
    (sums, added) = sums_around(patches, target, radius * 1.27)
    for i, plate in plates {
      (least, most) = sums[i]
      expect 2.55 * least - tolerance <= F64(255 - plate[3 * at]) <= 2.55 * most + tolerance
    }

    if added > 0 { overprinted += 1 }
  }

  expect overprinted > 150
}
