// A slow, plain account of what a patch is, which shares no code with the renderer. Its lengths are
// in millimeters, and its color channels are numbered from red.
import vectors { Vec2, vec2 }
import ./ink { Ink }
import ./mesh { Color, Edge, Patch, Place }

// A patch's parameters, u and v.
pub type Spot = Vec2<F64>

fn millimeters(place: Place) -> Vec2<F64> { vec2(F64(place.x), F64(place.y)) / 1e6 }

// De Casteljau's construction.
fn along(edge: Edge, t: F64) -> Vec2<F64> {
  a = millimeters(edge.start.place).mix(millimeters(edge.start_handle), t)
  b = millimeters(edge.start_handle).mix(millimeters(edge.end_handle), t)
  c = millimeters(edge.end_handle).mix(millimeters(edge.end.place), t)
  a.mix(b, t).mix(b.mix(c, t), t)
}

fn corner_weights(u: F64, v: F64) -> [F64; 4] {
  [(1 - u) * (1 - v), u * (1 - v), u * v, (1 - u) * v]
}

pub fn position(patch: Patch, u: F64, v: F64) -> Vec2<F64> {
  var sum = along(patch.edge(0), u) * (1 - v) + along(patch.edge(1), v) * u
  sum += along(patch.edge(2), 1 - u) * v + along(patch.edge(3), 1 - v) * (1 - u)
  for i, weight in corner_weights(u, v) { sum -= millimeters(patch.sides[i].corner.place) * weight }
  sum
}

// The sRGB level, from 0 to 255.
pub fn level(patch: Patch, u: F64, v: F64, channel: Int) -> F64 {
  var light = 0.0
  for i, weight in corner_weights(u, v) {
    value = level_in(patch.sides[i].corner.color, channel) / 255
    light += weight
      * if value <= 0.04045 { value / 12.92 } else { ((value + 0.055) / 1.055).pow(2.4) }
  }

  255 * if light <= 0.0031308 { 12.92 * light } else { 1.055 * light.pow(1 / 2.4) - 0.055 }
}

pub fn percentage(patch: Patch, u: F64, v: F64, ink_index: Int) -> F64 {
  var sum = 0.0
  for i, weight in corner_weights(u, v) {
    sum += weight * F64(patch.sides[i].corner.mix[ink_index]) / 100
  }

  sum
}

// What's left of an ink after a patch, which has `own` of it there.
pub fn percentage_after(patch: Patch, own: F64, beneath: F64) -> F64 {
  if patch.overprints { min(beneath + own, 100) } else { own }
}

// The proof's three levels, and then each plate's.
pub fn ink_levels(patch: Patch, u: F64, v: F64, inks: [Ink], paper: Color) -> List<F64> {
  percentages = List.filled_by(inks.size, i => percentage(patch, u, v, i))
  proof = List.filled_by(3, channel => {
    var product = level_in(paper, channel)
    for i, own in inks {
      product *= 1 - percentages[i] / 100 * (1 - level_in(own.color, channel) / 255)
    }

    product
  })

  proof + percentages.map(own => 255 * (1 - own / 100))
}

fn level_in(color: Color, channel: Int) -> F64 { F64((Int(color) >> (16 - 8 * channel)) & 255) }

// How the position changes with u, and with v.
fn slopes(patch: Patch, spot: Spot, here: Vec2<F64>) -> (Vec2<F64>, Vec2<F64>) {
  by_u = (position(patch, spot.x + 1e-7, spot.y) - here) / 1e-7
  by_v = (position(patch, spot.x, spot.y + 1e-7) - here) / 1e-7
  (by_u, by_v)
}

// This changes at each crease, where the patch folds over.
pub fn is_face_up(patch: Patch, spot: Spot) -> Bool {
  (by_u, by_v) = slopes(patch, spot, position(patch, spot.x, spot.y))
  by_u.cross(by_v) > 0
}

// Looks for a spot of the patch that's at `target`, by Newton's method.
pub fn spot_at(patch: Patch, target: Vec2<F64>, start: Spot) -> Spot? {
  var spot = start
  for _ in 0..12 {
    here = position(patch, spot.x, spot.y)
    miss = target - here
    if miss.length() < 1e-9 {
      return if 0 <= spot.x <= 1 and 0 <= spot.y <= 1 { spot } else { none }
    }

    (by_u, by_v) = slopes(patch, spot, here)
    spot += vec2(miss.cross(by_v), by_u.cross(miss)) / by_u.cross(by_v)
  }

  none
}

// There's one for each layer of a fold, though this may miss some.
pub fn spots_at(patch: Patch, target: Vec2<F64>) -> List<Spot> {
  var spots = List<Spot>()
  for i in 0..9 {
    spot = spot_at(patch, target, vec2(F64(i % 3), F64(i / 3)) * 0.4 + 0.1) else continue
    if spots.all(known => (known - spot).length() > 1e-6) { spots.push(spot) }
  }

  spots
}

// In a fold, the greater height is on top.
pub fn height(spot: Spot) -> F64 { spot.y + spot.x / 8 }

// A spot within `radius` of `target`, at `least_height` or above, whose levels are each within
// `tolerance` of `levels`. With inks, those are the proof's three and then each plate's.
pub data Wanted {
  target: Vec2<F64>,
  radius: F64,
  least_height: F64,
  levels: List<F64>,
  tolerance: F64,
  inks: List<Ink> = [],
  paper: Color = 0xffffff,
}

fn Wanted.levels_at(self, patch: Patch, spot: Spot) -> List<F64> {
  if not @inks.is_empty() { return ink_levels(patch, spot.x, spot.y, @inks, @paper) }
  List.filled_by(3, channel => level(patch, spot.x, spot.y, channel))
}

fn Wanted.has_levels(self, levels: [F64]) -> Bool {
  for channel, own in levels {
    if not ((own - @levels[channel]).abs() <= @tolerance) { return false }
  }

  true
}

fn Wanted.is_met_by(self, patch: Patch, spot: Spot) -> Bool {
  (position(patch, spot.x, spot.y) - @target).length() <= @radius
    and height(spot) >= @least_height
    and @has_levels(@levels_at(patch, spot))
}

// The guesses only save time.
pub fn has_spot(patch: Patch, wanted: Wanted, guesses: [Spot] = []) -> Bool {
  guesses.any(guess => wanted.is_met_by(patch, guess)) or has_spot_in(patch, wanted, vec2(0, 0), 1)
}

// Searches a square of parameters, unless its corners rule it out. Heights and levels are most
// extreme at a corner, apart from those of a proof in inks.
fn has_spot_in(patch: Patch, wanted: Wanted, origin: Spot, size: F64) -> Bool {
  steps = [vec2(0.0, 0.0), vec2(size, 0.0), vec2(0.0, size), vec2(size, size)]
  corners = steps.map(step => origin + step)
  if height(corners[3]) < wanted.least_height { return false }

  offsets = corners.map(corner => position(patch, corner.x, corner.y) - wanted.target)
  bulge = bulge_along(patch, corners, steps[1]) + bulge_along(patch, corners, steps[2])
  if distance_to_box(offsets) > wanted.radius + bulge { return false }

  levels = corners.map(corner => wanted.levels_at(patch, corner))
  for channel, shown in wanted.levels {
    errors = levels.map(own => own[channel] - shown)

    // A proof that's wrong while the plates are right is only ruled out in a tiny square.
    if not wanted.inks.is_empty() and channel < 3 and size > 1e-3 { continue }
    if errors.all(error => error > wanted.tolerance) { return false }
    if errors.all(error => error < -wanted.tolerance) { return false }
  }

  if wanted.is_met_by(patch, origin) { return true }
  size > 1e-15 and steps.any(step => has_spot_in(patch, wanted, origin + step / 2, size / 2))
}

// Bounds how far a square's inside is from its corners' blend, for one parameter. A cubic's second
// difference is exact, and is greatest at a corner.
fn bulge_along(patch: Patch, corners: [Spot], step: Spot) -> F64 {
  var most = 0.0
  for corner in corners {
    (before, after) = (corner - step, corner + step)
    middle = position(patch, before.x, before.y).mix(position(patch, after.x, after.y), 0.5)
    most = max(most, (middle - position(patch, corner.x, corner.y)).length() / 4)
  }

  most
}

// From the origin to a box around a square's four corners. At a crease they're nearly in a line, so
// the box is turned to lie along it.
fn distance_to_box(corners: [Vec2<F64>]) -> F64 {
  (first, second) = (corners[3] - corners[0], corners[2] - corners[1])
  diagonal = if first.length() > second.length() { first } else { second }
  axis = diagonal.normalize() else vec2(1.0, 0.0)
  turned = corners.map(corner => vec2(corner.dot(axis), corner.cross(axis)))
  low = turned[0].min(turned[1]).min(turned[2]).min(turned[3])
  high = turned[0].max(turned[1]).max(turned[2]).max(turned[3])
  low.max(-high).max(vec2(0, 0)).length()
}
