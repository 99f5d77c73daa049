// How claims say that there's no crack. The program never uses a probe.
//
// A probe counts steps from one point to another, and a step the other way counts as -1. So where
// two shapes fit together exactly, their common side adds nothing to any probe's total.
import vectors { Vec2 }
import ./curve { Point }

// A `side` counts the steps between its two points, which have to match to the last bit, in place
// and in color. A `ray` counts those that pass to the right of a spot, so its total for a loop is
// how many times the loop winds around that spot.
pub type Probe = side(Point, Point) | ray(Vec2<F64>)

pub spec fn Probe.count(self, from: Point, to: Point) -> Int {
  (if @sees(from, to) { 1 } else { 0 }) - (if @sees(to, from) { 1 } else { 0 })
}

spec fn Probe.sees(self, from: Point, to: Point) -> Bool {
  opaque

  match self {
    :side(start, end) => identical(from, start) and identical(to, end)
    :ray(spot) => from.at.y <= spot.y < to.at.y and (from.at - spot).cross(to.at - spot) > 0
  }
}
