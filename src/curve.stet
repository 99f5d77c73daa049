// Edges as they lie in the picture, where lengths are in pixels.
import shading { Rgb }
import vectors { Vec2, Vec3 }
import ./mesh { Color, Edge, Place }

// A position and its color, in linear light. These are F64s, unlike shading's numbers, because an
// F32 can't place a point to a tenth of a pixel on a curve that reaches far off the page.
pub data Point { at: Vec2<F64>, light: Vec3<F64> }
pub Point is vector

pub fn Point.mix(self, other: Point, t: F64) -> Point { self * (1 - t) + other * t }
pub fn Point.color(self) -> Rgb { Rgb.of(@light.to_f32()) }

// The color as the picture shows it, in sRGB levels from 0 to 255.
pub fn Point.levels(self) -> Rgb { @color().to_srgb() * 255 }

// A cubic Bézier curve. Its handles take their colors from a third of the way along, which makes
// the color change evenly from end to end.
pub data Curve { start: Point, start_handle: Point, end_handle: Point, end: Point }

pub fn Curve.new(edge: Edge, pixels_per_nanometer: F64) -> Curve {
  first = light_of(edge.start.color)
  last = light_of(edge.end.color)
  Curve {
    start: point(edge.start.place, first, pixels_per_nanometer),
    start_handle: point(edge.start_handle, first.mix(last, 1.0 / 3), pixels_per_nanometer),
    end_handle: point(edge.end_handle, last.mix(first, 1.0 / 3), pixels_per_nanometer),
    end: point(edge.end.place, last, pixels_per_nanometer),
  }
}

fn point(place: Place, light: Vec3<F64>, pixels_per_nanometer: F64) -> Point {
  Point { at: vectors.vec2(F64(place.x), F64(place.y)) * pixels_per_nanometer, light }
}

fn light_of(color: Color) -> Vec3<F64> { shading.srgb(color).opaque().xyz().to_f64() }

// In this form, 0 and 1 give the ends exactly, so all the edges at a corner meet there.
pub fn Curve.at(self, t: F64) -> Point {
  s = 1 - t
  @start * (s * s * s)
    + @start_handle * (3 * s * s * t)
    + @end_handle * (3 * s * t * t)
    + @end * (t * t * t)
}

// The first derivative.
pub fn Curve.velocity(self, t: F64) -> Point {
  s = 1 - t
  (@start_handle - @start) * (3 * s * s)
    + (@end_handle - @start_handle) * (6 * s * t)
    + (@end - @end_handle) * (3 * t * t)
}

// The second derivative. It's linear in t, so over any span it's largest at one end.
pub fn Curve.acceleration(self, t: F64) -> Point {
  at_start = @start - @start_handle * 2 + @end_handle
  at_end = @start_handle - @end_handle * 2 + @end
  at_start.mix(at_end, t) * 6
}
