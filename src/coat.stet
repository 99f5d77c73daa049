// Paints one patch by itself, in a file with overprinting.
//
// A patch's pieces overlap, at their sides and in a fold, and it must only be added once. So
// they're gathered into a coat, which has one touch for each pixel, and that is then laid on the
// band.
part of band

// What one patch has at a pixel. If it doesn't reach the pixel, but has some of its ring, `paint`
// is from its nearest point.
data Touch { center: Vec2<F64>, paint: Pixel, reaches: Bool, points: Ring }

fn Touch.is_close(self) -> Bool { @reaches and @paint.is_close() }

// It paints the pixel, but fits between the points of the ring.
fn Touch.is_too_thin_for_ring(self) -> Bool { @is_close() and @points == ring.empty }

// `touched` lists the pixels that aren't none, so that a small patch is little work.
pub type Coat { window: Window, touches: List<Touch?>, touched: List<Size> = [] }

pub fn Coat.new(band: Band) -> Coat {
  Coat { window: band.window, touches: List<Touch?>.filled(band.pixel_count(), none) }
}

pub fn Coat.paint(edit self, piece: Piece, patch_index: Size) {
  claim @touches.size == (old @touches).size
  claim every at, before in old @touches {
    if before?.reaches == true { @touches[at]?.reaches == true }
  }

  [a, b, c] = piece.corners
  (window, reach) = (@window, reach_of(piece))
  window.for_each_pixel(piece, patch_index, max(reach, ring.radius), (target, paint) => {
    invariant @touches.size == (old @touches).size and every at, before in old @touches {
      if before?.reaches == true { @touches[at]?.reaches == true }
    }

    center = target.center
    points = ring.in_triangle(a.point.at - center, b.point.at - center, c.point.at - center)
    touch = Touch { center, paint, reaches: target.gap <= reach, points }
    if edit @touches[target.at] is some(earlier) {
      earlier.merge(touch)
    } else {
      @touches[target.at] = touch
      @touched.push(target.at)
    }
  })
}

// It keeps the paint that a band would.
fn Touch.merge(edit self, other: Touch) {
  claim @reaches == (old @reaches or other.reaches)

  is_better = if other.reaches == @reaches { other.paint.covers(@paint) } else { other.reaches }
  if is_better { (@paint, @reaches) = (other.paint, other.reaches) }
  @points |= other.points
}
