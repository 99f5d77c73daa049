// Reads all the blends on a pixel at one place.
//
// Each patch's spot is off in its own way, so two blends that make an even sum would come out
// uneven. A later blend is therefore read at the very place of the first.
part of band

// How far from a pixel's center its spot may truly be: a fine piece's reach, and its flatness.
const most_drift = fine_reach + quality.flatness

// Where the touch's spot truly is.
fn Touch.place(self, patch: InkedPatch) -> Vec2<F64> {
  // All of a collapsed edge is at one place, so this stays a step inside the border.
  step = 1 / F64(ink.steps)
  patch.shape.at(@paint.uv.to_f64().map(t => t.clamp(step, 1 - step)))
}

// What a patch adds. `place` is that of the first blend on the pixel, if there is one.
fn Touch.inks(self, patch: InkedPatch, place: Vec2<F64>?) -> Coverage {
  claim never panics
  claim terminates
  claim if place is none or not patch.is_blend {
    result == ink.blend(patch.corners, Spot.nearest(@paint.uv.to_f64()))
  }

  claim any spot: Spot {
    every i in 0..ink.max_inks { ink.is_within_margin(result[i], patch.corners, spot, i) }
  }

  own = @paint.uv.to_f64()
  if place is some(first) and patch.is_blend {
    // They're only further apart if a piece is coarse, and then each keeps to its triangles.
    is_near = (patch.shape.at(own) - first).length() <= 2 * most_drift
    uv = (if is_near { patch.shape.find(first, own) } else { none }) else own

    // The place may be beside this patch, and in a sheared one that leads far along the border.
    drift = (patch.shape.at(uv.map(t => t.clamp(0, 1))) - @center).length()
    spot = Spot.nearest(if drift <= most_drift { uv } else { own })
    return ink.blend_short(patch.corners, spot, uv)
  }

  ink.blend(patch.corners, Spot.nearest(own))
}
