import vectors { vec2 }

test "a triangle has the points that are in it, whichever way it turns" {
  (center, right, down) = (vec2(0.0, 0.0), vec2(9.0, 0.0), vec2(0.0, 9.0))
  expect in_triangle(center, right, down) == 0xff and in_triangle(center, down, right) == 0xff
  expect in_triangle(vec2(-1.0, -1.0), right, down) == whole
  expect in_triangle(vec2(1.0, 1.0), right, down) == 0
  expect in_triangle(-right, center, right) == 0 and in_triangle(center, center, center) == 0
}

test "triangles around a corner share out the ring" (x: i8, y: i8) {
  hub = vec2(F64(x), F64(y)) / 500
  far = each(1.0, 1e9)
  rim = [vec2(far, 0.3), vec2(0.0, far), vec2(-far, -far), vec2(far, -far)]
  rings = List.filled_by(4, i => in_triangle(hub, rim[i], rim[(i + 1) % 4]))
  expect (rings[0] | rings[1] | rings[2] | rings[3]) == whole
  expect rings.sum(own => own.count_ones()) == 32
}

test "a run of points has one middle, even if it wraps around" {
  turn = each(0..32)
  points = u32(0b0111_1100_0011).rotate_left(turn)
  for i in 0..32 {
    expect has_middle(u32(1).rotate_left(i + turn), points) == (i == 8)
  }
}

// One patch is left of x, and the other is right of a line that's up to a twentieth further left.
test "a sliver isn't an overlap, but two patches that paint from one side are" {
  for hundredths in -10..=10 {
    for degrees in 0..360 by 7 {
      out = vec2(F64(degrees).to_radians().cos(), F64(degrees).to_radians().sin())
      along = vec2(-out.y, out.x)
      (edge, other) = (out * F64(hundredths) / 100, out * F64(hundredths - 5) / 100)
      left = beside(edge, edge + along)
      right = beside(other + along, other)
      expect not overlaps(right, left) and not has_middle(right, left)
      expect overlaps(beside(out * -0.1, out * -0.1 + along), left)
    }
  }
}
