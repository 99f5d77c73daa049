#!/bin/sh
# Renders the tallest and the widest picture in stripes, and checks that each stripe is in its place.
# At 25400 dpi a pixel is 0.001 mm, and the colors are chosen so that a pixel reads as three digits.
set -e

# Takes the picture's width and height, and then a stripe's, in pixels.
expect_stripes() {
  awk -v width="$1" -v height="$2" -v across="$3" -v down="$4" '
    function corner(x, y, side) {
      printf "corner %.3f %.3f #3%d3%d3%d\n", x / 1000, y / 1000, n / 100, n / 10 % 10, n % 10
      print "edge", n side
    }
    BEGIN {
      print "page", width / 1000, height / 1000
      n = 0
      for (y = 0; y < height; y += down) for (x = 0; x < width; x += across) {
        print "patch", n
        corner(x, y, "a"); corner(x + across, y, "b")
        corner(x + across, y + down, "c"); corner(x, y + down, "d")
        n++
      }
      printf "P6\n%d %d\n255\n", width, height > "expected.ppm"
      for (y = 0; y < height; y++) for (x = 0; x < width; x += across) {
        pixel = sprintf("%03d", int(y / down) * (width / across) + x / across)
        for (i = 0; i < across; i++) printf "%s", pixel > "expected.ppm"
      }
    }' > stripes.mesh
  "$PROGRAM" stripes.mesh --dpi 25400 > stripes.ppm
  cmp stripes.ppm expected.ppm
}

expect_stripes 2 1000000 2 1001
expect_stripes 1000000 18 20000 1
