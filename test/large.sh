#!/bin/sh
# Runs large inputs through the built program. Each is black all over the page, so any byte that
# isn't 0 is a gap.
set -e

expect_black() {
  "$PROGRAM" "$1" --dpi "$2" --max-depth 40 --out out.ppm 2> err
  [ ! -s err ] || { cat err; exit 1; }
  [ "$(sed -n '2{p;q;}' out.ppm)" = "$3 $4" ]
  [ "$(tail -n +4 out.ppm | wc -c)" -eq $(($3 * $4 * 3)) ]
  [ "$(tail -n +4 out.ppm | tr -d '\000' | wc -c)" -eq 0 ]
}

# 10,000 wavy patches.
awk '
  function place(i, j) { return sprintf("%.3f %.3f", 2 * i - 1 + sin(j) / 2, 2 * j - 1 + sin(i) / 2) }
  function side(name, i, j, k, l) {
    print "corner", place(i, j), "#000000"
    print "edge", name, place((2 * i + k) / 3, (2 * j + l) / 3), place((i + 2 * k) / 3, (j + 2 * l) / 3)
  }
  BEGIN {
    print "page 198 198"
    for (j = 0; j < 100; j++) for (i = 0; i < 100; i++) {
      print "patch", i "." j
      side("h" i "." j, i, j, i + 1, j)
      side("v" (i + 1) "." j, i + 1, j, i + 1, j + 1)
      side("h" i "." (j + 1), i + 1, j + 1, i, j + 1)
      side("v" i "." j, i, j + 1, i, j)
    }
  }' > grid.mesh
expect_black grid.mesh 600 4677 4677

# The largest patch, at the highest resolution, on the widest page and then the tallest.
patch="patch far
corner -1000000 -1000000 #000000
edge a 0 -1000000 0 -500000
corner 1000000 -1000000 #000000
edge b
corner 1000000 1000000 #000000
edge c
corner -1000000 1000000 #000000
edge d"
printf 'page 254 0.00254\n%s\n' "$patch" > wide.mesh
expect_black wide.mesh 100000 1000000 10
printf 'page 0.00254 254\n%s\n' "$patch" > tall.mesh
expect_black tall.mesh 100000 10 1000000
