#!/bin/sh
# Runs large inputs through the built program. Each is black all over the page, so any byte that
# isn't 0 is a gap.
set -e

# Takes the mesh, the resolution, the width and height to expect, and any more options.
expect_black() {
  "$PROGRAM" "$1" --dpi "$2" --max-depth 40 $5 --out out.ppm 2> err
  [ ! -s err ] || { cat err; exit 1; }
  [ "$(sed -n '2{p;q;}' out.ppm)" = "$3 $4" ]
  [ "$(tail -n +4 out.ppm | wc -c)" -eq $(($3 * $4 * 3)) ]
  [ "$(tail -n +4 out.ppm | tr -d '\000' | wc -c)" -eq 0 ]
}

# 10,000 wavy patches.
awk '
  function place(i, j) { return sprintf("%.3f %.3f", 2 * i - 1 + sin(j) / 2, 2 * j - 1 + sin(i) / 2) }
  function side(name, i, j, k, l) {
    print "corner", place(i, j), "#000000"
    print "edge", name, place((2 * i + k) / 3, (2 * j + l) / 3), place((i + 2 * k) / 3, (j + 2 * l) / 3)
  }
  BEGIN {
    print "page 198 198"
    for (j = 0; j < 100; j++) for (i = 0; i < 100; i++) {
      print "patch", i "." j
      side("h" i "." j, i, j, i + 1, j)
      side("v" (i + 1) "." j, i + 1, j, i + 1, j + 1)
      side("h" i "." (j + 1), i + 1, j + 1, i, j + 1)
      side("v" i "." j, i, j + 1, i, j)
    }
  }' > grid.mesh
expect_black grid.mesh 600 4677 4677

# The largest patch, at the highest resolution, on the widest page and then the tallest.
patch="patch far
corner -1000000 -1000000 #000000
edge a 0 -1000000 0 -500000
corner 1000000 -1000000 #000000
edge b
corner 1000000 1000000 #000000
edge c
corner -1000000 1000000 #000000
edge d"
printf 'page 254 0.00254\n%s\n' "$patch" > wide.mesh
expect_black wide.mesh 100000 1000000 10
printf 'page 0.00254 254\n%s\n' "$patch" > tall.mesh
expect_black tall.mesh 100000 10 1000000

# The same three in eight inks. The last is solid, and the others are blended from corner to corner,
# but still total 450 with it.
for mesh in grid wide tall; do
  awk '
    $1 == "corner" {
      a = 50 + int(49 * sin($2 / 10 + $3 / 7)); b = 100 - a
      $4 = a " " b " " b " " a " " a " " b " 50 100"
    }
    { print }
    $1 == "page" { for (i = 1; i <= 8; i++) print "ink", "ink" i, (i < 8 ? "#00aeef" : "#000000") }
  ' $mesh.mesh > inked-$mesh.mesh
done
expect_black inked-grid.mesh 600 4677 4677 "--ink-limit 450"
expect_black inked-wide.mesh 100000 1000000 10 "--ink-limit 450 --plate ink8"
expect_black inked-tall.mesh 100000 10 1000000 "--ink-limit 450"

status=0
"$PROGRAM" inked-grid.mesh --dpi 600 --ink-limit 449 --plate ink1 --out out.ppm 2> err || status=$?
[ $status -eq 4 ]
[ "$(cat err)" = "coons: over the ink limit: $((4677 * 4677)) pixels, up to 450.0%, first in patch 0.0" ]

# The same three, each overprinted by a copy of itself that adds 20 to one ink. So a pixel that got it
# twice would be over 470, and one that didn't get it wouldn't be over 469.
for mesh in grid wide tall; do
  cp inked-$mesh.mesh over-$mesh.mesh
  awk '
    $1 == "patch" { print $1, "over-" $2, "overprint" }
    $1 == "corner" { print $1, $2, $3, "0 0 0 0 0 0 20 0" }
    $1 == "edge" { $2 = "over-" $2; print }
  ' $mesh.mesh >> over-$mesh.mesh
done

# Takes the mesh, the resolution, the number of pixels and the first patch.
expect_added_once() {
  status=0
  "$PROGRAM" "$1" --dpi "$2" --max-depth 40 --ink-limit 469 --out out.ppm 2> err || status=$?
  [ $status -eq 4 ]
  [ "$(cat err)" = "coons: over the ink limit: $3 pixels, up to 470.0%, first in patch $4" ]
}

expect_added_once over-grid.mesh 600 $((4677 * 4677)) over-0.0
expect_added_once over-wide.mesh 100000 10000000 over-far
expect_added_once over-tall.mesh 100000 10000000 over-far

# The same three, with one ink that fades out where an overprinting copy has another fade in. The copy
# starts from its second corner. They total 100 everywhere, so no pixel is over that, and all are
# over 99.
for mesh in grid wide tall; do
  awk '
    $1 == "corner" { a = 50 + int(49 * sin($2 / 10 + $3 / 7)); $4 = a " 0" }
    { print }
    $1 == "page" { print "ink cyan #00aeef\nink black #000000" }
    $1 == "patch" { copy[n++] = "patch over-" $2 " overprint"; side = 0 }
    $1 == "corner" { corner = "corner " $2 " " $3 " 0 " (100 - a) }
    $1 == "edge" { $2 = "over-" $2; copy[n + (side + 3) % 4] = corner "\n" $0; if (++side == 4) n += 4 }
    END { for (i = 0; i < n; i++) print copy[i] }
  ' $mesh.mesh > even-$mesh.mesh
done

# Takes the mesh, the resolution and the number of pixels.
expect_even() {
  "$PROGRAM" "$1" --dpi "$2" --max-depth 40 --ink-limit 100 --out out.ppm
  "$PROGRAM" "$1" --dpi "$2" --max-depth 40 --ink-limit 99 --out out.ppm 2>&1 |
    grep -q "^coons: over the ink limit: $3 pixels, up to 100.0%"
}

expect_even even-grid.mesh 600 $((4677 * 4677))
expect_even even-wide.mesh 100000 10000000
expect_even even-tall.mesh 100000 10000000
