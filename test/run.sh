#!/bin/sh
# Renders an A4 page at 600 dpi with the built program. One red patch bleeds off every side.
set -e

cat > red.mesh <<END
page 210 297
patch red
  corner -20 -20 #ff0000
  edge a 50 -60 150 10
  corner 230 -20 #ff0000
  edge b
  corner 230 320 #ff0000
  edge c
  corner -20 320 #ff0000
  edge d
END

"$PROGRAM" red.mesh --dpi 600 --out red.ppm
[ "$(head -n 3 red.ppm | tr '\n' ' ')" = "P6 4961 7016 255 " ]
[ "$(tail -n +4 red.ppm | wc -c)" -eq $((4961 * 7016 * 3)) ]

# White paper would add to the bytes that aren't 0.
[ "$(tail -n +4 red.ppm | tr -d '\000' | wc -c)" -eq $((4961 * 7016)) ]
