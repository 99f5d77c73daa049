// A shadow in two halves falls across the artwork and onto the paper, and a label knocks both out.
// Where the shadow lies on the artwork's dark corner, they're over an ink limit of 280.
page 90 60 #fffdf5

ink cyan #00aeef
ink magenta #ec008c
ink yellow #fff200
ink black #231f20

patch art
  corner 6 6 0 20 90 0
  edge art-top 25 2 45 12
  corner 66 6 0 85 60 0
  edge art-right
  corner 66 46 90 80 70 20
  edge art-bottom 45 52 25 42
  corner 6 46 70 0 20 0
  edge art-left

patch shadow-west overprint
  corner 16 30 0 0 0 0
  edge shadow-top-west 28 24 40 24
  corner 50 27 0 0 0 70
  edge shadow-seam 56 36 46 45
  corner 52 55 0 0 0 70
  edge shadow-bottom-west 40 58 26 56
  corner 14 52 0 0 0 0
  edge shadow-left

patch shadow-east overprint
  corner 50 27 0 0 0 70
  edge shadow-top-east 60 30 72 32
  corner 84 28 0 0 0 10
  edge shadow-right
  corner 84 52 0 0 0 10
  edge shadow-bottom-east 74 50 64 52
  corner 52 55 0 0 0 70
  edge shadow-seam 46 45 56 36

patch label
  corner 24 20 0 0 10 0
  edge label-top
  corner 40 20 0 0 10 0
  edge label-right
  corner 40 36 0 0 10 0
  edge label-bottom
  corner 24 36 0 0 10 0
  edge label-left
