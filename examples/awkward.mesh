// Patches that a designer's tool can save by accident.
page 150 100

// Its second and fourth edges cross.
patch bow-tie
  corner 8 8 #e63946
  edge a1 20 0 30 16
  corner 42 8 #ffb703
  edge a2
  corner 8 42 #2a9d8f
  edge a3 20 50 30 34
  corner 42 42 #3a0ca3
  edge a4

// Its first edge makes a loop.
patch loop
  corner 56 22 #e63946
  edge b1 125 0 25 0
  corner 94 22 #ffb703
  edge b2
  corner 94 44 #2a9d8f
  edge b3
  corner 56 44 #3a0ca3
  edge b4

// Its first edge is a single point.
patch fan
  corner 125 6 #e63946
  edge c1
  corner 125 6 #ffb703
  edge c2 130 20 146 20
  corner 144 38 #2a9d8f
  edge c3 135 50 115 50
  corner 106 38 #3a0ca3
  edge c4 104 20 120 20

// Its second edge swings across its fourth.
patch fold
  corner 22 56 #e63946
  edge d1
  corner 46 56 #ffb703
  edge d2 -10 68 -10 82
  corner 46 94 #2a9d8f
  edge d3
  corner 22 94 #3a0ca3
  edge d4 40 68 40 82

// All four corners are in one place.
patch rosette
  corner 75 75 #e63946
  edge e1 45 45 105 45
  corner 75 75 #ffb703
  edge e2 105 45 105 105
  corner 75 75 #2a9d8f
  edge e3 105 105 45 105
  corner 75 75 #3a0ca3
  edge e4 45 105 45 45

// It shares an edge with itself.
patch ring
  corner 125 94 #ffb703
  edge outer 185 44 65 44
  corner 125 94 #ffb703
  edge join
  corner 125 84 #3a0ca3
  edge inner 100 62 150 62
  corner 125 84 #3a0ca3
  edge join
