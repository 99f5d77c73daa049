// The postcard of dusk.mesh, in four inks. Its two bottom corners are over an ink limit of 280.
page 148 105 #fffdf5

ink cyan #00aeef
ink magenta #ec008c
ink yellow #fff200
ink black #231f20

patch 0.0
  corner 12 14 100 90 10 45
  edge h0.0 27.1 18.9 42.2 22.5
  corner 56.7 20 100 85 0 30
  edge v1.0 58.1 27.7 56.8 34.6
  corner 54.3 41.3 15 85 30 0
  edge h0.1 41.8 46.1 29.1 48.1
  corner 15.8 44.7 50 85 10 5
  edge v0.0 16.6 34.8 14.5 24.4

patch 1.0
  corner 56.7 20 100 85 0 30
  edge h1.0 71.2 17.6 85.1 10.3
  corner 98.3 7.9 95 80 0 25
  edge v2.0 97.2 15.5 93.8 23.9
  corner 91.9 33 0 62.5 60 0
  edge h1.1 79.1 31.6 66.8 36.6
  corner 54.3 41.3 15 85 30 0
  edge v1.0 56.8 34.6 58.1 27.7

patch 2.0
  corner 98.3 7.9 95 80 0 25
  edge h2.0 111.5 5.5 124.1 9.2
  corner 136.6 14.1 100 90 10 50
  edge v3.0 134.1 24.5 131.6 34.9
  corner 132.1 44.8 40 85 15 5
  edge h2.1 118 41.4 104.7 34.3
  corner 91.9 33 0 62.5 60 0
  edge v2.0 93.8 23.9 97.2 15.5

patch 0.1
  corner 15.8 44.7 50 85 10 5
  edge h0.1 29.1 48.1 41.8 46.1
  corner 54.3 41.3 15 85 30 0
  edge v1.1 51.8 48.1 49.1 54.7
  corner 49.3 61.6 0 20 80 0
  edge h0.2 35.5 65.8 22.3 72.2
  corner 9.6 72.3 0 55 75 0
  edge v0.1 11.6 63.8 15 54.5

patch 1.1
  corner 54.3 41.3 15 85 30 0
  edge h1.1 66.8 36.6 79.1 31.6
  corner 91.9 33 0 62.5 60 0
  edge v2.1 90.1 42 90.6 51.9
  corner 92.8 62.1 0 5 45 0
  edge h1.2 77.8 57.7 63.2 57.5
  corner 49.3 61.6 0 20 80 0
  edge v1.1 49.1 54.7 51.8 48.1

patch 2.1
  corner 91.9 33 0 62.5 60 0
  edge h2.1 104.7 34.3 118 41.4
  corner 132.1 44.8 40 85 15 5
  edge v3.1 132.5 54.6 135.8 63.9
  corner 138 72.3 0 45 80 0
  edge h2.2 123 72.6 107.8 66.4
  corner 92.8 62.1 0 5 45 0
  edge v2.1 90.6 51.9 90.1 42

patch 0.2
  corner 9.6 72.3 0 55 75 0
  edge h0.2 22.3 72.2 35.5 65.8
  corner 49.3 61.6 0 20 80 0
  edge v1.2 49.6 68.6 52.6 76
  corner 55 84.2 80 50 45 55
  edge h0.3 40 85.2 24.7 92.1
  corner 9.8 95.7 85 75 65 95
  edge v0.2 7.7 88.5 7.5 80.8

patch 1.2
  corner 49.3 61.6 0 20 80 0
  edge h1.2 63.2 57.5 77.8 57.7
  corner 92.8 62.1 0 5 45 0
  edge v2.2 95.1 72.3 98.2 82.9
  corner 98.6 93.2 75 45 50 45
  edge h1.3 84.6 88.5 69.9 83.1
  corner 55 84.2 80 50 45 55
  edge v1.2 52.6 76 49.6 68.6

patch 2.2
  corner 92.8 62.1 0 5 45 0
  edge h2.2 107.8 66.4 123 72.6
  corner 138 72.3 0 45 80 0
  edge v3.2 140.2 80.8 140.5 88.5
  corner 138.7 95.6 90 70 60 90
  edge h2.3 125.9 99.3 112.6 97.8
  corner 98.6 93.2 75 45 50 45
  edge v2.2 98.2 82.9 95.1 72.3
