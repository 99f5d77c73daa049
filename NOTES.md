# Notes

## Rules that must always hold
1. Every pixel whose center lies inside the mesh is painted.
2. Where two patches meet, there's no gap and no jump in color. Overprinting patches that only meet
   along a shared edge are never added to each other, at any depth limit, and not even on one pixel.
3. A shared edge is split at the same parameters from both sides, worked out from the edge alone.
4. Subdivision never goes deeper than the limit, whatever shape a patch has.
5. A file in which two patches disagree about an edge that they share, or only one of them overprints,
   is rejected, and the message names both.
6. The proof shows the designer's colors in the designer's places, and bare paper elsewhere.
7. The plates are in register. For one file, resolution and depth limit, each pixel has one set of
   percentages, and the proof, every plate and the ink limit all come from it.
8. Rules 1 to 6 hold for inks too, in the proof and on every plate. A plate's bare paper is white.
9. A file without inks gives the same picture as before there were inks, byte for byte, and about as
   fast. A file with no overprinting patch gives the same picture and messages as before there was
   overprinting, likewise.
10. Where a patch has an ink at 0 in all four corners, its plate is exactly white, and at 100 exactly
    black. A patch whose corners all total the ink limit or less is never marked. Where one patch
    overprints another, their sums decide these instead, and a sum that's exactly the limit isn't
    marked, whichever corner each patch starts from.
11. Overprinting never takes ink away, and an ink that the patch has at 0 in all four corners stays
    exactly as it was beneath. Where this clashes with rule 2, for spread paint, rule 2 wins.

## Other rules
- A file without inks is blended in linear light.
- If the depth limit stops a piece that isn't flat yet, its paint spreads past the mesh by as much as
  the piece may be off. That paint doesn't cover other patches. So an earlier patch may show along a
  coarse patch's curved edge, even as a hairline where it touches another along an edge with a
  different name. Spread paint counts toward the ink limit, since it shows.
- The picture holds the pixels whose centers are on the page, and the mesh is cropped to it.
- Pixels aren't anti-aliased. One whose center is up to a fifth of a pixel outside the mesh may be
  painted.
- Patches that touch along edges with different names may differ in color there, and still leave no
  gap. Unless there's a warning, no earlier patch shows between them either.
- Where a patch folds over itself, the part with the greater v + u/8 is on top. u runs from 0 to 1
  along its first edge, and v along its second. Within a fifth of a pixel of where that part ends or
  creases, the one under it may show instead.
- Lengths are rounded to a millionth of a millimeter before edges are compared. A straight edge has
  its handles at its thirds, rounded likewise, and only agrees with an edge that has them there.
- A length is at most 1,000,000 mm either way, the resolution is a whole number up to 100,000 dpi,
  and each side of the picture is from 1 to 1,000,000 pixels.
- A file needs at least one patch, and no two patches may have the same name. Any number of sides may
  share an edge, even two of one patch.
- A saved picture replaces the old file whole or not at all, and never replaces the mesh. A run
  that's interrupted leaves a hidden part of a picture beside it, until that name is next saved.
- A percentage has to be in range as it's written, so 100.001 is a mistake. It's rounded before edges
  are compared.
- Halves round up, in a percentage, a level and the highest total. So 50% is 128 on a plate.
- A pixel's percentages are those at its u and v, taken to seven decimal places. They aren't rounded
  again, so a total of 300.001 is over a limit of 300, and is reported as 300.0%.
- The 8 levels are measured on white paper, where a proof's steps are largest. So the paper changes
  no plate, mark or warning.
- An ink's name is one word, and capitals matter.
- The number of marked pixels is written without commas, and that line follows any warning. It isn't
  printed if the picture couldn't be written.
- Patches that only meet aren't added to each other, whatever their edges are named (rule 2). A
  pixel within a fifth of a pixel of where they meet gets just one of them, and an overprinting
  patch leaves it to the earlier one (rule 11).
- A lone pixel may get an overprinting layer twice, or not at all, where curved edges with different
  names meet and another layer's edge crosses them.
- A patch of no width that lies on a shared edge is added to the two that share it if it comes before
  both in the file, and otherwise isn't. On an edge that isn't shared, it only touches.
- An ordinary patch may come between two overprinting ones that share an edge. It covers the earlier
  one, so the color may jump at that edge, and the file is accepted.
- An overprinting patch adds to the spread paint beneath it, but its own isn't added to other
  patches.
- Spread paint isn't beneath the patches that are joined to its own by shared edges, directly or
  through others. They push it aside even if they overprint, or it would show as a seam (rule 2).
- An overprinting patch lies on a pixel, for the ink limit's report, even if it adds nothing there.
