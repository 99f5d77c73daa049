# Notes

## Rules that must always hold
They hold in the proof and on every plate.
1. Every pixel whose center lies inside the mesh is painted.
2. Where two patches meet, there's no gap and no jump in color. Overprinting patches that only meet
   along a shared edge are never added to each other, at any depth limit, and not even on one pixel.
3. A shared edge is split at the same parameters from both sides, worked out from the edge alone.
4. Subdivision never goes deeper than the limit, whatever shape a patch has.
5. A file in which two patches disagree about an edge that they share, or only one of them overprints,
   is rejected, and the message names both.
6. The picture shows the designer's colors or inks in the designer's places, and bare paper elsewhere.
   A plate's bare paper is white.
7. The plates are in register. For one file, resolution and depth limit, each pixel has one set of
   percentages, and the proof, every plate and the ink limit all come from it.
8. Where a patch has an ink at 0 in all four corners, its plate is exactly white, and at 100 exactly
   black. A patch whose corners all total the ink limit or less is never marked. Where one patch
   overprints another, their sums decide these instead, and a sum that's exactly the limit isn't
   marked, whichever corner each patch starts from.
9. Overprinting never takes ink away, and an ink that the patch has at 0 in all four corners stays
   exactly as it was beneath. Where this clashes with rule 2, for spread paint, rule 2 wins.

## Other rules

### The file
- Lengths are rounded to a millionth of a millimeter before edges are compared. A straight edge has
  its handles at its thirds, rounded likewise, and only agrees with an edge that has them there.
- A length is at most 1,000,000 mm either way, the resolution is a whole number up to 100,000 dpi,
  and each side of the picture is from 1 to 1,000,000 pixels.
- A file needs at least one patch, and no two patches may have the same name. Any number of sides may
  share an edge, even two of one patch.
- An ink's name is one word, and capitals matter.
- A percentage has to be in range as it's written, so 100.001 is a mistake. It's rounded before edges
  are compared.

### Pixels and colors
- The picture holds the pixels whose centers are on the page, and the mesh is cropped to it. They
  aren't anti-aliased, and one whose center is up to a fifth of a pixel outside the mesh may be painted.
- A file without inks is blended in linear light.
- Where a patch folds over itself, the layer with the greater v + u/8 is on top. u runs from 0 to 1
  along its first edge, and v along its second. Within a fifth of a pixel of where that layer ends or
  creases, the one under it may show instead.
- A pixel's percentages are those at its u and v, taken to seven decimal places. They aren't rounded
  again, so a total of 300.001 is over a limit of 300, and is reported as 300.0%.
- Halves round up, in a percentage, a level and the highest total. So 50% is 128 on a plate.
- The 8 levels are measured on white paper, where a proof's steps are largest. So the paper changes
  no plate, mark or warning.

### Where patches meet or overlap
- Patches that touch along edges with different names may differ in color there, and still leave no
  gap. Unless there's a warning, no earlier patch shows between them either.
- Where patches only meet, whatever their edges are named, a pixel within a fifth of a pixel gets just
  one of them, and an overprinting patch leaves it to the earlier one (rules 2 and 9). There are two
  exceptions:
  - Where curved edges with different names meet, and the edge of a patch above or beneath crosses
    them, a lone pixel may get both of the patches that meet, or neither.
  - A patch of no width that lies on a shared edge is added to the two that share it if it comes before
    both in the file, and otherwise isn't. On an edge that isn't shared, it only touches.
- An ordinary patch may come between two overprinting ones that share an edge. It covers the earlier
  one, so the color may jump at that edge, and the file is accepted.
- Spread paint doesn't cover other patches, and isn't added to them. So an earlier patch may show along
  a coarse patch's curved edge, even as a hairline where it touches another along an edge with a
  different name. A later overprinting patch adds to spread paint, unless the two patches are joined.
  Then it pushes that paint aside, or it would show as a seam (rule 2). Spread paint that shows counts
  toward the ink limit.

### Messages and saving
- An overprinting patch lies on a pixel, for the ink limit's report, even if it adds nothing there.
- The number of marked pixels is written without commas, and that line follows any warning. It isn't
  printed if the picture couldn't be written.
- A saved picture replaces the old file whole or not at all, and never replaces the mesh. A run
  that's interrupted leaves a hidden part of a picture beside it, until that name is next saved.
