# Notes

## Open questions
- **What does the designers' format look like?** SPEC.md gives no grammar or sample, so README.md
  defines one, in millimeters and sRGB. Two patches claim to share an edge by giving it one name.
- **In which space does their tool blend?** We blend in linear light. A tool that blends sRGB
  numbers or inks would show darker middle tones.
- **What if the depth limit stops a piece that isn't flat yet?** The limit and "every pixel inside
  is painted" both still hold. So the paint spreads past the mesh by as much as the piece may be
  off, and the operator is warned. That paint doesn't cover other patches. So an earlier patch may
  show along a coarse patch's curved edge, even as a hairline where it touches another along an edge
  with a different name. Should such a picture be refused instead?

## Rules that must always hold
1. Every pixel whose center lies inside the mesh is painted.
2. Where two patches meet, there's no gap and no jump in color.
3. A shared edge is split at the same parameters from both sides, worked out from the edge alone.
4. Subdivision never goes deeper than the limit, whatever shape a patch has.
5. A file in which two patches disagree about an edge that they share is rejected, and the message
   names both.
6. The proof shows the designer's colors in the designer's places, and bare paper elsewhere.

## Other rules
- The picture holds the pixels whose centers are on the page, and the mesh is cropped to it.
- Pixels aren't anti-aliased. One whose center is up to a fifth of a pixel outside the mesh may be
  painted.
- Patches that touch along edges with different names may differ in color there, and still leave no
  gap. Unless there's a warning, no earlier patch shows between them either.
- Where a patch folds over itself, the part with the greater v + u/8 is on top. u runs from 0 to 1
  along its first edge, and v along its second. Within a fifth of a pixel of where that part ends or
  creases, the one under it may show instead.
- Lengths are rounded to a millionth of a millimeter before edges are compared. A straight edge has
  its handles at its thirds, rounded likewise, and only agrees with an edge that has them there.
- A length is at most 1,000,000 mm either way, the resolution is a whole number up to 100,000 dpi,
  and each side of the picture is from 1 to 1,000,000 pixels.
- A file needs at least one patch, and no two patches may have the same name. Any number of sides may
  share an edge, even two of one patch.
- A saved picture replaces the old file whole or not at all, and never replaces the mesh. A run
  that's interrupted leaves a hidden part of a picture beside it, until that name is next saved.
