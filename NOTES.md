# Notes

## Open questions
- **What does the designers' format look like?** SPEC.md gives no grammar or sample, so README.md
  defines one, in millimeters and sRGB. Two patches claim to share an edge by giving it one name.
- **In which space does their tool blend?** We blend in linear light. A tool that blends sRGB
  numbers or inks would show darker middle tones.
- **What if the depth limit stops a piece that isn't flat yet?** The limit and "every pixel inside
  is painted" both still hold. So the paint spreads past the mesh by as much as the piece may be
  off, and the operator is warned.

## Rules that must always hold
1. Every pixel whose center lies inside the mesh is painted.
2. Where two patches meet, there's no gap and no jump in color.
3. A shared edge is split at the same parameters from both sides, worked out from the edge alone.
4. Subdivision never goes deeper than the limit, whatever shape a patch has.
5. A file in which two patches disagree about an edge that they share is rejected, and the message
   names both.
6. The proof shows the designer's colors in the designer's places, and bare paper elsewhere.
