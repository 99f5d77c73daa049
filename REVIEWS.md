# Reviews

## 2027-01-07, after overprinting (2e7f573)

I found two bugs. In both, overprinting patches that only meet are added to each other.

### Bug 1: a low depth limit draws a dark streak along a shared edge
Two patches of a flat 40% share the edge `seam`. Neither folds, and they don't overlap.

    page 60 40
    ink black #000000
    patch upper overprint
      corner 5 10 40
      edge top 27 28 46 10
      corner 55 10 40
      edge r1
      corner 55 14 40
      edge seam 50 11 13 35
      corner 5 14 40
      edge l1
    patch lower overprint
      corner 5 14 40
      edge seam 13 35 50 11
      corner 55 14 40
      edge r2
      corner 55 18 40
      edge bottom 28 18 32 41
      corner 5 18 40
      edge l2

Run it with `--dpi 300 --max-depth 3 --plate black`, and then with `--ink-limit 40` too.

- **Right answer:** every painted pixel is 153, none is marked, and the exit code is 0, with the
  depth warning. NOTES.md's rule 2 allows no jump in color where patches meet, it says that patches
  that only meet aren't added to each other, and README.md has that "on shared edges at any depth
  limit". The plate is even at the default depth, and also at depth 3 without `overprint`.
- **What it did:** 164 pixels are 51, or 80%, in a streak about 7 mm long near the seam's left end.
  With the limit, it exits with 4 and "over the ink limit: 164 pixels, up to 80.0%, first in patch
  lower". Depth 4 has 68 such pixels, and 1200 dpi at depth 3 has 2,397. The warning only says that
  the patches are coarse. Of 1,250 random pairs like this, 51 had doubled pixels at depth 3.

### Bug 2: a very thin patch gives a whole dark line, with no warning
`hair` is 0.002 mm wide, and `left` only touches it, along an edge with another name.

    page 4 4
    ink black #000000
    patch hair overprint
      corner 2.049 0 40
      edge h1
      corner 2.051 0 40
      edge h2
      corner 2.051 4 40
      edge h3
      corner 2.049 4 40
      edge h4
    patch left overprint
      corner 0 0 40
      edge l1
      corner 2.049 0 40
      edge l2
      corner 2.049 4 40
      edge l3
      corner 0 4 40
      edge l4

Run it with `--dpi 254 --plate black`, and then with `--ink-limit 40` too.

- **Right answer:** every painted pixel is 153, and the exit code is 0, as it is if `l2` is renamed
  `h4`. Patches that only meet aren't added, "whatever their edges are named". NOTES.md excuses "a
  lone pixel" among thin patches, but not a line, which SPEC.md calls unusable.
- **What it did:** all of column 20 is 51, from top to bottom. With the limit, it exits with 4 and
  "over the ink limit: 40 pixels, up to 80.0%, first in patch left". A patch of no width does the
  same, and one of 0.005 mm doesn't.

### For the owner to decide
NOTES.md names the first four gaps. I tried each, and each could mislead an operator.

1. **A lone doubled pixel fails the ink limit, with no warning, even with shared edges.** Any patch
   that tapers to a point is thin enough there. Take bug 1's file, move its corners to `5 10` and
   `55 10`, and give `top` the handles `20 25 40 19`, `seam` `20 26 40 20` and `bottom`
   `20 31 40 25`, each from left to right. `--dpi 300 --ink-limit 40` exits with 4 and "2 pixels, up
   to 80.0%", while 150 and 600 dpi exit with 0. Of 600 such leaves, 16 had a doubled pixel. So did
   some curved bands 0.3 pixels wide, which is more than NOTES.md's fifth.
2. **At a low depth limit, overprinting can take ink away,** which the ticket says must never happen.
   A 30 mm patch lay under a varnish with no black that shared one of its edges. At 300 dpi and
   depth 3, the varnish took black from 2,858 pixels, and 622 of those are inside the true patch.
   There's only the depth warning.
3. **At a low depth limit, the ink limit can miss an overprinted place.** A curved shadow whose bulge
   lay on the artwork had 4,924 pixels over the limit. Depth 3 marked 4,650, and depth 0 marked none
   and exited with 0. There's only the depth warning.
4. **At a low depth limit, an overprinting patch that touches an ordinary one gets a dark seam,** if
   their curved edges have different names. A 50 mm seam had 2,544 doubled pixels at 300 dpi and
   depth 3.
5. **A no-break space before `overprint` becomes part of the name.** The patch then wipes out what's
   beneath it, with no message. examples/overprint.mesh, written that way, passes `--ink-limit 280`
   with exit code 0 in place of 4. It would take text pasted from a document.

### What else I tried, and found right
- 300 random stacks of curved patches in one to eight inks, against a model of my own. At 82,738
  pixels away from borders, the proof and a plate were within 0.61 levels, and the marks agreed. The
  reported counts matched the pictures.
- 3,000 stacks of two to four flat layers, made of straight, turned, wavy and fan-shaped grids, with
  seams on and beside pixel centers. With shared edges, every pixel was right. With different
  names, 38 of 1,500 had stray pixels, and none had more than one.
- Odd text: CRLF, a byte-order mark, tabs, names that are keywords or hold escapes, odd numbers and
  colors, a file cut short or given twice, and the program's own output.
- Saving onto the mesh by name or through links, to a full disk or a missing folder, and a run that's
  stopped part way.
- Time, with and without overprinting: 7,200 patches, 50 full pages, a fan of 360, a collapsed patch
  and the widest picture. None took over 5 seconds.

## 2027-01-07, a second look (e97fa65)

The code hasn't changed since the review above, so its two bugs stand. I found one more.

### Bug 3: a sum that's exactly the ink limit is marked in stripes, with no warning
The cyan fades out from left to right, and an overprinting black fades in over the same rectangle.
So the inks total exactly 300% everywhere.

    page 60 40
    ink cyan #00aeef
    ink magenta #ec008c
    ink yellow #fff200
    ink black #231f20
    patch art
      corner 5 5 100 100 100 0
      edge a1
      corner 55 5 0 100 100 0
      edge a2
      corner 55 35 0 100 100 0
      edge a3
      corner 5 35 100 100 100 0
      edge a4
    patch shadow overprint
      corner 55 35 0 0 0 100
      edge s3
      corner 5 35 0 0 0 0
      edge s4
      corner 5 5 0 0 0 0
      edge s1
      corner 55 5 0 0 0 100
      edge s2

Run it with `--dpi 300 --ink-limit 300`.

- **Right answer:** no marks, and exit code 0. Only a total of more than the limit is marked, and the
  ticket says that the sums decide. NOTES.md takes u and v to seven decimal places, and in exact
  fractions that still gives 300 at every pixel here. README.md says that a patch may start at any
  corner, and the program does exit with 0 if the same shadow is written starting from `5 5`.
- **What it did:** it drew 38 green lines from the top of the artwork to the bottom, and exited with 4
  and "over the ink limit: 13452 pixels, up to 300.0%, first in patch shadow". It also fails at 72,
  150, 600 and 1200 dpi, and passes at 254.
- **On a plate,** the same two rectangles, with one ink going from 50 to 0 and from 0 to 50, give
  13,452 pixels of 127 among the 128s. NOTES.md says that 50% is 128.
- The ticket applies the limit of 0.21 pixels to each patch by itself, which could be read as allowing
  this. I count it because artwork that's built right up to the limit is refused, and only for the
  order in which its corners are written.

### For the owner to decide
NOTES.md names the rules behind the first three, and I tried each.

1. **At a low depth limit, the ink limit can fail artwork that's within it.** A curved 400% patch that
   lay wholly off the page, 2 mm above it, marked 1,304 pixels at 300 dpi and depth 2, and exited
   with 4. The ticket for inks says that what's off the page doesn't count. Two 40% patches 1 mm
   apart, the second overprinting, had 1,257 pixels at 80%. There's only the depth warning.
2. **A slip in an edge's name turns off the check on shared edges.** Two patches that are 0.2 mm apart
   are rejected if both say `seam`. If one says `Seam`, the proof has a white line two pixels wide,
   with no message.
3. **Rounding each percentage can put a patch over the limit.** `66.665 66.665 66.67 100` totals 300
   as it's written, but the whole patch is marked at `--ink-limit 300`, as "up to 300.0%".
4. **A tall page with very many patches is slow.** At 600 dpi, 100,000 patches took 34 seconds on a
   page of 100 by 4,000 mm, 14 on one of 4,000 by 100, and 10 on a square one of the same area.

### What else I tried, and found right
- 400 random files without overprinting, some of them damaged, against builds from before overprinting
  and, if they had no inks, from before inks. Pictures, messages and exit codes were the same, and
  large files were about as fast.
- 120 folded patches on round coordinates, ordinary and overprinting, against a model of my own. All
  1.7 million pixels had the top layer.
- 14,400 overprinting seams with one to three other patches' borders beside them, all within a fifth
  of a pixel of a center, in several orders. The layer was always added once.
- 400 varnishes with the same curved outline as their artwork. None missed a pixel of it, and 7 pixels
  in all had the varnish alone. Overprinting grids and strips, finer than a pixel, were added once.
- 500 tangled, collapsed and very thin patches, up to a kilometer each way, on a small page. None
  panicked or took a second. A square grid of 160,000 patches took 6 seconds.
- Odd options and ink names, UTF-16 and Latin-1 files, a mesh on standard input or replaced during a
  run, saving to a named pipe or a very long name, four runs saving to one file at once, and a closed
  or full standard output or error.
