#!/bin/sh
# Renders the examples. The checksums are from the program as it was before it had inks.
set -e
examples="$(dirname "$0")/../examples"

[ "$("$PROGRAM" "$examples/dusk.mesh" --dpi 300 | cksum)" = "3545962973 6502577" ]
[ "$("$PROGRAM" "$examples/awkward.mesh" --dpi 300 | cksum)" = "1418636508 6278213" ]
[ "$("$PROGRAM" "$examples/awkward.mesh" --dpi 150 --max-depth 3 | cksum)" = "3954446334 1570893" ]

# These are from before it had overprinting.
[ "$("$PROGRAM" "$examples/inks.mesh" --dpi 300 | cksum)" = "199823618 6502577" ]
rough="--dpi 150 --max-depth 2 --plate cyan --ink-limit 280"
[ "$("$PROGRAM" "$examples/inks.mesh" $rough 2>&1 | cksum)" = "1336256608 1625799" ]

# These are from before its overprinting code was tidied.
[ "$("$PROGRAM" "$examples/overprint.mesh" --dpi 300 | cksum)" = "2724621703 2261017" ]
black="--plate black --ink-limit 280"
[ "$("$PROGRAM" "$examples/overprint.mesh" --dpi 300 $black 2>&1 | cksum)" = "1550291188 2261099" ]
rough="--dpi 150 --max-depth 2 $black"
[ "$("$PROGRAM" "$examples/overprint.mesh" $rough 2>&1 | cksum)" = "2775772179 564089" ]

# README.md shows these two messages.
"$PROGRAM" "$examples/awkward.mesh" --dpi 150 --max-depth 3 --out rough.ppm 2> err
[ "$(cat err)" = "coons: warning: --max-depth 3 left 6 patches coarse, starting with bow-tie" ]
status=0
"$PROGRAM" "$examples/inks.mesh" --dpi 300 --plate cyan --ink-limit 280 --out cyan.ppm 2> err || status=$?
[ $status -eq 4 ]
[ "$(cat err)" = "coons: over the ink limit: 10142 pixels, up to 319.4%, first in patch 0.2" ]

# The heaviest corner of inks.mesh totals 320.
"$PROGRAM" "$examples/inks.mesh" --dpi 300 --ink-limit 320 > proof.ppm
status=0
"$PROGRAM" "$examples/inks.mesh" --dpi 300 --ink-limit 280 > marked.ppm 2> err || status=$?
[ $status -eq 4 ]
grep -q '^coons: over the ink limit: [0-9]* pixels, up to 319\.[0-9]%, first in patch 0\.2$' err
[ "$(wc -c < marked.ppm)" -eq "$(wc -c < proof.ppm)" ]

# No patch of this one is over the limit by itself.
status=0
"$PROGRAM" "$examples/overprint.mesh" --dpi 300 --ink-limit 280 > marked.ppm 2> err || status=$?
[ $status -eq 4 ]
grep -q '^coons: over the ink limit: [0-9]* pixels, up to 302\.[0-9]%, first in patch shadow-west$' err
