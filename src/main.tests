// These tests run the real main on a simulated machine.
import server/scenarios {
  CommandResult, check_all_or_nothing, read_file, read_file_bytes, run_command, write_file,
}

// Two patches side by side, which fill the left two thirds of the page.
const tiles = """
  page 76.2 25.4 #2e2e2e
  patch west
    corner 0 0 #616263
    edge a
    corner 25.4 0 #616263
    edge seam
    corner 25.4 25.4 #616263
    edge b
    corner 0 25.4 #616263
    edge c
  patch east
    corner 25.40 0 #616263
    edge d
    corner 50.8 0 #616263
    edge e
    corner 50.8 25.4 #616263
    edge f
    corner 25.4 25.4 #616263
    edge seam
  """

// The colors are chosen so that the pixels read as text.
const tiles_at_1_dpi = "P6\n3 1\n255\nabcabc..."

fn with_tool(scene: fn()) {
  scenarios.run(main, autostart: false, files: [("in", tiles)], scene)
}

fn refusal(exit_code: u8, message: Str) -> CommandResult {
  CommandResult { exit_code, stderr: "coons: {message}\n" }
}

const process_inks = """
  ink cyan #00aeef
  ink magenta #ec008c
  ink yellow #fff200
  ink black #231f20
  """

const two_inks = "ink rust #c08060\nink slate #8090a0"

// Writes a patch. `title` is its name, and then `overprint` if it does. Each side is what follows
// `corner` and what follows `edge`, and the patch starts from the side at `first`.
fn patch(title: Str, sides: [(Str, Str); 4], first: Int = 0) -> Text {
  var text = "patch {title}\n"
  for i in 0..4 {
    (corner, edge) = sides[(first + i) % 4]
    text.add("corner {corner}\nedge {edge}\n")
  }

  text
}

// A patch from y = -1 to 1. Each of `left` and `right` is an x and the color or percentages there.
// Its edges are its own, unless they're named.
fn strip(
  title: Str,
  left: (Str, Str),
  right: (Str, Str),
  left_edge: Str? = none,
  right_edge: Str? = none,
) -> Text {
  name = title.cut(' ').0
  patch(title, [
    ("{left.0} -1 {left.1}", "{name}-top"),
    ("{right.0} -1 {right.1}", right_edge else "{name}-right"),
    ("{right.0} 1 {right.1}", "{name}-bottom"),
    ("{left.0} 1 {left.1}", left_edge else "{name}-left"),
  ])
}

// A strip that's the same all over.
fn tint(
  title: Str,
  left: Str,
  right: Str,
  mix: Str,
  left_edge: Str? = none,
  right_edge: Str? = none,
) -> Text {
  strip(title, (left, mix), (right, mix), left_edge, right_edge)
}

// Its one pixel is in the middle of the ramp.
fn ramp() -> Text {
  "page 0.1 0.1 #f0e6dc\n{process_inks}\n"
    + strip("ramp", ("-99.95", "100 0 20 40"), ("100.05", "0 100 60 80"))
}

fn covered_tints() -> Text {
  "page 0.4 0.1 #787878\n{two_inks}\n"
    + tint("under", "-1", "0.3", "100 62.5")
    + tint("hole", "0.1", "0.2", "0 0")
    + tint("tint", "0.2", "0.3", "0 50")
}

fn shadows() -> Text {
  "page 0.4 0.1\n{process_inks}\n"
    + tint("pale", "-1", "1", "20 10 0 0")
    + tint("deep", "0.2", "0.3", "80 70 70 90")
    + tint("deeper", "0", "0.1", "80 80 80 100")
}

// Expects two flat patches of 40% to leave just that, and returns what's on standard error.
fn expect_added_once(upper: [(Str, Str); 4], lower: [(Str, Str); 4], options: Str) -> Text {
  patches = patch("upper overprint", upper) + patch("lower overprint", lower)
  write_file("m", "page 60 40\nink black #000000\n{patches}")
  result = run_command("m --dpi 300 {options} --ink-limit 40 --out p.ppm")
  expect result.exit_code == 0
  pixels = read_file_bytes("p.ppm")?.strip_prefix("P6\n709 472\n255\n") else panic("it's saved")
  expect pixels.has(153) and pixels.all(level => level is 153 | 255)
  result.stderr
}

test "prints or saves the picture" with scenarios {
  with_tool(() => {
    expect run_command("in --dpi 1") == CommandResult { stdout: tiles_at_1_dpi }
    expect run_command("in -r 2 -o out") == CommandResult {}
    expect read_file("out") == "P6\n6 2\n255\n" + "abcabcabcabc......".repeat(2)
  })
}

test "colors are blended in linear light" with scenarios {
  with_tool(() => {
    write_file("m", "page 0.1 0.1\n" + strip("ramp", ("-99.95", "#00a520"), ("100.05", "#a50070")))
    expect run_command("m --dpi 254") == CommandResult { stdout: "P6\n1 1\n255\nxxT" }
  })
}

// The seam is straight, though only one of its patches leaves out its handles.
test "the picture has the centers that are on the page, and later patches cover earlier ones"
    with scenarios {
  with_tool(() => {
    west = patch("west", [
      ("-1 -1 #616263", "west-top"),
      ("0.1 -1 #616263", "seam"),
      ("0.1 2 #616263", "west-bottom"),
      ("-1 2 #616263", "west-left"),
    ])

    east = patch("east", [
      ("0.1 -1 #616263", "east-top"),
      ("0.4 -1 #616263", "east-right"),
      ("0.4 2 #616263", "east-bottom"),
      ("0.1 2 #616263", "seam 0.1 1 0.1 0"),
    ])

    label = tint("label", "0.2", "0.3", "#58595a")
    write_file("m", "page 0.45 0.149 #2e2e2e  // five centers across\n{west}{east}{label}")
    expect run_command("m --dpi 254") == CommandResult { stdout: "P6\n5 1\n255\nabcabcXYZabc..." }
  })
}

test "a fold shows its top layer" with scenarios {
  with_tool(() => {
    curl = patch("curl", [
      ("-168.7 -1 #303030", "a 131.3 -1 131.3 -1"),
      ("-168.7 -1 #7b7b7b", "b"),
      ("-168.7 1 #7b7b7b", "c 131.3 1 131.3 1"),
      ("-168.7 1 #303030", "d"),
    ])

    write_file("m", "page 0.1 0.1\n{curl}")
    expect run_command("m --dpi 254") == CommandResult { stdout: "P6\n1 1\n255\nnnn" }
  })
}

test "a coarse patch paints the page even if only its bulge lies there" with scenarios {
  with_tool(() => {
    bulge = patch("bulge", [
      ("-1 -3 #616263", "a"),
      ("1 -3 #616263", "b"),
      ("1 -2 #616263", "c 1 2 -1 2"),
      ("-1 -2 #616263", "d"),
    ])

    write_file("m", "page 0.3 0.1 #2e2e2e\n{bulge}")
    stderr = "coons: warning: --max-depth 0 left 1 patch coarse, starting with bulge\n"
    expect run_command("m --dpi 254 --max-depth 0")
      == CommandResult { stdout: "P6\n3 1\n255\nabcabcabc", stderr }
  })
}

test "the operator is warned if the depth limit leaves a patch coarse" with scenarios {
  with_tool(() => {
    write_file("bent", tiles.replace("edge e", "edge e 60 8 60 17"))
    expect run_command("bent -r 10 -o out") == CommandResult {}
    stderr = "coons: warning: --max-depth 1 left 1 patch coarse, starting with east\n"
    expect run_command("bent -r 10 -o out --max-depth 1") == CommandResult { stderr }
  })
}

test "the warning counts the coarse patches and names the first" with scenarios {
  with_tool(() => {
    write_file(
      "bent",
      tiles.replace("edge e", "edge e 60 8 60 17").replace("edge c", "edge c 9 17 9 8"),
    )
    stderr = "coons: warning: --max-depth 1 left 2 patches coarse, starting with west\n"
    expect run_command("bent -r 10 -o out --max-depth 1") == CommandResult { stderr }
  })
}

test "the depth limit is 24 unless it's given" with scenarios {
  with_tool(() => expect run_command("--help").stdout.contains("(24 by default)"))
}

test "a file whose patches disagree is rejected, and nothing is saved" with scenarios {
  with_tool(() => {
    write_file("bad", tiles.replace("25.40 0", each("25.5 0", "25.400001 0")))
    message = "bad:19: patches west (line 6) and east share edge seam but disagree on its endpoints"
    expect run_command("bad -r 1 -o out") == refusal(1, message)
    expect read_file("out") is none
  })
}

test "other failures have their own exit codes" with scenarios {
  with_tool(() => {
    expect run_command("x -r 1") == refusal(2, "\"x\": no such file or folder")
    expect run_command("in -r 1 -o ./in") == refusal(2, "--out would overwrite the mesh")
    expect read_file("in") == tiles
    for arguments in ["in", "in -r 0", "in -r 1 --max-depth 41", "in -r 1 --max-depth -1"] {
      expect run_command(arguments).exit_code == 2
    }

    write_file("binary", [0xff])
    expect run_command("binary -r 1").exit_code == 1
    expect run_command("in -r 1 -o no/folder").exit_code == 3
  })
}

test "a picture with no pixels, or too many, is refused" with scenarios {
  with_tool(() => {
    limit = "pixels, and each side must be from 1 to 1000000"
    write_file("odd", tiles.replace("page 76.2 25.4", "page 254.1 1"))
    expect run_command("odd -r 1") == refusal(2, "the picture would be 10 by 0 {limit}")
    expect run_command("odd -r 100000")
      == refusal(2, "the picture would be 1000394 by 3937 {limit}")
  })
}

test "a failure while saving leaves the old picture or the new one" with scenarios {
  with_tool(() => {
    write_file("out", "an older proof")
    check_all_or_nothing("in -r 1 -o out")
  })
}

test "a file with inks gives their proof" with scenarios {
  with_tool(() => {
    write_file("m", ramp())
    expect run_command("m --dpi 254") == CommandResult { stdout: "P6\n1 1\n255\n8-/" }
    write_file("m", covered_tints())
    expect run_command("m --dpi 254") == CommandResult { stdout: "P6\n4 1\n255\n>,#xxxZ^bxxx" }
  })
}

test "a mistake in a file's inks is a mistake in the mesh" with scenarios {
  with_tool(() => {
    write_file("m", "page 0.1 0.1\n{process_inks}\n" + tint("short", "0", "0.1", "100 40 0"))
    expect run_command("m --dpi 254")
      == refusal(1, "m:7: expected `corner X Y` and 4 percentages, one for each ink")

    joined = tint("west", "0", "0.1", "60 0", right_edge: "seam")
      + tint("east", "0.1", "0.2", "0 60", left_edge: "seam")
    write_file("m", "page 0.2 0.1\nink black #231f20\nink key #231f20\n{joined}")
    message =
      "m:21: patches west (line 8) and east share edge seam but disagree on the colors at its ends"
    expect run_command("m --dpi 254") == refusal(1, message)
  })
}

test "a plate is one ink in gray, and is white outside the mesh" with scenarios {
  with_tool(() => {
    write_file("m", ramp())
    expect run_command("m --dpi 254 --plate black") == CommandResult { stdout: "P6\n1 1\n255\nfff" }

    write_file("m", covered_tints())
    for (name, levels) in [("rust", [0, 255, 255, 255]), ("slate", [96, 255, 128, 255])] {
      expect run_command("--plate {name} m --dpi 254 -o out") == CommandResult {}
      expect read_file_bytes("out")
        == concat(["P6\n4 1\n255\n", levels.flat_map(level => [u8(level); 3])])
    }
  })
}

test "a plate that the file doesn't have is refused, and nothing is saved" with scenarios {
  with_tool(() => {
    write_file("m", ramp())
    expect run_command("m --dpi 254 --plate orange -o out")
      == refusal(2, "no ink is named orange, and the file has cyan, magenta, yellow, black")
    expect run_command("in -r 1 --plate cyan -o out")
      == refusal(2, "--plate needs a file with inks")
    expect read_file("out") is none
  })
}

test "pixels over the ink limit are marked and reported, and the picture is still made"
    with scenarios {
  with_tool(() => {
    write_file("m", shadows())
    expect run_command("m --dpi 254 --ink-limit 300 --plate cyan --out p.ppm")
      == refusal(4, "over the ink limit: 2 pixels, up to 340.0%, first in patch deep")
    pixels: List<u8> = [0, 255, 0, 204, 204, 204, 0, 255, 0, 204, 204, 204]
    expect read_file_bytes("p.ppm") == concat(["P6\n4 1\n255\n", pixels])

    expect run_command("m --dpi 254 --ink-limit 310 --out p.ppm")
      == refusal(4, "over the ink limit: 1 pixel, up to 340.0%, first in patch deeper")
    expect run_command("m --dpi 25400 --ink-limit 339 --out p.ppm")
      == refusal(4, "over the ink limit: 10000 pixels, up to 340.0%, first in patch deeper")
    expect run_command("m --dpi 254 --ink-limit 340 --out p.ppm") == CommandResult {}
  })
}

test "ink that's covered, off the page or just at the limit isn't marked" with scenarios {
  with_tool(() => {
    patches = tint("hidden", "0", "0.3", "100 100 100 100")
      + tint("outside", "5", "6", "100 100 100 100")
      + strip("full", ("-1", "99.9 70.1 70 60"), ("1", "33.3 99.9 66.8 100"))
    write_file("m", "page 0.3 0.1\n{process_inks}\n{patches}")
    expect run_command("m --dpi 254 --ink-limit 300 --out p.ppm") == CommandResult {}
    expect run_command("m --dpi 25400 --ink-limit 300 --out p.ppm") == CommandResult {}
    expect run_command("m --dpi 254 --ink-limit 299 --out p.ppm")
      == refusal(4, "over the ink limit: 3 pixels, up to 300.0%, first in patch full")
  })
}

test "the ink limit hides neither a warning nor a failure to write" with scenarios {
  with_tool(() => {
    write_file("m", ramp())
    stderr = "coons: warning: --max-depth 0 left 1 patch coarse, starting with ramp\n"
      + "coons: over the ink limit: 1 pixel, up to 200.0%, first in patch ramp\n"
    expect run_command("m --dpi 254 --ink-limit 199 --max-depth 0 -o out")
      == CommandResult { exit_code: 4, stderr }

    lost = run_command("m --dpi 254 --ink-limit 199 -o no/folder")
    expect lost.exit_code == 3 and not lost.stderr.contains("ink limit")
  })
}

test "an ink limit is from 1 to 800, and needs a file with inks" with scenarios {
  with_tool(() => {
    write_file("m", ramp())
    for limit in ["0", "801", "-1", "300.5", "lots"] {
      expect run_command("m --dpi 254 --ink-limit {limit} -o out").exit_code == 2
    }

    expect run_command("in -r 1 --ink-limit 300 -o out")
      == refusal(2, "--ink-limit needs a file with inks")
    expect read_file("out") is none
    expect run_command("m --dpi 254 --ink-limit 1 -o out").exit_code == 4
    expect run_command("m --dpi 254 --ink-limit 800 -o out").exit_code == 0
  })
}

test "an overprinting patch adds to what's beneath it, and is as usual on bare paper"
    with scenarios {
  with_tool(() => {
    patches = tint("art", "-1", "0.2", "85 15") + tint("shadow overprint", "0.1", "0.3", "0 50")
    write_file("m", "page 0.4 0.1 #787878\n{two_inks}\n{patches}")
    expect run_command("m --dpi 254") == CommandResult { stdout: "P6\n4 1\n255\nXA5@2+Z^bxxx" }
  })
}

test "overprinting patches add in turn, and a later ordinary one replaces them" with scenarios {
  with_tool(() => {
    patches = tint("art", "-1", "1", "20 52")
      + tint("one overprint", "0.1", "0.6", "5 12.25")
      + tint("two overprint", "0.2", "0.7", "0 14.5")
      + tint("label", "0.3", "0.8", "0 60")
    write_file("m", "page 0.4 0.1\n{two_inks}\n{patches}")
    expect run_command("m --dpi 254 --plate slate")
      == CommandResult { stdout: "P6\n4 1\n255\nzzz[[[666fff" }
  })
}

test "the ink limit judges the sums, in which each ink stops at 100" with scenarios {
  with_tool(() => {
    page = "page 0.3 0.1\n{process_inks}\n"
    shadow = tint("shadow overprint", "0.1", "0.2", "0 0 0 90")
    write_file("m", page + tint("art", "-1", "1", "80 70 70 30") + shadow)
    expect run_command("m --dpi 254 --ink-limit 300 --out p.ppm")
      == refusal(4, "over the ink limit: 1 pixel, up to 320.0%, first in patch shadow")

    wide = tint("shadow overprint", "0.1", "2", "0 0 0 90")
    write_file("m", page + tint("art", "-1", "1", "66.67 70.1 63.23 30") + wide)
    expect run_command("m --dpi 254 --ink-limit 300 --plate cyan")
      == CommandResult { stdout: "P6\n3 1\n255\nUUUUUUUUU" }
  })
}

test "a marked pixel belongs to the last patch on it, even one that adds nothing" with scenarios {
  with_tool(() => {
    patches = tint("art", "-1", "1", "80 70")
      + tint("shadow overprint", "-1", "0.2", "0 10")
      + tint("clear overprint", "-1", "0.1", "0 0")
      + tint("last overprint", "0.1", "1", "0 0")
    write_file("m", "page 0.3 0.1\n{two_inks}\n{patches}")
    expect run_command("m --dpi 254 --ink-limit 100 --out p.ppm")
      == refusal(4, "over the ink limit: 3 pixels, up to 160.0%, first in patch clear")
  })
}

test "only the top layer of a fold is added" with scenarios {
  with_tool(() => {
    curl = patch("curl overprint", [
      ("0 -1 0 25", "top 3 -1 3 -1"),
      ("0.1 -1 0 25", "right"),
      ("0.1 1 0 25", "bottom 3 1 3 1"),
      ("0 1 0 25", "left"),
    ])

    write_file("m", "page 0.3 0.1\n{two_inks}\n" + tint("art", "-1", "1", "10 30") + curl)
    expect run_command("m --dpi 254 --plate slate")
      == CommandResult { stdout: "P6\n3 1\n255\nsssssssss" }
  })
}

test "a patch that's named overprint is an ordinary one" with scenarios {
  with_tool(() => {
    patches = tint("art", "-1", "1", "0 60") + tint("overprint", "0.1", "2", "0 55")
    write_file("m", "page 0.2 0.1\n{two_inks}\n{patches}")
    expect run_command("m --dpi 254 --plate slate")
      == CommandResult { stdout: "P6\n2 1\n255\nfffsss" }
  })
}

test "the word without inks, or another in its place, is a mistake in the mesh" with scenarios {
  with_tool(() => {
    patches = tint("art", "-1", "1", "#406080") + tint("shadow overprint", "-2", "2", "#202020")
    write_file("m", "page 0.1 0.1\n{patches}")
    expect run_command("m --dpi 254") == refusal(1, "m:11: `overprint` needs a file with inks")

    shadow = tint("shadow multiply", "-1", "1", "0 50")
    write_file("m", "page 0.1 0.1\n{two_inks}\n{shadow}")
    expect run_command("m --dpi 254") == refusal(1, "m:4: expected `patch NAME`")
  })
}

test "an overprinting patch may touch an ordinary one, but not share an edge" with scenarios {
  with_tool(() => {
    page = "page 0.4 0.1\nink black #000000\n"
    beneath = tint("tint", "-3", "3", "20")
    for (earlier, line) in [(beneath[..], 16), ("", 7)] {
      message =
        "m:{line + 13}: patches west (line {line}) and east share edge seam but only one overprints"
      for (west, east) in [("west overprint", "east"), ("west", "east overprint")] {
        joined = tint(west, "-1", "0.2", "60", right_edge: "seam")
          + tint(east, "0.2", "1", "60", left_edge: "seam")
        write_file("m", page + earlier + joined)
        expect run_command("m --dpi 254 --plate black") == refusal(1, message)
      }
    }

    touching = tint("west overprint", "-1", "0.2", "60") + tint("east", "0.2", "1", "60")
    write_file("m", page + beneath + touching)
    expect run_command("m --dpi 254 --plate black")
      == CommandResult { stdout: "P6\n4 1\n255\n333333ffffff" }
  })
}

test "a sum that's exactly the ink limit isn't marked, whichever corner a patch starts from"
    with scenarios {
  with_tool(() => {
    handles = each("", "15 -3 30 12")
    art = patch("art", [
      ("5 5 100 100 100 0", "a1 {handles}"),
      ("55 5 0 100 100 0", "a2"),
      ("55 35 0 100 100 0", "a3"),
      ("5 35 100 100 100 0", "a4"),
    ])

    shadow = patch(
      "shadow overprint",
      [
        ("5 5 0 0 0 0", "s1 {handles}"),
        ("55 5 0 0 0 100", "s2"),
        ("55 35 0 0 0 100", "s3"),
        ("5 35 0 0 0 0", "s4"),
      ],
      first: each(0..4),
    )

    write_file("m", "page 60 40\n{process_inks}\n{art}{shadow}")
    expect run_command("m --dpi 300 --ink-limit 300 --out p.ppm") == CommandResult {}
    expect run_command("m --dpi 30 --ink-limit 299 --out p.ppm").exit_code == 4
  })
}

test "two blends that total 70% are 77 all over their plate" with scenarios {
  with_tool(() => {
    sides = [("0.7 1 70", "bottom"), ("0 1 0", "left"), ("0 -1 0", "top"), ("0.7 -1 70", "right")]
    shadow = patch("shadow overprint", sides, first: each(0..4))
    art = strip("art", ("0", "70"), ("0.7", "0"))
    write_file("m", "page 0.7 0.1\nink black #000000\n{art}{shadow}")
    expect run_command("m --dpi 254 --plate black --ink-limit 70")
      == CommandResult { stdout: "P6\n7 1\n255\n" + "M".repeat(21) }
  })
}

test "flat tints that total a hundredth too much are marked, even if they share an edge"
    with scenarios {
  with_tool(() => {
    folded = tint("front overprint", "-1", "2", "30", right_edge: "crease")
      + tint("back overprint", "0.1", "2", "30", right_edge: "crease")
    write_file("m", "page 0.3 0.1\nink black #000000\n" + tint("tint", "-3", "3", "0.01") + folded)
    expect run_command("m --dpi 254 --ink-limit 60 --out p.ppm")
      == refusal(4, "over the ink limit: 2 pixels, up to 60.0%, first in patch back")
  })
}

test "the halves of a leaf aren't added to each other at its tips" with scenarios {
  upper = [
    ("5 10 40", "top 20 25 40 19"),
    ("55 10 40", "r1"),
    ("55 10 40", "seam 40 20 20 26"),
    ("5 10 40", "l1"),
  ]
  lower = [
    ("5 10 40", "seam 20 26 40 20"),
    ("55 10 40", "r2"),
    ("55 10 40", "bottom 40 25 20 31"),
    ("5 10 40", "l2"),
  ]
  with_tool(() => expect expect_added_once(upper, lower, "") == "")
}

test "bands that share a curved edge aren't added to each other at a low depth limit"
    with scenarios {
  upper = [
    ("5 10 40", "top 27 28 46 10"),
    ("55 10 40", "r1"),
    ("55 14 40", "seam 50 11 13 35"),
    ("5 14 40", "l1"),
  ]
  lower = [
    ("5 14 40", "seam 13 35 50 11"),
    ("55 14 40", "r2"),
    ("55 18 40", "bottom 28 18 32 41"),
    ("5 18 40", "l2"),
  ]
  warning = "coons: warning: --max-depth 3 left 2 patches coarse, starting with upper\n"
  with_tool(() => expect expect_added_once(upper, lower, "--max-depth 3") == warning)
}

test "a very thin patch isn't added to one that only touches it" with scenarios {
  with_tool(() => {
    hair = tint("hair overprint", "0.149", each("0.151", "0.149"), "20")
    beside = tint("beside overprint", "-1", "0.149", "20")
    patches = tint("tint", "-3", "3", "55") + each(hair + beside, beside + hair)
    write_file("m", "page 0.4 0.1\nink black #000000\n{patches}")
    expect run_command("m --dpi 254 --plate black")
      == CommandResult { stdout: "P6\n4 1\n255\n@@@@@@ssssss" }
  })
}

test "an ordinary patch between two joined overprinting ones covers the earlier one"
    with scenarios {
  with_tool(() => {
    patches = tint("west overprint", "-1", "0.2", "20", right_edge: "seam")
      + tint("label", "-2", "2", "60")
      + tint("east overprint", "0.2", "1", "20", left_edge: "seam")
    write_file("m", "page 0.4 0.1\nink black #000000\n{patches}")
    expect run_command("m --dpi 254 --plate black")
      == CommandResult { stdout: "P6\n4 1\n255\nffffff333333" }
  })
}

test "a patch of no width on a shared edge is added only if it comes before both" with scenarios {
  with_tool(() => {
    west = tint("west overprint", "-1", "0.15", "60", right_edge: "seam")
    east = tint("east overprint", "0.15", "1", "60", left_edge: "seam")
    hair = tint("hair overprint", "0.15", "0.15", "20")
    (patches, middle) =
      each((hair + west + east, "333"), (west + hair + east, "fff"), (west + east + hair, "fff"))
    write_file("m", "page 0.3 0.1\nink black #000000\n{patches}")
    expect run_command("m --dpi 254 --plate black")
      == CommandResult { stdout: "P6\n3 1\n255\nfff{middle}fff" }
  })
}
