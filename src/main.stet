import cli
import io
import system
import ./ink { Inks, Limit }
import ./picture { Dpi, Findings, Picture }
import ./press { View }
import ./quality { Depth }
import ./reader { Artwork }

// Renders a gradient mesh of Coons patches as a PPM picture.
data Options {
  file: cli.File,
  dpi: Dpi,               // the resolution, in pixels per inch
  out: cli.File?,         // save the picture here, and don't print it
  max_depth: Depth = 24,  // split a patch at most N levels deep
  plate: Text?,           // give this ink alone, in gray
  ink_limit: Limit?,      // paint green where the inks total more than N percent
}

Options is cli.Cli {
  file as "FILE", dpi as "-r --dpi", out as "-o --out", plate as "--plate NAME"
}

table Problem  | exit_code: u8 {
  bad_mesh     | 1
  cannot_start | 2
  lost_output  | 3
  too_much_ink | 4
}

type Failure { problem: Problem, message: Text }

fn read_artwork(options: Options) -> Artwork {
  text = io.read_text(options.file.path()) catch e {
    problem: Problem = if e.reason is :not_utf8 { :bad_mesh } else { :cannot_start }
    fail Failure { problem, message: "{e}" }
  }

  reader.parse(text) catch e {
    fail Failure { problem: :bad_mesh, message: "{options.file.text()}:{e.line}: {e.message}" }
  }
}

fn choose_view(options: Options, inks: Inks) -> View {
  if inks.is_empty() and (options.plate is not none or options.ink_limit is not none) {
    option = if options.plate is none { "--ink-limit" } else { "--plate" }
    fail Failure { problem: :cannot_start, message: "{option} needs a file with inks" }
  }

  name = options.plate else return View { ink_limit: options.ink_limit }
  plate = inks.find_where(own => own.name == name) else {
    names = inks.map(own => copy own.name).join(", ")
    fail Failure {
      problem: :cannot_start,
      message: "no ink is named {name}, and the file has {names}",
    }
  }

  View { plate, ink_limit: options.ink_limit }
}

fn run(options: Options) {
  artwork = read_artwork(options)
  view = choose_view(options, artwork.inks)
  page = Picture(artwork, options.dpi, options.max_depth) catch size {
    message = "the picture would be {size.width} by {size.height} pixels, "
      + "and each side must be from 1 to {picture.max_side}"
    fail Failure { problem: :cannot_start, message }
  }

  findings = write(page, view, options) catch io.Error(e) {
    fail Failure { problem: :lost_output, message: "couldn't write the picture: {e}" }
  }

  if findings.coarse_patches is [first, ..] {
    name = artwork.mesh.patches[first].name
    count = findings.coarse_patches.size.with_noun("patch", "patches")
    io.print_error(
      "coons: warning: --max-depth {options.max_depth} left {count} coarse, starting with {name}"
    )
  }

  if findings.excess is some(excess) {
    noun = if excess.pixels == 1 { "pixel" } else { "pixels" }  // `with_noun` would add commas.
    name = artwork.mesh.patches[excess.first_patch].name
    message =
      "over the ink limit: {excess.pixels} {noun}, up to {ink.percent_text(excess.highest)}, "
        + "first in patch {name}"
    fail Failure { problem: :too_much_ink, message }
  }
}

fn write(page: Picture, view: View, options: Options) -> Findings {
  if options.out is some(out) and io.is_same_file(options.file.path(), out.path()) {
    fail Failure { problem: :cannot_start, message: "--out would overwrite the mesh" }
  }

  var findings = Findings {}
  io.save_or_print(options.out?.path(), add => findings = page.write_ppm(add, view))
  findings
}

fn main() -> u8 {
  options = cli.read<Options>("coons") catch e { return cli.report(e) }
  run(options) catch failure {
    return io.report(failure.problem.exit_code, "coons: {system.unquoted_line(failure.message)}")
  }

  0
}
