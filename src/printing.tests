// Sets up pictures and reads their pixels, for the tests of several modules.
import vectors { Vec2, vec2 }
import ./ink { Ink, InkIndex, Inks }
import ./mesh { Color, Mesh, Patch }
import ./model
import ./picture { Dpi, Picture }
import ./press { Excess, View }
import ./quality { Depth }
import ./reader { Artwork, Page }

// The usual page is 40 mm square, which is two bands high at the usual resolution.
pub const side = 79
const usual_dpi = 50
const pixels_per_millimeter = F64(usual_dpi) / 25.4

pub const cream: Color = 0xf0e6dc
pub const black: Inks = [Ink { name: "black", color: 0 }]
pub const black_and_clear: Inks = [black[0], Ink { name: "clear", color: 0xffffff }]

// All that a picture needs besides its patches. The width and the height are in pixels.
pub data Setup {
  dpi: Dpi = usual_dpi,
  width: Int = side,
  height: Int = side,
  max_depth: Depth = 24,
  paper: Color = mesh.white,
  inks: Inks = [],
}

pub const in_black = Setup { inks: black }
pub const in_black_and_clear = Setup { inks: black_and_clear }

pub fn Setup.picture(self, patches: List<Patch>) -> Picture {
  page = Page {
    width: @width * 25_400_000 / @dpi,
    height: @height * 25_400_000 / @dpi,
    paper: @paper,
  }

  made = Picture(Artwork { page, inks: @inks, mesh: Mesh(patches) }, @dpi, @max_depth)
  expect (made.width, made.height) == (@width, @height)
  made
}

// Three bytes for each pixel. Unless it `may_warn`, no patch may be left coarse.
pub fn bytes_of(page: Picture, view: View = View {}, may_warn: Bool = true) -> List<u8> {
  var ppm = List<u8>()
  findings = page.write_ppm(bytes => ppm.extend(bytes), view)
  expect may_warn or findings.coarse_patches.is_empty()
  copy (ppm.strip_prefix("P6\n{page.width} {page.height}\n255\n") else panic("the header is wrong"))
}

pub fn excess_of(page: Picture, view: View) -> Excess? {
  page.write_ppm(_ => {}, view).excess
}

// Each pixel's level on the first plate, or on the one that's given.
pub fn Setup.plate(self, patches: List<Patch>, plate: InkIndex = 0) -> List<u8> {
  bytes_of(@picture(patches), View { plate }).chunks(3).map(rgb => rgb[0])
}

// A pixel is painted if it's the same on black paper as on white. Otherwise it's none.
pub fn Setup.render(self, patches: List<Patch>, may_warn: Bool = true) -> List<[u8; 3]?> {
  on_black = bytes_of(Setup { ..self, paper: 0 }.picture(patches), may_warn: may_warn)
  on_white = bytes_of(Setup { ..self, paper: mesh.white }.picture(patches), may_warn: may_warn)
  List.filled_by(@width * @height, i => {
    [r, g, b] = on_black[3 * i..3 * i + 3] else panic("a pixel has three bytes")
    if r == on_white[3 * i] { some([r, g, b]) } else { none }
  })
}

// Visits a grid of spots on a patch, on the usual page. Each comes with the pixel that it's in and
// that pixel's center, and the distance between them in pixels.
pub fn for_each_spot(patch: Patch, steps: Int, visit: fn(F64, F64, Int, Vec2<F64>, F64)) {
  for i in 0..=steps {
    for j in 0..=steps {
      (u, v) = (F64(i) / F64(steps), F64(j) / F64(steps))
      at = model.position(patch, u, v) * pixels_per_millimeter
      column = at.x.floor().to_int(0, side - 1) else continue
      row = at.y.floor().to_int(0, side - 1) else continue
      center = vec2(F64(column), F64(row)) + 0.5
      visit(u, v, row * side + column, center / pixels_per_millimeter, (at - center).length())
    }
  }
}

// The pixels are those of the usual page. Returns how many centers were found inside.
pub fn expect_inside_painted(patches: List<Patch>, pixels: List<[u8; 3]?>) -> Int {
  var inside = Set<Int>()
  for patch in patches {
    for_each_spot(patch, 150, (u, v, index, center, _) => {
      if not inside.has(index) and model.spot_at(patch, center, vec2(u, v)) is not none {
        inside.add(index)
      }
    })
  }

  for index in inside { expect pixels[index] is not none }
  inside.size
}
