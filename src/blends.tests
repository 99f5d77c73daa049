// Blends that make an even sum come out even.
import random
import ./ink { Ink }
import ./mesh { Corner, Patch, Place }
import ./press { View }
import ./printing { Setup, black_and_clear, excess_of, in_black, side }
import ./samples { relabeled, tile }

// Makes several copies of some shapes, which share out 70% of each of two inks at every corner. The
// first copy has `more` hundredths of the second ink on top of that, and a solid third.
fn even_copies(shapes: List<Patch>, count: Int, more: Int, edit rng: random.Rng) -> List<Patch> {
  var shares = Map<(Place, Int), List<Int>>(), patches = List<Patch>()
  for index in 0..count {
    for shape in relabeled(shapes, _ => "{index}") {
      var patch = Patch { ..samples.restarted(shape, edit rng), overprints: index > 0 }
      for edit own in patch.sides {
        own.corner = Corner { place: own.corner.place }
        for i in 0..2 {
          cuts = shares.get_or_insert((own.corner.place, i), random_cuts(count, edit rng))
          own.corner.mix[i] = u16(cuts[index + 1] - cuts[index])
        }

        if index == 0 {
          own.corner.mix[1] += u16(more)
          own.corner.mix[2] = 10_000
        }
      }

      patches.push(patch)
    }
  }

  patches
}

// Cuts 70% into parts, which are often all or none of it.
fn random_cuts(parts: Int, edit rng: random.Rng) -> List<Int> {
  cuts = List.filled_by(parts - 1, _ => [0, 7000, rng.below(7000), rng.below(7000)][rng.below(4)])
  (cuts + [0, 7000]).sorted()
}

// Tiles across the page, in any order. Their ink rises from 0, or falls from `first`.
fn cut_ramp(first: Int, label: Str, edit rng: random.Rng) -> List<Patch> {
  cuts = (List.filled_by(rng.below(12), _ => rng.below(400)) + [0, 400]).sorted()
  var tiles = List.filled_by(cuts.size - 1, i => {
    var patch = tile("{label} {i}", cuts[i], -10, cuts[i + 1], 410)
    patch.sides[3].edge_name = "{label} {i - 1} 1"
    for edit own in patch.sides {
      own.corner.mix[0] = u16((first - 15 * own.corner.place.x / 100_000).abs())
    }

    samples.restarted(patch, edit rng)
  })

  rng.shuffle(edit tiles)
  tiles
}

// 70% is halfway between two levels, so the least bit more shows on its plate. A center that's just
// outside the outline may be reached by only the later copies, so the varnish tells which to judge.
test "blends with one outline and an even sum are even, and are marked only if that's over" {
  set_time_limit(120s)
  var rng = random.new(each(0..10))
  more = each(0, 1)
  patches = even_copies(samples.random_grid(edit rng), 2 + rng.below(2), more, edit rng)
  setup = Setup { inks: black_and_clear + [Ink { name: "varnish", color: 0xffffff }] }
  varnish = setup.plate(patches, 2)
  for at, level in setup.plate(patches) {
    expect level == 77 or (level > 77 and varnish[at] == 255)
  }

  excess = excess_of(setup.picture(patches), View { ink_limit: 240 })
  expect (excess?.pixels else 0) == more * varnish.count(level => level == 0)
}

test "blends with an even sum are even wherever each is cut into patches" {
  set_time_limit(120s)
  var rng = random.new(each(0..20))
  shadow = cut_ramp(7000, "shadow", edit rng).map(patch => Patch { ..patch, overprints: true })
  expect in_black.plate(cut_ramp(0, "art", edit rng) + shadow).all(level => level == 77)
}

// The tip is a collapsed edge with different percentages at its ends, and it's just beside a
// center.
test "blends with an even sum are even at the tip of a leaf too" {
  var rng = random.new(each(0..10))
  leaf = samples.random_strips([3_000_000], true, edit rng)
  tip = leaf[0].sides.map(own => own.corner.place).min() else panic("there are four corners")
  [shape] = samples.moved(leaf, at => Place {
    x: at.x - tip.x + 1_798_000,
    y: at.y - tip.y + 20_066_000,
  }) else panic("there's one")

  var art = shape, shadow = Patch { ..relabeled([shape], _ => "shadow")[0], overprints: true }
  for i in 0..4 {
    art.sides[i].corner.mix[0] = u16(rng.below(7001))
    shadow.sides[i].corner.mix[0] = 7000 - art.sides[i].corner.mix[0]
  }

  expect in_black.plate([art, samples.restarted(shadow, edit rng)])[39 * side + 3] == 77
}
