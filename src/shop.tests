const kit = Sizes { thinnest: 1.2, thickest: 3.5, step: 0.05 }

fn size_for(shop: [Sizes], low: Length, high: Length) -> Length? {
  best_within(shop, Span { low, high })?.size
}

test "the size nearest the middle is bought, and the thinner of two that tie" {
  expect size_for([kit], 2.64, 2.75) == 2.7
  expect size_for([kit], 2.6, 2.74) == 2.65
  expect size_for([kit], 2.6, 2.75) == 2.65
  expect size_for([kit], 2.7, 2.7) == 2.7
}

test "nothing is bought between the steps or beyond the ends" {
  expect size_for([kit], 2.61, 2.64) is none
  expect size_for([kit], 0, 1.19) is none and size_for([kit], 0, 1.2) == 1.2
  expect size_for([kit], 3.51, 9) is none and size_for([kit], 3.5, 9) == 3.5
  expect size_for([Sizes { ..kit, thickest: 3.54 }], 3.51, 9) is none
  expect size_for([], 0, 9) is none
}

test "a new shim's error has to fit too" {
  shop = [Sizes { ..kit, error: 0.005 }]
  expect size_for(shop, 2.645, 2.655) == 2.65 and size_for(shop, 2.646, 2.7) is none
}

test "the best of several shop lines is chosen" {
  expect size_for([kit, Sizes { ..kit, thinnest: 1.225 }], 2.6, 2.75) == 2.675
}

type Small = Int where 1 <= it <= 40

test "it agrees with trying every size" (
  thinnest: Small,
  extent: Small,
  step: Small,
  low: Small,
  width: Small,
) {
  thickest = thinnest + extent - 1
  high = low + width - 1
  var expected: Int? = none
  for size in thinnest..=thickest by step {
    if size < low or size > high { continue }
    if expected is some(best) and (2 * best - low - high).abs() <= (2 * size - low - high).abs() {
      continue
    }

    expected = size
  }

  sizes = Sizes { thinnest: Mm.units(thinnest), thickest: Mm.units(thickest), step: Mm.units(step) }
  expect size_for([sizes], Mm.units(low), Mm.units(high))?.units == expected
}

test "a thickness is replaceable just if the shop has a shim for it" (numbers: [u8; 8]) {
  [first, extent, step, error, low, width, change, slack] = numbers
  sizes = Sizes {
    thinnest: Mm.units(10 + first % 20),
    thickest: Mm.units(10 + first % 20 + extent % 30),
    step: Mm.units(1 + step % 8),
    error: Mm.units(error % 3),
  }

  range = Span { low: Mm.units(low % 30), high: Mm.units(low % 30 + width % 40) }
  least = Int(change % 10) - 8
  changes = Span { low: Mm.units(least), high: Mm.units(least + slack % 10) }
  parts = sizes.replaceable(range, changes)
  for units in 0..80 {
    own = Span { low: Mm.units(units), high: Mm.units(units) }
    needed = Span { low: own.low + changes.low, high: own.high + changes.high }
    expect parts.any(part => part.contains(own))
      == (range.contains(own) and sizes.best_within(needed) is not none)
  }
}

test "the finest shop replaces one range of thicknesses" {
  sizes = Sizes { thinnest: 1, thickest: 1000, step: 0.000000001 }
  expect sizes.replaceable(Span { low: 0, high: 900 }, Span { low: -0.01, high: 0.02 })
    == [Span { low: 0.98, high: 900 }]
}
