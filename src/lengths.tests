// These tests call the real Python.

test "each way to write a length is read exactly" {
  expect Lengths.read("2.75mm") == Measurement { low: 2.75, high: 2.75 }
  expect Lengths.read("0.11-0.20mm") == Measurement { low: 0.11, high: 0.2 }
  expect Lengths.read(each("2.75+-0.005mm", "2.75±.005mm"))
    == Measurement { low: 2.745, high: 2.755 }
  expect Lengths.read(".004in") == Measurement { low: 0.1016, high: 0.1016, unit: :inch }
  expect Lengths.read("0.1+-0.0005in") == Measurement { low: 2.5273, high: 2.5527, unit: :inch }
  expect Lengths.read("0-1000mm") == Measurement { low: 0, high: 1000 }
  expect Lengths.read("0.5{"0".repeat(100)}mm") == Measurement { low: 0.5, high: 0.5 }
}

test "what isn't a length is refused" {
  text = each("", "mm", "-1mm", "1e2mm", "NaNmm", "1_0mm", "2,75mm", "1.mm", "1cm", "٣mm", "1mm\n")
  expect Lengths.read(text) fails :not_a_length
}

test "a length that can't be held exactly is refused, and not rounded" {
  expect Lengths.read("2.75") fails :no_unit
  expect Lengths.read("0.20-0.11mm") fails :backward
  expect Lengths.read("0.1+-0.2mm") fails :out_of_range
  expect Lengths.read("40in") fails :out_of_range
  expect Lengths.read("{"9".repeat(5000)}mm") fails :out_of_range
  expect Lengths.read("0.000000001in") fails :too_fine
  expect Lengths.read("0.1{"0".repeat(100)}1mm") fails :too_fine
}

test "inches agree with whole-number arithmetic" (hundred_millionths: u16, whole: u8) {
  inches = Int(whole % 39)
  mm = Mm.units((inches * 100_000_000 + Int(hundred_millionths)) * 254)
  text = "{inches}.{Int(hundred_millionths).zero_pad(8)}in"
  expect Lengths.read(text) == Measurement { low: mm, high: mm, unit: :inch }
}

test "a range is only rounded if it doesn't come out even" {
  expect Lengths.show(Span { low: 2.7, high: 2.7 }, :mm, :outward) == "2.70mm"
  expect Lengths.show(Span { low: 0, high: 100 }, :mm, :outward) == "0.00-100.00mm"
  expect Lengths.show(Span { low: 0.1016, high: 0.13 }, :mm, :inward) == "0.1016-0.1300mm"
  expect Lengths.show(Span { low: 0.1016, high: 0.127 }, :inch, :inward) == "0.004-0.005in"
  expect Lengths.show(Span { low: 2.54635, high: 2.54635 }, :inch, :inward) == "0.10025in"
  expect Lengths.show(Span { low: 0.1, high: 0.2 }, :inch, :outward) == "0.0039-0.0079in"
  expect Lengths.show(Span { low: 0.1, high: 0.2 }, :inch, :inward) == "0.0040-0.0078in"
}

test "a range that's too narrow to round inward stays in millimeters" {
  expect Lengths.show(Span { low: 0.1, high: 0.1 }, :inch, :inward) == "0.10mm"
  expect Lengths.show(Span { low: 0.1, high: 0.103 }, :inch, :inward) == "0.100-0.103mm"
}

test "rounding outward loses no length, and rounding inward adds none" (
  start: u32,
  width: u32,
  unit: Unit,
) {
  span = Span { low: Mm.units(start), high: Mm.units(Int(start) + width) }
  wide = Lengths.read(Lengths.show(span, unit, :outward))
  narrow = Lengths.read(Lengths.show(span, unit, :inward))
  expect wide.low <= span.low <= narrow.low and narrow.high <= span.high <= wide.high

  // Neither moves an end by as much as a ten-thousandth of an inch.
  expect span.low - wide.low < 0.00254 and wide.high - span.high < 0.00254
  expect narrow.low - span.low < 0.00254 and span.high - narrow.high < 0.00254
}

test "a range as it's shown only differs if it was rounded to inches" {
  span = Span { low: 0.1, high: 0.2 }
  expect Lengths.as_shown(span, :inch, :inward) == Span { low: 0.1016, high: 0.19812 }
  expect Lengths.as_shown(span, :mm, :inward) == span

  unrounded = each(Span { low: 0.1, high: 0.103 }, Span { low: 0, high: 990.6 })
  expect Lengths.as_shown(unrounded, :inch, :inward) == unrounded
}

test "a range as it's shown has just the lengths that its text names" (
  start: u32,
  width: u32,
  unit: Unit,
  rounding: Rounding,
) {
  // Ends that are multiples of 127 come out even in inches, and aren't rounded.
  scale = each(1, 127)
  span = Span { low: Mm.units(Int(start) * scale), high: Mm.units(Int(start) * scale + width) }
  expect Lengths.as_shown(span, unit, rounding)
    == Lengths.read(Lengths.show(span, unit, rounding)).span()
}

test "ranges that touch or overlap are merged, and others aren't" {
  spans = [(5, 6), (1, 2), (2, 2), (8, 8), (2, 3), (4, 7)].map(((low, high)) => {
    Span { low: Mm.units(low), high: Mm.units(high) }
  })

  expect merged(spans).map(span => (span.low.units, span.high.units)) == [(1, 3), (4, 7), (8, 8)]
}
