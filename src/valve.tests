import ./lengths { exactly }
import ./samples { measured, unread }

test "the gap is between the closest gauges, in whatever order they were tried" {
  valve = Valve {
    ..measured(2.75, 0, 0),
    go: [exactly(0.05), exactly(0.1), exactly(0.08)],
    no_go: [exactly(0.2), exactly(0.13), exactly(0.15)],
  }

  expect valve.gap() == :between(Measurement { low: 0.1, high: 0.13 })
}

test "a valve whose gauges give no range accepts no shim, not even its own" {
  good = measured(2.75, 0.13, 0.15)
  (valve, gap) = each(
    (Valve { ..good, go: [] }, Gap.nothing_went_in),
    (Valve { ..good, no_go: [] }, Gap.everything_went_in),
    (measured(2.75, 0.15, 0.13), Gap.contradictory),
    (measured(2.75, 0.15, 0.15), Gap.contradictory),
  )

  expect valve.gap() == gap
  expect not valve.is_in_tolerance() and not valve.accepts(Span { low: 2.75, high: 2.75 })
}

test "a gap may touch the limits, but not cross them" {
  expect measured(2.75, 0.1, 0.2).is_in_tolerance()
  expect not measured(2.75, 0.099999999, 0.15).is_in_tolerance()
  expect not measured(2.75, 0.15, 0.200000001).is_in_tolerance()
}

test "a tight valve needs a thinner shim" {
  valve = measured(2.75, 0.05, 0.08)
  expect valve.needs() == Span { low: 2.63, high: 2.7 }
  expect valve.accepts(Span { low: 2.63, high: 2.7 })
  expect not valve.accepts(Span { low: 2.695, high: 2.705 })
  expect valve.gap_with(Span { low: 2.645, high: 2.655 }) == Span { low: 0.145, high: 0.185 }
}

test "doubt about a shim only counts if it comes out" {
  shim = Shim { thickness: Measurement { low: 2.7, high: 2.8 } }
  valve = Valve { ..measured(0, 0.13, 0.15), shim }
  expect valve.is_in_tolerance() and valve.needs() is none
}

test "the change that a gap needs is known without its shim" {
  expect unread(0.05, 0.08).changes() == Span { low: -0.12, high: -0.05 }
  expect unread(0.25, 0.35).changes() == Span { low: 0.15, high: 0.15 }
  expect unread(0.25, 0.350000001).changes() is none
}
