fn offer(shim: Size?, cost: u32) -> Offer { Offer { shim, cost } }

test "a valve gives up its cheapest offer if that saves another valve more" {
  expect cheapest([[offer(0, 0), offer(1, 1)], [offer(none, 5), offer(0, 1)]], 2) == [1, 1]
}

test "purchases don't compete" {
  expect cheapest([[offer(none, 5)], [offer(none, 5)]], 0) == [0, 0]
}

test "the largest costs can be added up" {
  top = u32.max_value()
  expect cheapest([[offer(0, top), offer(1, top - 1)], [offer(1, top - 2), offer(0, top)]], 2)
    == [0, 0]
}

test "there may be no valves" { expect cheapest([], 3) == [] }
