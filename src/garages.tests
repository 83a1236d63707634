// Draws garages for the tests that compare the program with the model.
import random
import ./model { Garage, ModelValve, Range, ShopLine, Spare, grain, hundredth, thou }

pub type Kind = plain | mixed | partly_read | worn

pub fn garage_of(kind: Kind, seed: u64, valve_count: Size) -> Garage {
  match kind {
    :plain => random_garage(seed, valve_count)
    :mixed => mixed_garage(seed, valve_count)
    :partly_read => partly_read_garage(seed, valve_count)
    :worn => worn_garage(seed, valve_count)
  }
}

fn hundredths_range(low: Int, high: Int) -> Range {
  Range { low: low * hundredth, high: high * hundredth }
}

// The numbers are close together and round, so that valves often compete for a shim, and gaps often
// touch their limits.
pub fn random_garage(seed: u64, valve_count: Size) -> Garage {
  var rng = random.new(seed), valves = List<ModelValve>(), spares = List<Spare>()
  for _ in 0..valve_count {
    tightest = 10 + 5 * rng.below(2)
    go = 4 + rng.below(20)
    shim = random_shim(edit rng)
    no_go = go + rng.below(7)
    valves.push(ModelValve {
      clearance: hundredths_range(tightest, tightest + 8),
      shim,
      go: hundredths_range(go, go),
      no_go: hundredths_range(no_go, no_go),
    })
  }

  for _ in 0..rng.below(4) { spares.push(Spare { shim: random_shim(edit rng) }) }
  sizes = hundredths_range(260, 260 + 5 * rng.below(8))
  Garage { valves, spares, shop: [ShopLine { sizes, step: 5 * hundredth }] }
}

fn random_shim(edit rng: random.Rng) -> Range {
  low = 262 + rng.below(16)
  hundredths_range(low, if rng.below(4) == 0 { low + 1 } else { low })
}

// This one has inches beside millimeters, gauges that aren't exact, several of a spare, and up to
// three shop lines, which may have `within`.
pub fn mixed_garage(seed: u64, valve_count: Size) -> Garage {
  var rng = random.new(seed), garage = random_garage(~seed, valve_count)
  for edit valve in garage.valves {
    valve.clearance = in_either_unit(edit rng, valve.clearance)
    if valve.shim is some(shim) { valve.shim = in_either_unit(edit rng, shim) }
    valve.go = random_gauge(edit rng, valve.go)
    valve.no_go = random_gauge(edit rng, valve.no_go)
  }

  for edit spare in garage.spares {
    spare = Spare { shim: in_either_unit(edit rng, spare.shim), count: rng.below(4) }
  }

  garage.shop = []
  for _ in 0..=rng.below(3) { garage.shop.push(random_shop_line(edit rng)) }
  garage
}

// Either kind of garage, with some shims unread. Many of those are in valves that are in tolerance.
pub fn partly_read_garage(seed: u64, valve_count: Size) -> Garage {
  var rng = random.new(seed +% 1)
  var garage = if rng.below(2) == 0 {
    random_garage(seed, valve_count)
  } else {
    mixed_garage(seed, valve_count)
  }

  for edit valve in garage.valves {
    if rng.below(5) >= 2 { continue }
    valve.shim = none
    if rng.below(3) > 0 {
      go = valve.clearance.low + hundredth * rng.below(6)
      valve = valve.reading(go, go + hundredth * (1 + rng.below(10)) / 2)
    } else if rng.below(3) == 0 {
      valve = valve.reading(valve.go.low, valve.go.low + hundredth * (7 + rng.below(4)))
    }
  }

  garage
}

// Any kind of garage, with about a third of its shims scrap.
pub fn worn_garage(seed: u64, valve_count: Size) -> Garage {
  var rng = random.new(seed +% 2)
  var garage = match rng.below(4) {
    0 => random_garage(seed, valve_count)
    1 => mixed_garage(seed, valve_count)
    else => partly_read_garage(seed, valve_count)
  }

  for edit valve in garage.valves { valve.is_scrap = rng.below(3) == 0 }
  garage
}

// Few drawn garages could have more scrap left in once their first valve is better known. So this
// finds one, and walks on from it by small changes. It turns back from a garage that couldn't, but
// returns that one too.
pub fn risky_garages(count: Size, is_first_unread: Bool) -> List<Garage> {
  var rng = random.new(2), garages = List<Garage>(), last_risky: Garage? = none
  while garages.size < count {
    other = worn_garage(u64(rng.below(1 << 40)), 4)
    var garage = if last_risky is some(last) { nudged(edit rng, last, other) } else { other }
    if is_first_unread { garage.valves[0].shim = none }
    if garage.is_risky() { last_risky = garage }
    if last_risky is not none { garages.push(garage) }
  }

  garages
}

// Moves one length a little, or takes one part from another garage.
fn nudged(edit rng: random.Rng, take garage: Garage, other: Garage) -> Garage {
  shift = [-2, -1, 1, 2][rng.below(4)] * hundredth / 2
  edit valve = garage.valves[rng.below(garage.valves.size)]
  match rng.below(8) {
    0 | 1 => valve.go = valve.go.moved(shift)
    2 | 3 => valve.no_go = valve.no_go.moved(shift)
    4 => valve.shim = valve.shim?.moved(shift)
    5 => valve = other.valves[0]
    6 => garage.spares = other.spares
    else => garage.shop = other.shop
  }

  garage
}

fn Range.moved(self, shift: Int) -> Range {
  if @low + shift < 0 { self } else { Range { low: @low + shift, high: @high + shift } }
}

// Whether more scrap is left in after one of a few narrow readings of the first valve, or one of a
// few thicknesses if its shim is unread.
fn Garage.is_risky(self) -> Bool {
  (valve, now) = (@valves[0], @best_outcome())
  (unsolved, _, _) = now.score
  if now.scrap_left == unsolved or (valve.shim is none and not valve.is_good()) { return false }
  var probes = List<ModelValve>()
  if valve.shim is none {
    for thickness in 255..285 {
      probes.push(ModelValve { ..valve, shim: hundredths_range(thickness, thickness) })
    }
  } else {
    for low in valve.go.low..valve.no_go.high by hundredth {
      probes.push(valve.reading(low, low + grain))
    }
  }

  probes.any(probe => @with_valve(0, probe).best_outcome().scrap_left > now.scrap_left)
}

// A third of the time, this rounds both ends down to half a thou.
fn in_either_unit(edit rng: random.Rng, range: Range) -> Range {
  if rng.below(3) > 0 { return range }
  half = thou / 2
  Range { low: range.low / half * half, high: range.high / half * half, unit: :inch }
}

fn random_gauge(edit rng: random.Rng, exact: Range) -> Range {
  gauge = in_either_unit(edit rng, exact)
  if rng.below(3) > 0 { return gauge }
  doubt = if gauge.unit is :inch { thou / 2 } else { hundredth / 2 }
  Range { ..gauge, low: gauge.low - doubt, high: gauge.high + doubt }
}

fn random_shop_line(edit rng: random.Rng) -> ShopLine {
  first = 250 + rng.below(20)
  sizes = in_either_unit(edit rng, hundredths_range(first, first + rng.below(30)))
  step = if sizes.unit is :inch { thou * (1 + rng.below(3)) } else { 25_000 * (1 + rng.below(4)) }
  error = hundredth / 2 * rng.below(5)
  ShopLine { sizes, step, error: in_either_unit(edit rng, Range { low: error, high: error }) }
}
