// A slow and obvious version of the spec, which tries every plan, every closer reading and
// every thickness of an unread shim. It counts in whole nanometers, and calls the program only to
// hand it a sheet.
import random
import ./job { Job }
import ./lengths { Mm, Unit }
import ./sheet

pub const hundredth = 10_000  // of a millimeter
const thou = 25_400           // a thousandth of an inch

// Every length that's drawn is a multiple of this.
const grain = 100

// `unit` is only how the sheet writes it.
pub data Range { low: Int, high: Int, unit: Unit = :mm }

pub data ModelValve {
  clearance: Range,
  shim: Range?,
  is_scrap: Bool = false,
  go: Range,
  no_go: Range,
}

pub data Spare { shim: Range, count: Int = 1 }
pub data ShopLine { sizes: Range, step: Int, error: Range = Range { low: 0, high: 0 } }
pub data Garage { valves: List<ModelValve>, spares: List<Spare>, shop: List<ShopLine> }

// Unsolved valves, purchases and valves disturbed.
pub type Tally = (Int, Int, Int)

pub const no_gain: Tally = (0, 0, 0)

fn hundredths_range(low: Int, high: Int) -> Range {
  Range { low: low * hundredth, high: high * hundredth }
}

// The numbers are close together and round, so that valves often compete for a shim, and gaps often
// touch their limits.
pub fn random_garage(seed: u64, valve_count: Size) -> Garage {
  var rng = random.new(seed), valves = List<ModelValve>(), spares = List<Spare>()
  for _ in 0..valve_count {
    tightest = 10 + 5 * rng.below(2)
    go = 4 + rng.below(20)
    shim = random_shim(edit rng)
    no_go = go + rng.below(7)
    valves.push(ModelValve {
      clearance: hundredths_range(tightest, tightest + 8),
      shim,
      go: hundredths_range(go, go),
      no_go: hundredths_range(no_go, no_go),
    })
  }

  for _ in 0..rng.below(4) { spares.push(Spare { shim: random_shim(edit rng) }) }
  sizes = hundredths_range(260, 260 + 5 * rng.below(8))
  Garage { valves, spares, shop: [ShopLine { sizes, step: 5 * hundredth }] }
}

fn random_shim(edit rng: random.Rng) -> Range {
  low = 262 + rng.below(16)
  hundredths_range(low, if rng.below(4) == 0 { low + 1 } else { low })
}

// This one has inches beside millimeters, gauges that aren't exact, several of a spare, and up to
// three shop lines, which may have `within`.
pub fn mixed_garage(seed: u64, valve_count: Size) -> Garage {
  var rng = random.new(seed), garage = random_garage(~seed, valve_count)
  for edit valve in garage.valves {
    valve.clearance = in_either_unit(edit rng, valve.clearance)
    if valve.shim is some(shim) { valve.shim = in_either_unit(edit rng, shim) }
    valve.go = random_gauge(edit rng, valve.go)
    valve.no_go = random_gauge(edit rng, valve.no_go)
  }

  for edit spare in garage.spares {
    spare = Spare { shim: in_either_unit(edit rng, spare.shim), count: rng.below(4) }
  }

  garage.shop = []
  for _ in 0..=rng.below(3) { garage.shop.push(random_shop_line(edit rng)) }
  garage
}

// Either kind of garage, with some shims unread. Many of those are in valves that are in tolerance.
pub fn partly_read_garage(seed: u64, valve_count: Size) -> Garage {
  var rng = random.new(seed +% 1)
  var garage = if rng.below(2) == 0 {
    random_garage(seed, valve_count)
  } else {
    mixed_garage(seed, valve_count)
  }

  for edit valve in garage.valves {
    if rng.below(5) >= 2 { continue }
    valve.shim = none
    if rng.below(3) > 0 {
      go = valve.clearance.low + hundredth * rng.below(6)
      valve = valve.reading(go, go + hundredth * (1 + rng.below(10)) / 2)
    } else if rng.below(3) == 0 {
      valve = valve.reading(valve.go.low, valve.go.low + hundredth * (7 + rng.below(4)))
    }
  }

  garage
}

// Any kind of garage, with about a third of its shims scrap.
pub fn worn_garage(seed: u64, valve_count: Size) -> Garage {
  var rng = random.new(seed +% 2)
  var garage = match rng.below(4) {
    0 => random_garage(seed, valve_count)
    1 => mixed_garage(seed, valve_count)
    else => partly_read_garage(seed, valve_count)
  }

  for edit valve in garage.valves { valve.is_scrap = rng.below(3) == 0 }
  garage
}

// Few drawn garages could have more scrap left in once their first valve is better known. So this
// finds one, and walks on from it by small changes. It turns back from a garage that couldn't, but
// returns that one too.
pub fn risky_garages(count: Size, is_first_unread: Bool) -> List<Garage> {
  var rng = random.new(2), garages = List<Garage>(), last_risky: Garage? = none
  while garages.size < count {
    other = worn_garage(u64(rng.below(1 << 40)), 4)
    var garage = if last_risky is some(last) { nudged(edit rng, last, other) } else { other }
    if is_first_unread { garage.valves[0].shim = none }
    if garage.is_risky() { last_risky = garage }
    if last_risky is not none { garages.push(garage) }
  }

  garages
}

// Moves one length a little, or takes one part from another garage.
fn nudged(edit rng: random.Rng, take garage: Garage, other: Garage) -> Garage {
  shift = [-2, -1, 1, 2][rng.below(4)] * hundredth / 2
  edit valve = garage.valves[rng.below(garage.valves.size)]
  match rng.below(8) {
    0 | 1 => valve.go = valve.go.moved(shift)
    2 | 3 => valve.no_go = valve.no_go.moved(shift)
    4 => valve.shim = valve.shim?.moved(shift)
    5 => valve = other.valves[0]
    6 => garage.spares = other.spares
    else => garage.shop = other.shop
  }

  garage
}

fn Range.moved(self, shift: Int) -> Range {
  if @low + shift < 0 { self } else { Range { low: @low + shift, high: @high + shift } }
}

// Whether more scrap is left in after one of a few narrow readings of the first valve, or one of a
// few thicknesses if its shim is unread.
fn Garage.is_risky(self) -> Bool {
  (valve, ((unsolved, _, _), scrap)) = (@valves[0], @best_outcome())
  if scrap == unsolved or (valve.shim is none and not valve.is_good()) { return false }
  var probes = List<ModelValve>()
  if valve.shim is none {
    for thickness in 255..285 {
      probes.push(ModelValve { ..valve, shim: hundredths_range(thickness, thickness) })
    }
  } else {
    for low in valve.go.low..valve.no_go.high by hundredth {
      probes.push(valve.reading(low, low + grain))
    }
  }

  probes.any(probe => @with_valve(0, probe).best_outcome().1 > scrap)
}

// A third of the time, this rounds both ends down to half a thou.
fn in_either_unit(edit rng: random.Rng, range: Range) -> Range {
  if rng.below(3) > 0 { return range }
  half = thou / 2
  Range { low: range.low / half * half, high: range.high / half * half, unit: :inch }
}

fn random_gauge(edit rng: random.Rng, exact: Range) -> Range {
  gauge = in_either_unit(edit rng, exact)
  if rng.below(3) > 0 { return gauge }
  doubt = if gauge.unit is :inch { thou / 2 } else { hundredth / 2 }
  Range { ..gauge, low: gauge.low - doubt, high: gauge.high + doubt }
}

fn random_shop_line(edit rng: random.Rng) -> ShopLine {
  first = 250 + rng.below(20)
  sizes = in_either_unit(edit rng, hundredths_range(first, first + rng.below(30)))
  step = if sizes.unit is :inch { thou * (1 + rng.below(3)) } else { 25_000 * (1 + rng.below(4)) }
  error = hundredth / 2 * rng.below(5)
  ShopLine { sizes, step, error: in_either_unit(edit rng, Range { low: error, high: error }) }
}

pub fn ModelValve.gap(self) -> Range { Range { low: @go.low, high: @no_go.high } }

// The same valve, after exact gauges have put its gap from `low` to `high`.
fn ModelValve.reading(self, low: Int, high: Int) -> ModelValve {
  ModelValve { ..self, go: Range { low, high: low }, no_go: Range { low: high, high } }
}

fn ModelValve.permits(self, gap: Int) -> Bool { @clearance.low <= gap <= @clearance.high }

pub fn ModelValve.is_good(self) -> Bool {
  not @is_scrap and @go.low < @no_go.high and @permits(@go.low) and @permits(@no_go.high)
}

// An unread shim stays where it is.
fn ModelValve.is_good_with(self, shim: Range?) -> Bool {
  (some(own), some(other)) = (@shim, shim) else return false
  for gap in [@go.low, @no_go.high] {
    for removed in [own.low, own.high] {
      for fitted in [other.low, other.high] {
        if not @permits(gap + removed - fitted) { return false }
      }
    }
  }

  @go.low < @no_go.high
}

// Every physical shim, beginning with those in the valves. One that's scrap is no use to another.
fn Garage.shims(self) -> List<Range?> {
  var shims = @valves.map(valve => if valve.is_scrap { none } else { valve.shim })
  for spare in @spares { shims.grow_by(spare.count, spare.shim) }
  shims
}

fn Garage.on_sale(self) -> List<Range> {
  var shims = List<Range>()
  for line in @shop {
    for size in line.sizes.low..=line.sizes.high by line.step {
      shims.push(Range { low: size - line.error.low, high: size + line.error.low })
    }
  }

  shims
}

// Whether the shop would have a safe size, if a valve's unread shim was exactly this thick.
pub fn Garage.has_size_if_read(self, at: Size, thickness: Int) -> Bool {
  valve = ModelValve { ..@valves[at], shim: Range { low: thickness, high: thickness } }
  @on_sale().any(shim => valve.is_good_with(shim))
}

// Whether some size on sale would be safe in a valve, if it was just what's marked on it.
pub fn Garage.has_marked_size(self, at: Size) -> Bool {
  @on_sale().any(shim => {
    size = (shim.low + shim.high) / 2
    @valves[at].is_good_with(Range { low: size, high: size })
  })
}

// Whether a valve's range of changes is narrower than the step plus twice the `within` on every
// shop line, or than 0.05mm if there's none.
pub fn Garage.is_too_rough(self, at: Size) -> Bool {
  valve = @valves[at]
  width = (valve.clearance.high - valve.clearance.low) - (valve.no_go.high - valve.go.low)
  if @shop.is_empty() { return width < 5 * hundredth }
  @shop.all(line => width < line.step + 2 * line.error.low)
}

// The fewest unsolved valves, then the fewest purchases, then the fewest valves disturbed.
pub fn Garage.best_score(self) -> Tally { @best_outcome().0 }

// The best score, and the fewest scrap shims that a plan with that score leaves in.
pub fn Garage.best_outcome(self) -> (Tally, Int) {
  @outcomes(@shims(), @on_sale(), 0, []).min() else panic("doing nothing is a plan")
}

// The outcome of every way to deal with the valves from `at` on, without the shims in `taken`.
fn Garage.outcomes(
  self,
  shims: [Range?],
  on_sale: [Range],
  at: Int,
  taken: List<Int>,
) -> List<(Tally, Int)> {
  valve = @valves.get(at) else return [((0, 0, 0), 0)]
  var outcomes = List<(Tally, Int)>()
  for number, shim in shims {
    if taken.has(number) or (number != at and not valve.is_good_with(shim)) { continue }
    rest = @outcomes(shims, on_sale, at + 1, taken + [number])
    for ((unsolved, bought, disturbed), scrap) in rest {
      outcomes.push(
        if number != at {
          ((unsolved, bought, disturbed + 1), scrap)
        } else if valve.is_good() {
          ((unsolved, bought, disturbed), scrap)
        } else {
          ((unsolved + 1, bought, disturbed), if valve.is_scrap { scrap + 1 } else { scrap })
        }
      )
    }
  }

  if on_sale.any(shim => valve.is_good_with(shim)) {
    for ((unsolved, bought, disturbed), scrap) in @outcomes(shims, on_sale, at + 1, taken) {
      outcomes.push(((unsolved, bought + 1, disturbed + 1), scrap))
    }
  }

  outcomes
}

// What it would gain if a new reading put one valve's gap from `low` to `high`.
pub fn Garage.gain_if(self, at: Size, low: Int, high: Int) -> Tally {
  @gain_with(at, @valves[at].reading(low, high))
}

// What it would gain if a valve's unread shim turned out to be exactly this thick.
pub fn Garage.gain_if_read(self, at: Size, thickness: Int) -> Tally {
  @gain_with(at, ModelValve { ..@valves[at], shim: Range { low: thickness, high: thickness } })
}

fn Garage.with_valve(self, at: Size, valve: ModelValve) -> Garage {
  var changed = copy self
  changed.valves[at] = valve
  changed
}

// How far the first count to change would fall, if one valve turned out to be like this. The other
// counts are 0.
fn Garage.gain_with(self, at: Size, valve: ModelValve) -> Tally {
  (now, later) = (@best_score(), @with_valve(at, valve).best_score())
  falls = [(now.0 - later.0, 0, 0), (0, now.1 - later.1, 0), (0, 0, now.2 - later.2)]
  falls.first_where(fall => fall != no_gain) else no_gain
}

// The most that any reading inside a valve's gap gains, and the width of the widest that gains it.
// That's 0 if the gauges give no range.
pub fn Garage.best_reading(self, at: Size) -> (Tally, Int) {
  var best = (no_gain, 0)
  edges = @edges(at)
  for index, high in edges {
    for low in edges[..index] { best = max(best, (@gain_if(at, low, high), high - low)) }
  }

  best
}

// How many scrap shims the plan leaves in, for every reading from `low` to `high`.
pub fn Garage.scrap_left_by_readings(self, at: Size, low: Int, high: Int) -> List<Int> {
  edges = [low] + @edges(at).filter(edge => low < edge < high) + [high]
  var counts = List<Int>()
  for index, to in edges {
    for from in edges[..index] {
      counts.push(@with_valve(at, @valves[at].reading(from, to)).best_outcome().1)
    }
  }

  counts
}

// The same for every exact thickness of a valve's unread shim, from `low` to `high`.
pub fn Garage.scrap_left_by_thicknesses(self, at: Size, low: Int, high: Int) -> List<Int> {
  shims = @shims().filter_map(shim => shim) + @on_sale()
  var counts = List<Int>(), suited_before = List<Bool>()
  for thickness in low..=high by grain / 10 {
    own = Range { low: thickness, high: thickness }
    valve = ModelValve { ..@valves[at], shim: own }
    suited =
      shims.map(shim => valve.is_good_with(shim)) + @valves.map(other => other.is_good_with(own))
    if suited != suited_before { counts.push(@with_valve(at, valve).best_outcome().1) }
    suited_before = suited
  }

  counts
}

// The ends of a valve's gap, and each width between them at which anything starts or stops suiting
// it. They're found by walking across the gap, a grain at a time.
fn Garage.edges(self, at: Size) -> List<Int> {
  gap = @valves[at].gap()
  shims = @shims().filter_map(shim => shim) + @on_sale()
  var edges = List<Int>(), suited_before = List<Bool>()
  for width in gap.low..gap.high by grain {
    valve = @valves[at].reading(width, width + grain)
    suited = shims.map(shim => valve.is_good_with(shim)) + [valve.is_good()]
    if suited != suited_before { edges.push(width) }
    suited_before = suited
  }

  edges + [gap.high]
}

// The most that any exact thickness of a valve's unread shim gains, and the ends of each range that
// gains it. It walks over all that a drawn valve could use, by half a grain so as to see the space
// between two ranges, and plans again wherever anything starts or stops suiting a valve.
pub fn Garage.best_thicknesses(self, at: Size) -> (Tally, List<(Int, Int)>) {
  shims = @shims().filter_map(shim => shim) + @on_sale()
  var stretches = List<(Tally, Int, Int)>(), suited_before = List<Bool>()
  for thickness in 235 * hundredth..305 * hundredth by grain / 2 {
    own = Range { low: thickness, high: thickness }
    valve = ModelValve { ..@valves[at], shim: own }
    suited =
      shims.map(shim => valve.is_good_with(shim)) + @valves.map(other => other.is_good_with(own))
    if suited != suited_before {
      gain = @gain_with(at, valve)
      if stretches.last()?.0 != gain { stretches.push((gain, thickness, thickness)) }
    }

    stretches[stretches.size - 1].2 = thickness
    suited_before = suited
  }

  best = stretches.map(stretch => stretch.0).max() else panic("some thickness was tried")
  (best, stretches.filter(stretch => stretch.0 == best).map(((_, low, high)) => (low, high)))
}

pub fn hundredths(count: Int) -> Mm { Mm.units(count * 10_000_000) }

pub fn nanometers(length: Mm) -> Int { length.units / 1000 }

fn number_text(length: Int, unit: Unit) -> Text {
  match unit {
    :mm => "{length / 1_000_000}.{(length % 1_000_000).zero_pad(6)}"
    :inch => "0.{(length * 10 / thou).zero_pad(4)}"
  }
}

fn Range.text(self) -> Text {
  high = if @low == @high { "" } else { "-{number_text(@high, @unit)}" }
  "{number_text(@low, @unit)}{high}{if @unit is :inch { "in" } else { "mm" }}"
}

// The same garage, as the program reads it from a sheet. The valves are v0, v1 and so on.
pub fn Garage.job(self) -> Job {
  if @valves.is_empty() { return Job { valves: [], spares: [], shop: [] } }

  var text = ""
  for at, valve in @valves {
    text.add("clearance c{at} {valve.clearance.text()}\n")
    text.add("valve v{at} c{at} shim {valve.shim?.text() else "?"} ")
    if valve.is_scrap { text.add("scrap ") }
    text.add("go {valve.go.text()} no-go {valve.no_go.text()}\n")
  }

  for spare in @spares { text.add("spares {spare.shim.text()} x{spare.count}\n") }
  for line in @shop {
    step = Range { ..line.sizes, low: line.step, high: line.step }
    error = if line.error.low == 0 { "" } else { " within {line.error.text()}" }
    text.add("shop {line.sizes.text()} step {step.text()}{error}\n")
  }

  sheet.read(text)
}
