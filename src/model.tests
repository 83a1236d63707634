// A slow and obvious version of the spec, which tries every plan, every closer reading and
// every thickness of an unread shim. It counts in whole nanometers, and calls none of the program.
// garages.tests draws its inputs, and model_sheet.tests hands the same ones to the program.
import ./lengths { Unit }

pub const hundredth = 10_000  // of a millimeter
pub const thou = 25_400       // a thousandth of an inch

// Every length that's drawn is a multiple of this.
pub const grain = 100

// `unit` is only how the sheet writes it.
pub data Range { low: Int, high: Int, unit: Unit = :mm }

pub data ModelValve {
  clearance: Range,
  shim: Range?,
  is_scrap: Bool = false,
  go: Range,
  no_go: Range,
}

pub data Spare { shim: Range, count: Int = 1 }
pub data ShopLine { sizes: Range, step: Int, error: Range = Range { low: 0, high: 0 } }
pub data Garage { valves: List<ModelValve>, spares: List<Spare>, shop: List<ShopLine> }

// Unsolved valves, purchases and valves disturbed.
pub type Tally = (Int, Int, Int)

pub const no_gain: Tally = (0, 0, 0)

// A plan's score, and how many scrap shims it leaves in. The lower one is better.
pub data Outcome { score: Tally, scrap_left: Int }

Outcome is Ordered

// What a closer reading gains, and how wide it is.
pub data Reading { gain: Tally, width: Int }

Reading is Ordered

pub fn ModelValve.gap(self) -> Range { Range { low: @go.low, high: @no_go.high } }

// The same valve, after exact gauges have put its gap from `low` to `high`.
pub fn ModelValve.reading(self, low: Int, high: Int) -> ModelValve {
  ModelValve { ..self, go: Range { low, high: low }, no_go: Range { low: high, high } }
}

// The same valve, after its unread shim has turned out to be exactly this thick.
fn ModelValve.read_as(self, thickness: Int) -> ModelValve {
  ModelValve { ..self, shim: Range { low: thickness, high: thickness } }
}

fn ModelValve.permits(self, gap: Int) -> Bool { @clearance.low <= gap <= @clearance.high }

pub fn ModelValve.is_good(self) -> Bool {
  not @is_scrap and @go.low < @no_go.high and @permits(@go.low) and @permits(@no_go.high)
}

// An unread shim stays where it is.
fn ModelValve.is_good_with(self, shim: Range?) -> Bool {
  (some(own), some(other)) = (@shim, shim) else return false
  for gap in [@go.low, @no_go.high] {
    for removed in [own.low, own.high] {
      for fitted in [other.low, other.high] {
        if not @permits(gap + removed - fitted) { return false }
      }
    }
  }

  @go.low < @no_go.high
}

// Every physical shim, beginning with those in the valves. One that's scrap is no use to another.
fn Garage.shims(self) -> List<Range?> {
  var shims = @valves.map(valve => if valve.is_scrap { none } else { valve.shim })
  for spare in @spares { shims.grow_by(spare.count, spare.shim) }
  shims
}

fn Garage.on_sale(self) -> List<Range> {
  var shims = List<Range>()
  for line in @shop {
    for size in line.sizes.low..=line.sizes.high by line.step {
      shims.push(Range { low: size - line.error.low, high: size + line.error.low })
    }
  }

  shims
}

// Every shim that could go in some valve, whether it's in the garage or on sale.
fn Garage.usable_shims(self) -> List<Range> { @shims().filter_map(shim => shim) + @on_sale() }

// Whether the shop would have a safe size, if a valve's unread shim was exactly this thick.
pub fn Garage.has_size_if_read(self, at: Size, thickness: Int) -> Bool {
  valve = @valves[at].read_as(thickness)
  @on_sale().any(shim => valve.is_good_with(shim))
}

// Whether some size on sale would be safe in a valve, if it was just what's marked on it.
pub fn Garage.has_marked_size(self, at: Size) -> Bool {
  @on_sale().any(shim => {
    size = (shim.low + shim.high) / 2
    @valves[at].is_good_with(Range { low: size, high: size })
  })
}

// Whether a valve's range of changes is narrower than the step plus twice the `within` on every
// shop line, or than 0.05mm if there's none.
pub fn Garage.is_too_rough(self, at: Size) -> Bool {
  valve = @valves[at]
  width = (valve.clearance.high - valve.clearance.low) - (valve.no_go.high - valve.go.low)
  if @shop.is_empty() { return width < 5 * hundredth }
  @shop.all(line => width < line.step + 2 * line.error.low)
}

// The fewest unsolved valves, then the fewest purchases, then the fewest valves disturbed.
pub fn Garage.best_score(self) -> Tally { @best_outcome().score }

// The best score, and the fewest scrap shims that a plan with that score leaves in.
pub fn Garage.best_outcome(self) -> Outcome {
  @outcomes(@shims(), @on_sale(), 0, []).min() else panic("doing nothing is a plan")
}

// The outcome of every way to deal with the valves from `at` on, without the shims in `taken`.
fn Garage.outcomes(
  self,
  shims: [Range?],
  on_sale: [Range],
  at: Int,
  taken: List<Int>,
) -> List<Outcome> {
  valve = @valves.get(at) else return [Outcome { score: (0, 0, 0), scrap_left: 0 }]
  var outcomes = List<Outcome>()
  for number, shim in shims {
    if taken.has(number) or (number != at and not valve.is_good_with(shim)) { continue }
    for rest in @outcomes(shims, on_sale, at + 1, taken + [number]) {
      (unsolved, bought, disturbed) = rest.score
      outcomes.push(
        if number != at {
          Outcome { ..rest, score: (unsolved, bought, disturbed + 1) }
        } else if valve.is_good() {
          rest
        } else {
          scrap_left = rest.scrap_left + if valve.is_scrap { 1 } else { 0 }
          Outcome { score: (unsolved + 1, bought, disturbed), scrap_left }
        }
      )
    }
  }

  if on_sale.any(shim => valve.is_good_with(shim)) {
    for rest in @outcomes(shims, on_sale, at + 1, taken) {
      (unsolved, bought, disturbed) = rest.score
      outcomes.push(Outcome { ..rest, score: (unsolved, bought + 1, disturbed + 1) })
    }
  }

  outcomes
}

// What it would gain if a new reading put one valve's gap from `low` to `high`.
pub fn Garage.gain_if(self, at: Size, low: Int, high: Int) -> Tally {
  @gain_with(at, @valves[at].reading(low, high))
}

// What it would gain if a valve's unread shim turned out to be exactly this thick.
pub fn Garage.gain_if_read(self, at: Size, thickness: Int) -> Tally {
  @gain_with(at, @valves[at].read_as(thickness))
}

pub fn Garage.with_valve(self, at: Size, valve: ModelValve) -> Garage {
  var changed = copy self
  changed.valves[at] = valve
  changed
}

// How far the first count to change would fall, if one valve turned out to be like this. The other
// counts are 0.
fn Garage.gain_with(self, at: Size, valve: ModelValve) -> Tally {
  (now, later) = (@best_score(), @with_valve(at, valve).best_score())
  falls = [(now.0 - later.0, 0, 0), (0, now.1 - later.1, 0), (0, 0, now.2 - later.2)]
  falls.first_where(fall => fall != no_gain) else no_gain
}

// The most that any reading inside a valve's gap gains, and the width of the widest that gains it.
// That's 0 if the gauges give no range.
pub fn Garage.best_reading(self, at: Size) -> Reading {
  var best = Reading { gain: no_gain, width: 0 }
  edges = @edges(at)
  for index, high in edges {
    for low in edges[..index] {
      best = max(best, Reading { gain: @gain_if(at, low, high), width: high - low })
    }
  }

  best
}

// How many scrap shims the plan leaves in, for every reading from `low` to `high`.
pub fn Garage.scrap_left_by_readings(self, at: Size, low: Int, high: Int) -> List<Int> {
  edges = [low] + @edges(at).filter(edge => low < edge < high) + [high]
  var counts = List<Int>()
  for index, to in edges {
    for from in edges[..index] {
      counts.push(@with_valve(at, @valves[at].reading(from, to)).best_outcome().scrap_left)
    }
  }

  counts
}

// The ends of a valve's gap, and each width between them at which anything starts or stops suiting
// it. They're found by walking across the gap, a grain at a time.
fn Garage.edges(self, at: Size) -> List<Int> {
  gap = @valves[at].gap()
  shims = @usable_shims()
  var edges = List<Int>(), suited_before = List<Bool>()
  for width in gap.low..gap.high by grain {
    valve = @valves[at].reading(width, width + grain)
    suited = shims.map(shim => valve.is_good_with(shim)) + [valve.is_good()]
    if suited != suited_before { edges.push(width) }
    suited_before = suited
  }

  edges + [gap.high]
}

// How many scrap shims the plan leaves in, for every exact thickness of a valve's unread shim from
// `low` to `high`.
pub fn Garage.scrap_left_by_thicknesses(self, at: Size, low: Int, high: Int) -> List<Int> {
  @stretches(at, low, high).map(stretch => {
    @with_valve(at, @valves[at].read_as(stretch.low)).best_outcome().scrap_left
  })
}

// The most that any exact thickness of a valve's unread shim gains, and the ends of each range that
// gains it. It tries all that a drawn valve could use.
pub fn Garage.best_thicknesses(self, at: Size) -> (Tally, List<(Int, Int)>) {
  stretches = @stretches(at, 235 * hundredth, 305 * hundredth)
  gains = stretches.map(stretch => @gain_if_read(at, stretch.low))
  best = gains.max() else panic("some thickness was tried")
  var ranges = List<(Int, Int)>()
  for index, stretch in stretches {
    if gains[index] != best { continue }
    if gains.get(index - 1) == best and ranges.pop() is some((low, _)) {
      ranges.push((low, stretch.high))
    } else {
      ranges.push((stretch.low, stretch.high))
    }
  }

  (best, ranges)
}

// Cuts the thicknesses of a valve's unread shim, from `low` to `high`, wherever anything starts or
// stops suiting a valve. So one plan does for each stretch.
//
// That only happens at a whole grain, so the walk stops at each one, and halfway to the next so as
// to see the space between two ranges. It also stops at `low` and `high`, which needn't be whole
// grains if they were rounded to inches.
fn Garage.stretches(self, at: Size, low: Int, high: Int) -> List<Range> {
  (shims, step) = (@usable_shims(), grain / 2)
  var stretches = List<Range>(), suited_before = List<Bool>()
  for count in low / step..=high.ceil_div(step) {
    thickness = (count * step).clamp(low, high)
    valve = @valves[at].read_as(thickness)
    suited = shims.map(shim => valve.is_good_with(shim))
      + @valves.map(other => other.is_good_with(valve.shim))
    if suited != suited_before { stretches.push(Range { low: thickness, high: thickness }) }
    stretches[stretches.size - 1].high = thickness
    suited_before = suited
  }

  stretches
}
