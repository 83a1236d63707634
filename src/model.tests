// A slow and obvious version of the spec, which tries every plan. It counts in whole hundredths of
// a millimeter, and calls none of the program's code.
import random
import ./job { Job }
import ./lengths { Measurement, Mm }
import ./shop { Sizes }
import ./valve { Shim, Valve }

pub data Range { low: Int, high: Int }
pub data ModelValve { clearance: Range, shim: Range, gap: Range }
pub data Garage { valves: List<ModelValve>, spares: List<Range>, last_size_sold: Int }

const first_size_sold = 260
const size_step = 5

// The numbers are close together, so that valves often compete for a shim.
pub fn random_garage(seed: u64, valve_count: Size) -> Garage {
  var rng = random.new(seed), valves = List<ModelValve>(), spares = List<Range>()
  for _ in 0..valve_count {
    tightest = 10 + 5 * rng.below(2)
    go = 4 + rng.below(20)
    valves.push(ModelValve {
      clearance: Range { low: tightest, high: tightest + 8 },
      shim: random_shim(edit rng),
      gap: Range { low: go, high: go + rng.below(7) },
    })
  }

  for _ in 0..rng.below(4) { spares.push(random_shim(edit rng)) }
  Garage { valves, spares, last_size_sold: first_size_sold + size_step * rng.below(8) }
}

fn random_shim(edit rng: random.Rng) -> Range {
  low = 262 + rng.below(16)
  Range { low, high: if rng.below(4) == 0 { low + 1 } else { low } }
}

fn ModelValve.permits(self, gap: Int) -> Bool { @clearance.low <= gap <= @clearance.high }

fn ModelValve.is_good(self) -> Bool {
  @gap.low < @gap.high and @permits(@gap.low) and @permits(@gap.high)
}

fn ModelValve.is_good_with(self, other: Range) -> Bool {
  for gap in @gap.low..=@gap.high {
    for removed in @shim.low..=@shim.high {
      for fitted in other.low..=other.high {
        if not @permits(gap + removed - fitted) { return false }
      }
    }
  }

  @gap.low < @gap.high
}

// The fewest unsolved valves, then the fewest purchases, then the fewest valves disturbed.
pub fn Garage.best_score(self) -> (Int, Int, Int) {
  @scores(0, []).min() else panic("doing nothing is a plan")
}

// The score of every way to deal with the valves from `at` on, without the shims in `taken`.
fn Garage.scores(self, at: Int, taken: List<Int>) -> List<(Int, Int, Int)> {
  valve = @valves.get(at) else return [(0, 0, 0)]
  var scores = List<(Int, Int, Int)>()
  for number, shim in @valves.map(other => other.shim) + @spares {
    if taken.has(number) or (number != at and not valve.is_good_with(shim)) { continue }
    for (unsolved, bought, disturbed) in @scores(at + 1, taken + [number]) {
      scores.push(
        if number != at {
          (unsolved, bought, disturbed + 1)
        } else if valve.is_good() {
          (unsolved, bought, disturbed)
        } else {
          (unsolved + 1, bought, disturbed)
        }
      )
    }
  }

  for size in first_size_sold..=@last_size_sold by size_step {
    if not valve.is_good_with(Range { low: size, high: size }) { continue }
    for (unsolved, bought, disturbed) in @scores(at + 1, taken) {
      scores.push((unsolved, bought + 1, disturbed + 1))
    }

    break
  }

  scores
}

pub fn hundredths(count: Int) -> Mm { Mm.units(count * 10_000_000) }

fn measurement(low: Int, high: Int) -> Measurement {
  Measurement { low: hundredths(low), high: hundredths(high) }
}

// The same garage, as the program takes it.
pub fn Garage.job(self) -> Job {
  valves = @valves.map(valve => Valve {
    clearance: measurement(valve.clearance.low, valve.clearance.high),
    shim: Shim { thickness: measurement(valve.shim.low, valve.shim.high) },
    go: [measurement(valve.gap.low, valve.gap.low)],
    no_go: [measurement(valve.gap.high, valve.gap.high)],
  })

  sizes = Sizes {
    thinnest: hundredths(first_size_sold),
    thickest: hundredths(@last_size_sold),
    step: hundredths(size_step),
  }

  spares = @spares.map(spare => Shim { thickness: measurement(spare.low, spare.high) })
  Job { valves, spares, shop: [sizes] }
}
