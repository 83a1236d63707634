// All that the mechanic entered, what can be done at each valve, and what makes one plan better
// than another.
import ./matching { Offer }
import ./shop { NewShim, Sizes }
import ./valve { Shim, Valve }

// With any more, the cost of an unsolved valve wouldn't fit in the u32 that the matching takes.
pub const max_valves = 65_534

// Every physical shim has a number. Those in the engine have their valves' numbers, and the spares
// come after them.
pub data Job { valves: List<Valve>, spares: List<Shim>, shop: List<Sizes> }
  where valves.size <= max_valves

pub fn Job.shim_count(self) -> Size { @valves.size + @spares.size }

// A shim that could go in another valve. It's none if it hasn't been read, or is scrap.
pub fn Job.shim(self, number: Size) -> read Shim? {
  require number < @shim_count()

  if number >= @valves.size { return @spares[number - @valves.size] }
  if @valves[number].is_scrap { return none }
  try @valves[number].shim
}

pub type Choice =
  | keep         // The valve is good as it is.
  | reuse(Size)  // Fit a spare, or a shim from another valve.
  | buy(NewShim)
  | unsolved  // The shim stays, though it's scrap or the gap isn't known to be in tolerance.

// The number of the shim that a valve ends up with, unless it's a new one.
pub fn Choice.shim(self, valve: Size) -> Size? {
  match self {
    :keep | :unsolved => valve
    :reuse(shim) => shim
    :buy(_) => none
  }
}

// Purchases all count the same and compete for nothing, so in a plan any one can stand for another.
pub spec fn is_like(a: Choice, b: Choice) -> Bool { a == b or (a is :buy(_) and b is :buy(_)) }

pub spec fn is_on(menu: [Choice], choice: Choice) -> Bool {
  any listed in menu { is_like(listed, choice) }
}

pub spec fn Job.allows(self, at: Int, choice: Choice) -> Bool {
  0 <= at < @valves.size and match choice {
    :keep => @valves[at].is_good()
    :unsolved => not @valves[at].is_good()
    :reuse(number) => number != at
      and number < @shim_count()
      and @shim(number) is some(shim)
      and @valves[at].accepts(shim.thickness.span())
    :buy(shim) => shop.is_sold(@shop, shim) and @valves[at].accepts(shim.thickness())
  }
}

// Whether no safe purchase leaves the gap nearer the middle of its clearance than this one, or as
// near with a thinner shim.
pub spec fn Job.is_best_buy(self, at: Int, shim: NewShim) -> Bool {
  every other: NewShim {
    if @allows(at, :buy(other)) {
      (@valves[at].off_middle(shim.size), shim.size)
        <= (@valves[at].off_middle(other.size), other.size)
    }
  }
}

// Everything that can be done at one valve. Purchases all count the same, so only the best is
// listed.
pub fn Job.choices(self, at: Size) -> List<Choice> {
  require at < @valves.size
  claim every choice in result { @allows(at, choice) }
  claim every choice in result {
    if choice is :buy(shim) { @is_best_buy(at, shim) }
  }

  claim every choice: Choice {
    if @allows(at, choice) { is_on(result, choice) }
  }

  valve = @valves[at]
  var choices: List<Choice> = [if valve.is_good() { :keep } else { :unsolved }]
  needed = valve.needs() else return choices
  for number in 0..@shim_count() {
    // The shims that are passed over are unread, scrap or unsafe.
    invariant every done in 0..number {
      if @allows(at, :reuse(done)) { choices.has(:reuse(done)) }
    }

    invariant every choice in choices { @allows(at, choice) and choice is not :buy(_) }

    shim = @shim(number) else continue
    if number != at and needed.contains(shim.thickness.span()) { choices.push(:reuse(number)) }
  }

  if shop.best_within(@shop, needed) is some(shim) {
    // The middle of the needed range is what leaves the gap in the middle of its clearance.
    prove @is_best_buy(at, shim)
    choices.push(:buy(shim))
  }

  choices
}

// Each valve's menu, which is the list of its choices.
pub fn Job.menus(self) -> List<List<Choice>> { List.filled_by(@valves.size, at => @choices(at)) }

// One purchase costs more than disturbing every valve, and one unsolved valve costs more than
// buying a shim for every valve. So the cheapest plan is the one with the best Score.
pub fn Job.cost(self, choice: Choice) -> u32 {
  count = @valves.size
  match choice {
    :keep => 0
    :reuse(_) => 1
    :buy(_) => u32(count + 2)
    :unsolved => u32((count + 1) * (count + 1))
  }
}

pub fn Job.offers(self, at: Size, choices: [Choice]) -> List<Offer> {
  choices.map(choice => Offer {
    shim: choice.shim(at),
    cost: @cost(choice),
    keeps_scrap: choice is :unsolved and @valves[at].is_scrap,
  })
}

// Scores compare by their fields, in order, and the lower one is better.
pub data Score { unsolved: Int, purchases: Int, disturbed: Int }

Score is Ordered

pub fn score(choices: [Choice]) -> Score {
  Score {
    unsolved: choices.count(choice => choice is :unsolved),
    purchases: choices.count(choice => choice is :buy(_)),
    disturbed: choices.count(choice => choice is :reuse(_) | :buy(_)),
  }
}

// How much better one score is than another, as the mechanic is told it. Only the first count that
// changes is given, so the others are 0. Gains compare by their fields, in order.
pub data Gain { solved: Int = 0, purchases: Int = 0, swaps: Int = 0 }

Gain is Ordered

pub fn gain(before: Score, after: Score) -> Gain {
  if after.unsolved != before.unsolved {
    Gain { solved: before.unsolved - after.unsolved }
  } else if after.purchases != before.purchases {
    Gain { purchases: before.purchases - after.purchases }
  } else {
    Gain { swaps: before.disturbed - after.disturbed }
  }
}
