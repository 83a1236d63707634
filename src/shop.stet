// The shims that can be bought.
part proofs/steps

import ./lengths { Length, Mm, Span, Unit, covers, exactly }

// Shims that are sold in even steps, from `thinnest` up to at most `thickest`. Each is within
// `error` of the size that's marked on it.
pub data Sizes {
  thinnest: Length,
  thickest: Length,
  step: Length,
  error: Length = 0,
  unit: Unit = :mm,
} where error < thinnest <= thickest, step > 0

// What's taken to be on sale if the sheet doesn't say.
pub const usual_sizes = Sizes { thinnest: 0.05, thickest: 1000, step: 0.05 }

pub data NewShim { size: Length, error: Length = 0, unit: Unit = :mm }

pub fn NewShim.thickness(self) -> Span { Span { low: @size - @error, high: @size + @error } }

pub spec fn Sizes.has(self, shim: NewShim) -> Bool {
  @thinnest <= shim.size <= @thickest
    and (shim.size.units - @thinnest.units) % @step.units == 0
    and shim.error == @error
    and shim.unit == @unit
}

pub spec fn is_sold(shop: [Sizes], shim: NewShim) -> Bool {
  any sizes in shop { sizes.has(shim) }
}

// How far a size is from the middle of a range, in the smallest units and doubled.
pub spec fn distance(size: Length, needed: Span) -> Int {
  (2 * size.units - needed.low.units - needed.high.units).abs()
}

// Whether `shim` is at least as near to the middle as `other`, and no thicker if they tie.
pub spec fn is_preferred(shim: NewShim, other: NewShim, needed: Span) -> Bool {
  (distance(shim.size, needed), shim.size) <= (distance(other.size, needed), other.size)
}

// Whether asking for this shim by its size alone could get one that's further from that size.
pub fn has_rougher_twin(shop: [Sizes], shim: NewShim) -> Bool {
  claim every twin: NewShim {
    if is_sold(shop, twin) and twin.size == shim.size and twin.error > shim.error { result }
  }

  shop.any(sizes => sizes.error > shim.error and sizes.has_size_in(exactly(shim.size).span()))
}

// How far a size is from the middle of a range, doubled so that it's exact.
fn off_center(size: Length, needed: Span) -> Mm { (size * 2 - needed.low - needed.high).abs() }

// The shim that's nearest to the middle of `needed`, if it's sure to lie inside.
fn Sizes.best_within(self, needed: Span) -> NewShim? {
  claim if result is some(shim) { @has(shim) and needed.contains(shim.thickness()) }
  claim every shim: NewShim {
    if @has(shim) and needed.contains(shim.thickness()) {
      result is some(best) and is_preferred(best, shim, needed)
    }
  }

  last = (@thickest - @thinnest).units / @step.units
  middle = (needed.low + needed.high).units / 2
  below = (middle - @thinnest.units).floor_div(@step.units).clamp(0, last)
  thinner = @thinnest + @step * below
  thicker = @thinnest + @step * min(below + 1, last)
  size = if off_center(thicker, needed) < off_center(thinner, needed) { thicker } else { thinner }

  shim = NewShim { size, error: @error, unit: @unit }
  if needed.contains(shim.thickness()) { shim } else { none }
}

// Chooses a shim that's sure to lie in `needed`, as near to its middle as the shop allows. A tie
// goes to the thinner one, since a tight valve does more harm than a loose one.
pub fn best_within(shop: [Sizes], needed: Span) -> NewShim? {
  claim if result is some(shim) { is_sold(shop, shim) and needed.contains(shim.thickness()) }
  claim every shim: NewShim {
    if is_sold(shop, shim) and needed.contains(shim.thickness()) {
      result is some(best) and is_preferred(best, shim, needed)
    }
  }

  shop
    .filter_map(sizes => sizes.best_within(needed))
    .min_by(shim => (off_center(shim.size, needed), shim.size))
}

// Whether the size that's marked on some shim is in a range, even if the shim itself might not be.
pub fn has_size_in(shop: [Sizes], range: Span) -> Bool {
  claim result == any shim: NewShim { is_sold(shop, shim) and range.low <= shim.size <= range.high }

  shop.any(sizes => sizes.has_size_in(range))
}

fn Sizes.has_size_in(self, range: Span) -> Bool {
  claim result == any shim: NewShim { @has(shim) and range.low <= shim.size <= range.high }

  exact = Sizes { ..self, error: 0 }
  shim = exact.best_within(range) else return false
  prove @has(NewShim { ..shim, error: @error })
  true
}

// Whether a shim is sure to be thicker than `own` by one of `changes`.
pub spec fn replaces(shim: Span, own: Mm, changes: Span) -> Bool {
  own + changes.low <= shim.low and shim.high <= own + changes.high
}

// The thicknesses within `range` that this shim replaces.
pub fn replaceable_by(shim: Span, range: Span, changes: Span) -> Span? {
  claim every own: Mm {
    (result is some(part) and part.low <= own <= part.high)
      == (range.low <= own <= range.high and replaces(shim, own, changes))
  }

  range.part(shim.high - changes.high, shim.low - changes.low)
}

pub spec fn Sizes.can_replace(self, own: Mm, changes: Span) -> Bool {
  any shim: NewShim { @has(shim) and replaces(shim.thickness(), own, changes) }
}

// Whether this line can replace every thickness, as far as its sizes go.
pub spec fn Sizes.leaves_no_hole(self, changes: Span) -> Bool {
  every own: Mm {
    if @thinnest <= own + changes.low and own + changes.high <= @thickest {
      @can_replace(own, changes)
    }
  }
}

// Whether a thickness could fall between two sizes on every line, so that none is sure to be
// thicker by one of `changes`. It ignores where the sizes end.
pub fn is_too_coarse(shop: [Sizes], changes: Span) -> Bool {
  claim result or any sizes in shop { sizes.leaves_no_hole(changes) }

  prove every sizes in shop {
    if sizes.step + sizes.error * 2 <= changes.high - changes.low { sizes.leaves_no_hole(changes) }
  } by {
    fine_line_leaves_no_hole(sizes, changes)
  }

  shop.all(sizes => changes.high - changes.low < sizes.step + sizes.error * 2)
}

// The thicknesses within `range` that have a replacement on this line: a shim that's sure to be
// thicker by one of `changes`.
pub fn Sizes.replaceable(self, range: Span, changes: Span) -> List<Span> {
  claim every own: Mm {
    covers(result, own) == (range.low <= own <= range.high and @can_replace(own, changes))
  }

  proof sizes_are_steps(self, changes)

  // A size replaces the thicknesses from `size + below` to `size + above`.
  (below, above) = (@error - changes.high, -@error - changes.low)
  if below > above { return [] }

  // If each size takes over from the one before, there's no need to visit them, however many.
  last = (@thickest - @thinnest).units / @step.units
  if @step <= above - below {
    prove every own: Mm {
      if @thinnest + below <= own <= @thinnest + @step * last + above {
        @step_replaces(
          min((own.units - below.units - @thinnest.units) / @step.units, last),
          own,
          changes,
        )
      }
    }

    run = range.part(@thinnest + below, @thinnest + @step * last + above) else return []
    return [run]
  }

  from = max((range.low - above - @thinnest).units.ceil_div(@step.units), 0)
  to = min((range.high - below - @thinnest).units.floor_div(@step.units), last)
  var parts = List<Span>()
  for count in from..to + 1 {
    invariant every own: Mm {
      covers(parts, own)
        == (range.low <= own <= range.high
          and any done: Int { done < count and @step_replaces(done, own, changes) })
    }

    size = @thinnest + @step * count
    prove every own: Mm {
      @step_replaces(count, own, changes) == (size + below <= own <= size + above)
    }

    if range.part(size + below, size + above) is some(part) { parts.push(part) }
  }

  parts
}
