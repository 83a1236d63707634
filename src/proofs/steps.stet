// Why a shop line's sizes can be dealt with by their numbers of steps from the thinnest.
part of shop

spec fn Sizes.last_step(self) -> Int { (@thickest.units - @thinnest.units) / @step.units }

// Whether the size that's `count` steps up replaces a shim of this thickness.
spec fn Sizes.step_replaces(self, count: Int, own: Mm, changes: Span) -> Bool {
  size = @thinnest.units + @step.units * count
  0 <= count <= @last_step()
    and own.units + changes.low.units <= size - @error.units
    and size + @error.units <= own.units + changes.high.units
}

proof fn every_step_is_sold(sizes: Sizes, count: Int, own: Mm, changes: Span) {
  require sizes.step_replaces(count, own, changes)
  claim sizes.can_replace(own, changes)

  shim = NewShim { size: sizes.thinnest + sizes.step * count, error: sizes.error, unit: sizes.unit }
  prove sizes.has(shim) and replaces(shim.thickness(), own, changes)
}

proof fn sizes_are_steps(sizes: Sizes, changes: Span) {
  claim every own: Mm {
    sizes.can_replace(own, changes) == any count: Int { sizes.step_replaces(count, own, changes) }
  } by {
    prove every count: Int {
      if sizes.step_replaces(count, own, changes) { sizes.can_replace(own, changes) }
    } by {
      every_step_is_sold(sizes, count, own, changes)
    }

    prove every shim: NewShim {
      if sizes.has(shim) and replaces(shim.thickness(), own, changes) {
        sizes.step_replaces(
          (shim.size.units - sizes.thinnest.units) / sizes.step.units,
          own,
          changes,
        )
      }
    }
  }
}

// The first size that's thick enough is less than a step too thick.
proof fn fine_line_leaves_no_hole(sizes: Sizes, changes: Span) {
  require sizes.step + sizes.error * 2 <= changes.high - changes.low
  claim sizes.leaves_no_hole(changes)

  prove every own: Mm {
    if sizes.thinnest <= own + changes.low and own + changes.high <= sizes.thickest {
      sizes.can_replace(own, changes)
    }
  } by {
    least = own.units + changes.low.units + sizes.error.units - sizes.thinnest.units
    every_step_is_sold(sizes, least.ceil_div(sizes.step.units), own, changes)
  }
}
