// What the gauges say about a valve's gap, and which shims would put it in tolerance.
//
// The gap and the shim share a fixed space, so a shim that's thinner by some amount leaves a gap
// that's wider by the same amount.
import ./lengths { Length, Measurement, Mm, Span }

// `label` is the thickness as the mechanic wrote it, which is how he'll recognize the shim.
pub data Shim { thickness: Measurement, label: Text = "" }

pub data Valve {
  name: Text = "",
  clearance: Measurement,
  shim: Shim?,               // none if it hasn't been read
  is_scrap: Bool = false,    // whether that shim is finished
  go: List<Measurement>,     // the gauges that went into the gap
  no_go: List<Measurement>,  // and those that didn't
}

pub type Gap =
  | between(Measurement)  // in the unit of the thickest gauge that went in
  | nothing_went_in       // The shim may be holding the valve open, by any amount.
  | everything_went_in
  | contradictory

spec fn is_in(length: Mm, low: Mm, high: Mm) -> Bool { low <= length <= high }

// Whether a gap of this width would agree with every gauge that was tried.
pub spec fn Valve.could_have(self, width: Mm) -> Bool {
  (every gauge in @go { gauge.low <= width }) and every gauge in @no_go { width <= gauge.high }
}

// Whether the valve's own shim could be this thick. One that's unread could be anything.
pub spec fn Valve.could_hold(self, thickness: Mm) -> Bool {
  if @shim is some(own) { is_in(thickness, own.thickness.low, own.thickness.high) } else { true }
}

pub fn Valve.gap(self) -> Gap {
  // The range has exactly the widths that agree with the gauges.
  claim if result is :between(gap) {
    every width: Mm { @could_have(width) == is_in(width, gap.low, gap.high) }
  }

  // There's a range unless a kind of gauge is missing, or one went in where one as thin didn't.
  claim (result is :between(_))
    == (@go.size > 0 and @no_go.size > 0 and every went in @go {
      every stuck in @no_go { went.low < stuck.high }
    })

  thickest = @go.max_by(gauge => gauge.low) else return :nothing_went_in
  thinnest = @no_go.min_by(gauge => gauge.high) else return :everything_went_in
  if thickest.low >= thinnest.high { return :contradictory }
  :between(Measurement { low: thickest.low, high: thinnest.high, unit: thickest.unit })
}

// Doubt about the shim's thickness doesn't matter here, since the gap was measured with that very
// shim.
pub fn Valve.is_in_tolerance(self) -> Bool {
  claim result
    == (@gap() is :between(_) and every width: Mm {
      if @could_have(width) { is_in(width, @clearance.low, @clearance.high) }
    })

  :between(gap) = @gap() else return false
  prove @could_have(gap.low) and @could_have(gap.high)
  @clearance.span().contains(gap.span())
}

// Whether the valve can be left alone.
pub fn Valve.is_good(self) -> Bool { @is_in_tolerance() and not @is_scrap }

// Whether the valve needs another shim, and can't be given one until its own has been read.
pub fn Valve.is_unread_and_unsolved(self) -> Bool { @shim is none and not @is_good() }

// How much thicker than its own shim another may be, which is negative for a thinner one. It's none
// if the gap has no range, or a wider one than the clearance.
pub fn Valve.changes(self) -> Span? {
  // They're exactly the changes that put the whole gap in tolerance.
  claim every change: Mm {
    if @gap() is :between(gap) {
      (result is some(changes) and is_in(change, changes.low, changes.high))
        == (@clearance.low + change <= gap.low and gap.high <= @clearance.high + change)
    }
  }

  :between(gap) = @gap() else return none
  (low, high) = (gap.high - @clearance.high, gap.low - @clearance.low)
  if low <= high { Span { low, high } } else { none }
}

// The range that another shim's thickness has to lie in. It's none if the valve's own is unread, or
// the measurements leave more doubt than the clearance has room for.
pub fn Valve.needs(self) -> Span? {
  (own, changes) = (try @shim, try @changes())
  (low, high) = (own.thickness.high + changes.low, own.thickness.low + changes.high)
  if low <= high { Span { low, high } } else { none }
}

// Whether another shim can go in place of the valve's own.
pub fn Valve.accepts(self, thickness: Span) -> Bool {
  // The new gap is in tolerance, whatever the old gap and the two shims really measure.
  claim every width: Mm {
    every removed: Mm {
      every fitted: Mm {
        if result
            and @could_have(width)
            and @could_hold(removed)
            and is_in(fitted, thickness.low, thickness.high) {
          @clearance.low <= width + removed - fitted <= @clearance.high
        }
      }
    }
  }

  // A shim is only refused if the valve's own is unread, or the tightest or the loosest gap that it
  // could leave is out of tolerance.
  claim result
    == (@gap() is :between(gap)
      and @shim is some(own)
      and gap.low + own.thickness.low - thickness.high >= @clearance.low
      and gap.high + own.thickness.high - thickness.low <= @clearance.high)

  @needs() is some(needed) and needed.contains(thickness)
}

// How far a shim of this size would leave the gap from the middle of its clearance, in the smallest
// units and doubled.
pub spec fn Valve.off_middle(self, size: Length) -> Int {
  :between(gap) = @gap() else return 0
  own = @shim else return 0
  space = gap.low.units + gap.high.units + own.thickness.low.units + own.thickness.high.units
  (space - 2 * size.units - @clearance.low.units - @clearance.high.units).abs()
}

// The range of gaps that another shim could leave.
pub fn Valve.gap_with(self, thickness: Span) -> Span? {
  claim if @accepts(thickness) { result is some(after) and @clearance.span().contains(after) }

  // It leaves out no gap that could really come about.
  claim every width: Mm {
    every removed: Mm {
      every fitted: Mm {
        if result is some(after)
            and @could_have(width)
            and @could_hold(removed)
            and is_in(fitted, thickness.low, thickness.high) {
          after.low <= width + removed - fitted <= after.high
        }
      }
    }
  }

  :between(gap) = @gap() else return none
  own = try @shim
  Span {
    low: gap.low + own.thickness.low - thickness.high,
    high: gap.high + own.thickness.high - thickness.low,
  }
}
