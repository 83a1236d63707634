// Lengths, and ranges of them. lengths.py answers the port with Python's decimal module, and is the
// only code that knows how long an inch is. Everything else works in exact millimeters.

// Nine places hold any length in inches that has up to eight, so converting one loses nothing.
pub type Mm = Decimal(9)

// A length that somebody wrote down. The limit is far beyond any shim, and keeps sums in range.
pub type Length = Mm where 0 <= it <= 1000

// All the lengths from `low` to `high`, including both.
pub data Span { low: Mm, high: Mm } where low <= high

pub type Unit = mm | inch

// A length that's only known to be in a range. It's in millimeters, whichever unit it was written
// in.
pub data Measurement { low: Length, high: Length, unit: Unit = :mm } where low <= high

pub table BadLength | message: Str {
  not_a_length      | "isn't a length such as 2.75mm, 0.004in, 0.11-0.20mm or 2.75+-0.005mm"
  no_unit           | "needs mm or in after it, with no space"
  backward          | "has its larger end first"
  out_of_range      | "isn't between 0 and 1000mm"
  too_fine          | "has too many decimal places"
}

// Millimeters don't always come out even in inches. A range that has to cover every possibility is
// rounded outward, and one in which every length has to be good enough is rounded inward.
pub type Rounding = outward | inward

pub port Lengths {
  // Reads a length or a range, such as 0.004in, 0.11-0.20mm or 2.75+-0.005mm. It never rounds.
  read(text: Str) readonly -> Measurement fails BadLength

  // Writes a range in the form that `read` takes. If rounding inward would leave no range in
  // inches, it's written in millimeters.
  show(span: Span, unit: Unit, rounding: Rounding) readonly -> Text

  // The lengths that `show` names for a range, which differ from the range's own if it's rounded.
  as_shown(span: Span, unit: Unit, rounding: Rounding) readonly -> Span
}

pub fn exactly(length: Length) -> Measurement { Measurement { low: length, high: length } }

pub fn Measurement.span(self) -> Span { Span { low: @low, high: @high } }

pub fn Span.contains(self, other: Span) -> Bool { @low <= other.low and other.high <= @high }

// The part of this range from `low` to `high`.
pub fn Span.part(self, low: Mm, high: Mm) -> Span? {
  (from, to) = (max(@low, low), min(@high, high))
  if from <= to { Span { low: from, high: to } } else { none }
}

pub spec fn covers(spans: [Span], length: Mm) -> Bool {
  any span in spans { span.low <= length <= span.high }
}

// Whether each range ends before the next begins.
pub spec fn are_apart(spans: [Span]) -> Bool {
  every at in 1..spans.size { spans[at - 1].high < spans[at].low }
}

// The same lengths, shortest first, with any ranges that touch or overlap joined into one.
pub fn merged(spans: [Span]) -> List<Span> {
  claim are_apart(result)
  claim every length: Mm { covers(result, length) == covers(spans, length) }

  sorted = spans.sorted_by(span => span.low)
  var runs = List<Span>()
  for at, span in sorted {
    invariant are_apart(runs)
    invariant every length: Mm { covers(runs, length) == covers(sorted[..at], length) }
    invariant if runs.last() is some(last) {
      every later in sorted[at..] { last.low <= later.low }
    }

    if runs.last() is some(last) and span.low <= last.high {
      runs[runs.size - 1] = Span { low: last.low, high: max(last.high, span.high) }
    } else {
      runs.push(span)
    }
  }

  runs
}
