"""Carries ranges between inches and millimeters, for the port in lengths.stet."""

import re
from decimal import MAX_EMAX, MAX_PREC, MIN_EMIN, ROUND_CEILING, ROUND_FLOOR, Context, Decimal

from stet import BadLength, Measurement, Rounding, Span, Unit

MM_PER_INCH = Decimal("25.4")

# These are the limits of Length, in lengths.stet.
LONGEST_MM = Decimal(1000)
FINEST_MM = Decimal("1e-9")

# What a length is rounded to if it doesn't come out even in inches.
INCH_STEP = Decimal("0.0001")

# Sums and products in this context are exact, however many digits were typed.
EXACT = Context(prec=MAX_PREC, Emax=MAX_EMAX, Emin=MIN_EMIN)

NUMBER = r"[0-9]+(?:\.[0-9]+)?|\.[0-9]+"
LENGTH = re.compile(
    rf"(?P<first>{NUMBER})(?:-(?P<last>{NUMBER})|(?:\+-|±)(?P<error>{NUMBER}))?(?P<unit>mm|in)?"
)


def read(text):
    parts = LENGTH.fullmatch(text)
    if not parts:
        raise BadLength.not_a_length()
    if not parts["unit"]:
        raise BadLength.no_unit()

    unit, scale = (Unit.inch, MM_PER_INCH) if parts["unit"] == "in" else (Unit.mm, 1)
    error = Decimal(parts["error"] or 0)
    low = EXACT.multiply(EXACT.subtract(Decimal(parts["first"]), error), scale)
    high = EXACT.multiply(EXACT.add(Decimal(parts["last"] or parts["first"]), error), scale)

    if low > high:
        raise BadLength.backward()
    if low < 0 or high > LONGEST_MM:
        raise BadLength.out_of_range()
    if any(EXACT.quantize(end, FINEST_MM) != end for end in (low, high)):
        raise BadLength.too_fine()
    return Measurement(EXACT.normalize(low), EXACT.normalize(high), unit)


def show(span, unit, rounding):
    if inches := inch_range(span, unit, rounding):
        return range_text(*inches, min_places=3) + "in"
    return range_text(span.low, span.high, min_places=2) + "mm"


def as_shown(span, unit, rounding):
    if inches := inch_range(span, unit, rounding):
        return Span(*(EXACT.normalize(EXACT.multiply(end, MM_PER_INCH)) for end in inches))
    return span


def inch_range(span, unit, rounding):
    """The ends of a range in inches, or None if it's to be shown in millimeters."""
    if unit != Unit.inch:
        return None
    if rounding == Rounding.outward:
        low, high = to_inches(span.low, ROUND_FLOOR), to_inches(span.high, ROUND_CEILING)
    else:
        low, high = to_inches(span.low, ROUND_CEILING), to_inches(span.high, ROUND_FLOOR)
    if low < high or (low == high and span.low == span.high):
        return low, high
    return None


def to_inches(mm, rounding):
    """Converts exactly if that's possible, and otherwise rounds in the given direction."""
    context = Context(prec=28, rounding=rounding)
    inches = context.divide(mm, MM_PER_INCH)
    if EXACT.multiply(inches, MM_PER_INCH) == mm:
        return inches
    return context.quantize(inches, INCH_STEP)


def range_text(low, high, min_places):
    """Writes both ends with the same number of places, which is enough that neither is rounded."""
    places = max(min_places, *(-EXACT.normalize(end).as_tuple().exponent for end in (low, high)))
    if low == high:
        return f"{low:.{places}f}"
    return f"{low:.{places}f}-{high:.{places}f}"
