#!/usr/bin/env python3
"""Runs the built program, $PROGRAM, on large sheets in mixed units. It carries out the lists that
are printed, in exact fractions, and compares them with the best plan that a different algorithm
finds."""

import os
import random
import re
import subprocess
import time
from collections import Counter, namedtuple
from fractions import Fraction
from functools import cache

CLEARANCES = {"intake": "0.11-0.20mm", "exhaust": "0.008-0.012in"}

# Each line has a range of sizes, a step and a `within`. Some sizes are on two lines.
SHOP_LINES = [
    ("2.50-2.80mm", "0.05mm", None),
    ("2.60-3.10mm", "0.05mm", "0.02mm"),
    ("2.40-2.90mm", "0.025mm", "0.005mm"),
    ("0.100-0.110in", "0.002in", "0.0002in"),
    ("0.104-0.120in", "0.04mm", None),
]

# No drawn valve could use a size beyond these, which stand in for a sheet with no shop line.
USUAL_SHOP = [("2-4mm", "0.05mm", None)]

# A gauge is None if there's none of that kind, and an unread shim is "?". Each spare is a thickness
# and a count.
Valve = namedtuple("Valve", "kind shim go no_go is_scrap", defaults=[False])
Sheet = namedtuple("Sheet", "valves spares shop")

# What a plan comes to. The lower one is better, and they compare by their fields, in order.
Outcome = namedtuple("Outcome", "unsolved purchases swaps scrap_left")

# Each of these has to come up often, or the checks of it would show little.
CASES = [
    "a named grade",
    "an x2 that ran out",
    "an unsolved valve",
    "a scrap shim taken out",
    "a scrap shim left in",
    "a warning that came true",
    "a closer reading",
    "a change",
    "a change either way",
    "a thickness",
]

# How often each has come up so far.
seen = dict.fromkeys(CASES, 0)


@cache
def ends(text):
    first, sign, second, unit = re.fullmatch(r"([\d.]+)(?:(\+-|-)([\d.]+))?(mm|in)", text).groups()
    scale = Fraction(254, 10) if unit == "in" else 1
    first, second = Fraction(first) * scale, Fraction(second or 0) * scale
    return (first, second) if sign == "-" else (first - second, first + second)


def random_shim(rng):
    if rng.random() < 0.3:
        return f"0.{rng.randint(100, 115)}in"
    return f"2.{rng.randint(50, 95)}{rng.choice(['', '+-0.005'])}mm"


def random_valve(rng):
    kind = rng.choice(list(CLEARANCES))
    if rng.random() < 0.5:
        go = rng.randint(2, 11)
        return Valve(kind, random_shim(rng), f"0.{go:03}in", f"0.{go + 1:03}in")
    go = rng.randint(4, 28)
    return Valve(kind, random_shim(rng), f"0.{go:02}mm", f"0.{go + 2:02}mm")


def easy_sheet(seed, valve_count, spare_count):
    """Every valve can be solved."""
    rng = random.Random(seed)
    valves = {f"v{number}": random_valve(rng) for number in range(valve_count)}
    return Sheet(valves, [(random_shim(rng), 1) for _ in range(spare_count)], [])


def hard_sheet(seed, valve_count, spare_count):
    """The shop is limited, some readings are poor, and like valves compete for counted spares."""
    rng = random.Random(seed)
    valves = {}
    for number in range(valve_count):
        valve = random_valve(rng)
        if valves and rng.random() < 0.3:
            valve = rng.choice(list(valves.values()))
        elif rng.random() < 0.25:
            go = rng.choice([None, valve.no_go, "0.03mm", "0.004+-0.0005in"])
            valve = rng.choice([valve._replace(go=go), valve._replace(no_go=None)])
        valves[f"v{number}"] = valve

    # Each spare is the one of three that the most valves could use.
    spares = []
    for _ in range(spare_count):
        shims = [random_shim(rng) for _ in range(3)]
        shim = max(shims, key=lambda shim: sum(accepts(v, ends(shim)) for v in valves.values()))
        spares.append((shim, rng.choice([0, 1, 2, 2, 2, 3, valve_count + 1])))
    return Sheet(valves, spares, rng.sample(SHOP_LINES, rng.randint(1, 3)))


def half_read(sheet):
    """Every other shim is unread, and two in three of those valves are in tolerance."""
    valves = dict(sheet.valves)
    for number, name in enumerate(list(valves)[1::2]):
        valves[name] = valves[name]._replace(shim="?")
        if number % 3 < 2:
            go = (11 if valves[name].kind == "intake" else 21) + number % 7
            valves[name] = valves[name]._replace(go=f"0.{go}mm", no_go=f"0.{go + 2}mm")
    return sheet._replace(valves=valves)


def worn(sheet):
    """Every third shim is scrap."""
    scrap = {name: sheet.valves[name]._replace(is_scrap=True) for name in list(sheet.valves)[::3]}
    return sheet._replace(valves=sheet.valves | scrap)


def crowded_sheet():
    """Every unread shim could help every tight valve, and be replaced by any of 100 spares."""
    valves = {f"v{n}": Valve("intake", f"2.7{n:02}mm", "0.05mm", "0.08mm") for n in range(16)}
    valves |= {f"u{n}": Valve("intake", "?", "0.18mm", f"0.19{n % 10}mm") for n in range(16)}
    spares = [(f"2.{6800 + 3 * n}mm", 1) for n in range(100)]
    return Sheet(valves, spares, [("2.68-3mm", "0.001mm", None)])


def with_scrap_at_stake(sheet):
    """The last four valves give way to some that only a thicker shop can serve. A purchase there can
    be saved by solving x, and leaving the scrap shim in s."""
    valves = dict(list(sheet.valves.items())[:-4]) | {
        "s": Valve("intake", "3.73mm", "0.11mm", "0.18mm", is_scrap=True),
        "x": Valve("intake", "3.76mm", "0.03mm", "0.05mm"),
        "g": Valve("intake", "3.72mm", "0.15mm", "0.18mm"),
        "d": Valve("intake", "?", "0.15mm", "0.18mm"),
    }
    return sheet._replace(valves=valves, shop=sheet.shop + [("3.75-4mm", "0.05mm", None)])


def sheet_text(sheet):
    lines = [f"clearance {kind} {limits}" for kind, limits in CLEARANCES.items()]
    for name, (kind, shim, go, no_go, is_scrap) in sheet.valves.items():
        gauges = (f" go {go}" if go else "") + (f" no-go {no_go}" if no_go else "")
        lines.append(f"valve {name} {kind} shim {shim}{' scrap' * is_scrap}{gauges}")
    for sizes, step, within in sheet.shop:
        lines.append(f"shop {sizes} step {step}" + (f" within {within}" if within else ""))
    spares = [shim if count == 1 else f"{shim} x{count}" for shim, count in sheet.spares]
    return "\n".join(lines + ["spares " + " ".join(spares)])


def run(text):
    return subprocess.run([os.environ["PROGRAM"]], input=text, capture_output=True, text=True)


def on_sale(sheet):
    """Lists each size with how far a shim may be from it."""
    for sizes, step, within in sheet.shop or USUAL_SHOP:
        size, last = ends(sizes)
        while size <= last:
            yield size, ends(within or "0mm")[0]
            size += ends(step)[0]


def gap_now(valve):
    """The tightest and loosest that the gap could be, or None if the gauges give no range."""
    if not valve.go or not valve.no_go or ends(valve.go)[0] >= ends(valve.no_go)[1]:
        return None
    return ends(valve.go)[0], ends(valve.no_go)[1]


def gap_with(valve, fitted):
    """The same with another shim in this range. It's also None if the valve's own is unread."""
    gap = gap_now(valve)
    if gap is None or valve.shim == "?":
        return None
    return gap[0] + ends(valve.shim)[0] - fitted[1], gap[1] + ends(valve.shim)[1] - fitted[0]


def covers(outer, inner):
    return inner is not None and outer[0] <= inner[0] and inner[1] <= outer[1]


@cache
def can_be_left_alone(valve):
    return not valve.is_scrap and covers(ends(CLEARANCES[valve.kind]), gap_now(valve))


@cache
def accepts(valve, fitted):
    return covers(ends(CLEARANCES[valve.kind]), gap_with(valve, fitted))


def least_cost(costs):
    """Gives each row a column of its own, by the Hungarian method. A row maps columns to costs."""
    row_offsets, column_offsets, holders = [0] * len(costs), Counter(), {}
    for start in range(len(costs)):
        row, reached_by, distance, open_columns, settled = start, None, 0, {}, {}
        while row is not None:
            for column, cost in costs[row].items():
                further = distance + cost - row_offsets[row] - column_offsets[column]
                if column not in settled and further < open_columns.get(column, (further + 1,))[0]:
                    open_columns[column] = (further, reached_by)
            reached_by = min(open_columns, key=lambda column: open_columns[column][0])
            settled[reached_by] = open_columns.pop(reached_by)
            distance, row = settled[reached_by][0], holders.get(reached_by)

        row_offsets[start] += distance
        for column, (nearer, _) in settled.items():
            column_offsets[column] -= distance - nearer
            if column in holders:
                row_offsets[holders[column]] += distance - nearer

        while reached_by is not None:
            previous = settled[reached_by][1]
            holders[reached_by] = holders.get(previous, start)
            reached_by = previous
    return sum(costs[row][column] for column, row in holders.items())


def best_outcome(sheet):
    """The lowest outcome that any plan has. Every spare is laid out."""
    swap, purchase, unsolved = 10**6, 10**12, 10**18
    shims = [v.shim != "?" and not v.is_scrap and ends(v.shim) for v in sheet.valves.values()]
    shims += [ends(shim) for shim, count in sheet.spares for _ in range(count)]
    new_shims = [(size - error, size + error) for size, error in on_sale(sheet)]
    costs = []
    for at, valve in enumerate(sheet.valves.values()):
        row = {number: swap for number, shim in enumerate(shims) if shim and accepts(valve, shim)}
        row[at] = 0 if can_be_left_alone(valve) else unsolved + valve.is_scrap
        if any(accepts(valve, shim) for shim in new_shims):
            row["shop", at] = purchase + swap
        costs.append(row)
    total = least_cost(costs)
    return Outcome(
        unsolved=total // unsolved,
        purchases=total % unsolved // purchase,
        swaps=total % purchase // swap,
        scrap_left=total % swap,
    )


def bought_range(sheet, label):
    """The thicknesses that a mechanic could come home with, if he asks for what's printed."""
    size, _, within = label.partition(" within ")
    errors = [error for sold, error in on_sale(sheet) if (sold, sold) == ends(size)]
    assert errors and (not within or ends(within)[0] in errors), f"{label} isn't sold"
    error = ends(within)[0] if within else max(errors)
    seen["a named grade"] += bool(within)
    return ends(size)[0] - error, ends(size)[0] + error


def section(printed, title):
    return next((part for part in printed.split("\n\n") if part.startswith(title)), "")


def carry_out(sheet, printed):
    """Checks that the lists can be followed, and returns their outcome."""
    rows = [re.split(r"  +", line.strip()) for line in section(printed, "Swap").splitlines()]
    swaps = [row for row in rows if row[0] in sheet.valves]
    kept = re.findall(r"\w+", "".join(re.findall(r"Leave alone: (.*)", printed)))
    unsolved = re.findall(r"^  (\w+): ", section(printed, "NOT SOLVED"), re.MULTILINE)
    assert sorted([row[0] for row in swaps] + kept + unsolved) == sorted(sheet.valves)
    assert all(can_be_left_alone(sheet.valves[name]) for name in kept)
    assert not any(can_be_left_alone(sheet.valves[name]) for name in unsolved)

    # The bench has the spares, the shopping list and every shim that's taken out and isn't scrap.
    sound = [name for name, *_ in swaps if not sheet.valves[name].is_scrap]
    bench = Counter((f"valve {name}", sheet.valves[name].shim) for name in sound)
    for shim, count in sheet.spares:
        bench["spares", shim] += count
    for count, label, names in re.findall(r"^  (\d+) x (.+) for (.+)", printed, re.MULTILINE):
        bench["shop", label] += int(count)
        assert names == ", ".join(row[0] for row in swaps if row[3:5] == [label, "shop"])
    purchases = sum(count for (source, _), count in bench.items() if source == "shop")

    for name, now, removed, label, source, after in swaps:
        valve = sheet.valves[name]
        assert removed == valve.shim + " scrap" * valve.is_scrap and valve.shim != "?"
        assert bench[source, label] > 0, f"{name} gets a shim that isn't on the bench"
        bench[source, label] -= 1
        fitted = bought_range(sheet, label) if source == "shop" else ends(label)
        assert accepts(valve, fitted), f"{name} is out"
        assert covers(ends(now), gap_now(valve)), f"{name}'s gap now is understated"
        assert covers(ends(after), gap_with(valve, fitted)), f"{name}'s gap after is understated"

    assert not any(count for (source, _), count in bench.items() if source == "shop")

    score = (len(unsolved), purchases, len(swaps))
    for title, count in zip(["NOT SOLVED", "Shopping list", "Swap list"], score):
        assert re.findall(rf"^{title}: (\d+) ", printed, re.MULTILINE) == [str(count)] * (count > 0)

    uses = Counter(row[3] for row in swaps if row[4] == "spares")
    seen["an x2 that ran out"] += any(1 < count == uses[shim] for shim, count in sheet.spares)
    seen["an unsolved valve"] += bool(unsolved)
    seen["a scrap shim taken out"] += len(sound) < len(swaps)
    left_in = re.findall(r"^  (\w+): .*\. The shim in it is scrap$", printed, re.MULTILINE)
    assert left_in == [name for name in unsolved if sheet.valves[name].is_scrap]
    seen["a scrap shim left in"] += bool(left_in)
    return Outcome(*score, scrap_left=len(left_in))


def check_promise(sheet, outcome, name, valve, promise):
    """Checks what was promised if one valve turned out to be like this. A gain is the first count
    that changes."""
    gain, warning = re.fullmatch(r"(.+?)s?(, but could leave a scrap shim in)?", promise).groups()
    later = best_outcome(sheet._replace(valves=sheet.valves | {name: valve}))
    wordings = ["solve {} more valve", "save {} purchase", "save {} swap"]
    gains = (words.format(a - b) for words, a, b in zip(wordings, outcome, later) if a != b)
    assert next(gains, None) == gain, f"{name} wouldn't {gain}"
    assert warning or later.scrap_left <= outcome.scrap_left, f"{name} would leave more scrap in"
    seen["a warning that came true"] += later.scrap_left > outcome.scrap_left


def is_unread_and_unsolved(valve):
    return valve.shim == "?" and not can_be_left_alone(valve)


def is_too_wide_to_pull(valve):
    gap, (low, high) = gap_now(valve), ends(CLEARANCES[valve.kind])
    return valve.shim == "?" and gap is not None and gap[1] - gap[0] > high - low


def is_too_rough_for_shop(sheet, valve):
    gap, (low, high) = gap_now(valve), ends(CLEARANCES[valve.kind])
    if gap is None or not is_unread_and_unsolved(valve):
        return False
    width = (high - low) - (gap[1] - gap[0])
    lines = sheet.shop or USUAL_SHOP
    return all(width < ends(step)[0] + 2 * ends(within or "0mm")[0] for _, step, within in lines)


def measure_again(sheet, printed, outcome):
    """Takes each reading that's asked for, and checks that it gains what was promised."""
    advice = dict(re.findall(r"^  (\w+): (.*)", section(printed, "Measure again"), re.MULTILINE))
    for name, valve in sheet.valves.items():
        line = advice.get(name, "")
        if is_too_wide_to_pull(valve):
            width = {"intake": "0.09mm", "exhaust": "0.004in"}[valve.kind]
            assert line == f"get its gauges within {width} of each other before you pull its shim"
            continue

        promise = re.fullmatch(r"a reading within (\S+)-(\S+)(mm|in) would (.+)", line)
        if not promise:
            is_rough = is_too_rough_for_shop(sheet, valve)
            assert (name in advice) == (gap_now(valve) is None or is_rough)
            assert line.startswith("measure it as closely as you can") == is_rough
            continue

        low, high, unit, gain = promise.groups()
        remeasured = valve._replace(go=low + unit, no_go=high + unit)
        assert covers(gap_now(valve), gap_now(remeasured))
        check_promise(sheet, outcome, name, remeasured, gain)
        seen["a closer reading"] += 1


def pull_and_read(sheet, printed, outcome):
    """Tries both ends of each change and each range of thicknesses that's named."""
    listing = section(printed, "Pull and read")
    advice = dict(re.findall(r"^  (\w+): (.*)", listing, re.MULTILINE))
    assert bool(listing) == any(valve.shim == "?" for valve in sheet.valves.values())
    is_unknown = any(map(is_unread_and_unsolved, sheet.valves.values()))
    assert ("Not final: read" in printed) == bool(advice)
    assert ("Not final: measure" in printed) == (is_unknown and not advice)
    for name, valve in sheet.valves.items():
        if valve.shim != "?" or gap_now(valve) is None or is_too_wide_to_pull(valve):
            assert name not in advice
        elif not can_be_left_alone(valve):
            parts = advice[name].removeprefix("it needs a shim that's ").split(" or ")
            for changes, way in map(str.split, parts):
                for change in ends(changes):
                    fitted = 3 + {"thicker": change, "thinner": -change}[way]
                    assert accepts(valve._replace(shim="3mm"), (fitted, fitted)), f"{name} is out"
            seen["a change" if len(parts) == 1 else "a change either way"] += 1
        elif name in advice:
            ranges, gain = re.fullmatch(r"a shim of (.+) would (.+)", advice[name]).groups()
            for numbers, unit in re.findall(r"(\S+)(mm|in)", ranges):
                for number in numbers.split("-"):
                    read = valve._replace(shim=number + unit)
                    check_promise(sheet, outcome, name, read, gain)
            seen["a thickness"] += 1


def check_engine(sheet, max_seconds=None):
    started = time.monotonic()
    result = run(sheet_text(sheet))
    assert max_seconds is None or time.monotonic() - started <= max_seconds
    assert result.stdout, result
    outcome = carry_out(sheet, result.stdout)
    assert outcome == best_outcome(sheet), sheet_text(sheet)
    assert result.returncode == (1 if outcome.unsolved else 0), result

    # This solves the sheet again for each reading, which is too slow for the largest.
    if len(sheet.valves) <= 16:
        measure_again(sheet, result.stdout, outcome)
    pull_and_read(sheet, result.stdout, outcome)
    return result.returncode


def check_solvable_engines():
    for seed in range(20):
        assert check_engine(easy_sheet(seed, valve_count=16, spare_count=seed % 5)) == 0
    assert check_engine(easy_sheet(seed=0, valve_count=64, spare_count=500)) == 0
    assert check_engine(easy_sheet(seed=0, valve_count=256, spare_count=10)) == 0


def check_hard_engines():
    for seed in range(120):
        check_engine(hard_sheet(seed, valve_count=[2, 4, 8, 16][seed % 4], spare_count=seed % 7))
    check_engine(hard_sheet(seed=0, valve_count=64, spare_count=20))
    check_engine(hard_sheet(seed=1, valve_count=200, spare_count=5))


def check_unread_shims():
    for seed in range(60):
        check_engine(half_read(hard_sheet(seed, [4, 8, 16][seed % 3], spare_count=seed % 7)))
    check_engine(half_read(easy_sheet(seed=0, valve_count=32, spare_count=100)), max_seconds=2)
    check_engine(crowded_sheet(), max_seconds=2)


def check_scrap_shims():
    for seed in range(60):
        sheet = worn(hard_sheet(seed, [4, 8, 16][seed % 3], spare_count=seed % 7))
        check_engine(half_read(sheet) if seed % 2 else sheet)
    check_engine(worn(hard_sheet(seed=1, valve_count=200, spare_count=5)))
    sheet = worn(half_read(easy_sheet(seed=0, valve_count=32, spare_count=100)))
    check_engine(sheet, max_seconds=2)
    check_engine(worn(crowded_sheet()), max_seconds=2)


def check_scrap_warnings():
    for seed in range(12):
        sheet = half_read(hard_sheet(seed, [8, 16][seed % 2], spare_count=seed % 7))
        check_engine(with_scrap_at_stake(worn(sheet)))
    check_engine(with_scrap_at_stake(worn(hard_sheet(seed=1, valve_count=200, spare_count=5))))
    check_engine(with_scrap_at_stake(worn(crowded_sheet())), max_seconds=2)


def check_too_many_valves():
    valves = "".join(f"valve {n} c shim 1mm\n" for n in range(65_535))
    too_many = run("clearance c 1-2mm\n" + valves)
    assert (too_many.returncode, too_many.stdout) == (2, ""), too_many
    assert "more than 65,534 valves" in too_many.stderr


def check_every_case_came_up():
    rare = {case: count for case, count in seen.items() if count < 10}
    assert not rare, rare


check_solvable_engines()
check_hard_engines()
check_unread_shims()
check_scrap_shims()
check_scrap_warnings()
check_too_many_valves()
check_every_case_came_up()
