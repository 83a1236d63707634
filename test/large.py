#!/usr/bin/env python3
"""Runs the built program, $PROGRAM, on large sheets in mixed units, and carries out the swap list
that it prints, in exact fractions."""

import os
import random
import re
import subprocess
from collections import Counter
from fractions import Fraction

CLEARANCES = {"intake": ("0.11", "0.20", "mm"), "exhaust": ("0.008", "0.012", "in")}


def to_mm(number, unit):
    return Fraction(number) * (Fraction(254, 10) if unit == "in" else 1)


def ends(text):
    first, sign, second, unit = re.fullmatch(r"([\d.]+)(?:(\+-|-)([\d.]+))?(mm|in)", text).groups()
    first, second = to_mm(first, unit), to_mm(second or 0, unit)
    return (first, second) if sign == "-" else (first - second, first + second)


def random_shim(rng):
    if rng.random() < 0.3:
        return f"0.{rng.randint(100, 115)}in"
    return f"2.{rng.randint(50, 95)}{rng.choice(['', '+-0.005'])}mm"


def random_valve(rng):
    kind = rng.choice(list(CLEARANCES))
    if rng.random() < 0.5:
        go = rng.randint(2, 11)
        return kind, random_shim(rng), f"0.{go:03}in", f"0.{go + 1:03}in"
    go = rng.randint(4, 28)
    return kind, random_shim(rng), f"0.{go:02}mm", f"0.{go + 2:02}mm"


def run(sheet):
    return subprocess.run([os.environ["PROGRAM"]], input=sheet, capture_output=True, text=True)


def check_engine(seed, valve_count, spare_count):
    rng = random.Random(seed)
    valves = {f"v{number}": random_valve(rng) for number in range(valve_count)}
    spares = [random_shim(rng) for _ in range(spare_count)]
    lines = [f"clearance {kind} {low}-{high}{unit}" for kind, (low, high, unit) in CLEARANCES.items()]
    for name, (kind, shim, go, no_go) in valves.items():
        lines.append(f"valve {name} {kind} shim {shim} go {go} no-go {no_go}")
    result = run("\n".join(lines + ["spares " + " ".join(spares)]))
    assert result.returncode == 0, result

    rows = [re.split(r"  +", line.strip()) for line in result.stdout.splitlines()]
    swaps = {row[0]: row[3:] for row in rows if row[0] in valves}

    # The bench has the spares, the shopping list and every shim that's taken out.
    bench = Counter(("spares", shim) for shim in spares)
    bench.update((f"valve {name}", valves[name][1]) for name in swaps)
    for count, size in re.findall(r"^  (\d+) x (\S+)", result.stdout, re.MULTILINE):
        bench["shop", size] += int(count)

    for name, (kind, shim, go, no_go) in valves.items():
        low, high = ends(go)[0], ends(no_go)[1]
        if name in swaps:
            fitted, source, shown = swaps[name]
            assert bench[source, fitted] > 0, f"{name} gets a shim that isn't on the bench"
            bench[source, fitted] -= 1
            low += ends(shim)[0] - ends(fitted)[1]
            high += ends(shim)[1] - ends(fitted)[0]
            assert ends(shown)[0] <= low and high <= ends(shown)[1], f"{name}'s gap is understated"
        tightest, loosest, unit = CLEARANCES[kind]
        assert to_mm(tightest, unit) <= low and high <= to_mm(loosest, unit), f"{name} is out"

    assert not any(count for (source, _), count in bench.items() if source == "shop")


for seed in range(20):
    check_engine(seed, valve_count=16, spare_count=seed % 5)
check_engine(seed=0, valve_count=64, spare_count=500)
check_engine(seed=0, valve_count=256, spare_count=10)

too_many = run("clearance c 1-2mm\n" + "".join(f"valve {n} c shim 1mm\n" for n in range(65_535)))
assert (too_many.returncode, too_many.stdout) == (2, ""), too_many
assert "more than 65,534 valves" in too_many.stderr
