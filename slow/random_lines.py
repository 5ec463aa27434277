#!/usr/bin/env python3
"""Compares two builds on random trains and lines, from the whole of each field's range.

    python3 slow/random_lines.py tmp/runcurve tmp/every_plan [CASES [FIRST_SEED]]
"""
import collections, json, math, random, subprocess, sys, tempfile
from pathlib import Path

programs = sys.argv[1:3]
cases = int(sys.argv[3]) if len(sys.argv) > 3 else 2000
first_seed = int(sys.argv[4]) if len(sys.argv) > 4 else 0


def any_size(rng, low, high):
    return math.exp(rng.uniform(math.log(low), math.log(high)))


def any_train(rng):
    oddness = rng.choice([0, 0.15, 0.6])

    def near(usual, low, high):
        if rng.random() < oddness:
            return rng.choice([low, high, any_size(rng, low or high / 1e9, high)])
        return min(usual * any_size(rng, 0.5, 2), high)

    return dict(
        name="random",
        mass_t=near(450, 20, 100_000),
        rotating_mass_percent=near(5, 0, 100),
        length_m=int(near(200, 10, 10_000)),
        top_speed_kmh=int(near(300, 1, 1000)),
        motors=int(near(8, 1, 1000)),
        pulling_force_kn=near(300, 1, 10_000),
        power_kw=near(8800, 10, 200_000),
        brake_force_kn=near(240, 1, 10_000),
        drag=dict(
            constant_n=near(3400, 0, 1_000_000),
            n_per_kmh=near(30, 0, 1000),
            n_per_kmh_squared=near(0.5, 0, 10),
        ),
        efficiency_percent=near(87, 1, 100),
        regeneration_percent=near(50, 0, 100),
        auxiliary_kw=near(400, 0, 20_000),
    )


def any_line(rng):
    length = int(any_size(rng, 100, 300_000))
    steepest = rng.choice([0, 1e-6, 5, 25, 40, 200])

    def stretches(field, value):
        ends = sorted(rng.sample(range(length + 1), 2 * rng.choice([0, 1, 3, 40])))
        return [{"from_m": a, "to_m": b, field: value()} for a, b in zip(ends[::2], ends[1::2])]

    def stops():
        places = range(rng.randrange(100, 200), length - 99, rng.choice([100, 137]))
        chosen = rng.sample(places, min(rng.choice([0, 0, 0, 1, 3, 50]), len(places)))
        return [dict(name="stop", at_m=at, dwell_s=rng.choice([0, 45, 3600])) for at in chosen]

    return dict(
        name="random",
        length_m=length,
        limits=stretches("kmh", lambda: int(any_size(rng, rng.choice([1, 60, 60]), 400))),
        gradients=stretches("per_mille", lambda: rng.uniform(-steepest, steepest)),
        tunnels=stretches("drag_factor", lambda: any_size(rng, 1, 10)),
        stops=stops(),
        start_kmh=rng.choice([0, 0, rng.randrange(100), int(any_size(rng, 1, 1001))]),
    )


exit_codes = collections.Counter()
with tempfile.TemporaryDirectory() as folder:
    train, line = Path(folder, "train"), Path(folder, "line")
    for seed in range(first_seed, first_seed + cases):
        rng = random.Random(seed)
        train.write_text(json.dumps(any_train(rng)))
        line.write_text(json.dumps(any_line(rng)))
        options = [f"--speeds={rng.choice([5, 128, 700])}", f"--points={rng.choice([3, 60, 300])}"]
        options += rng.choice([[], [], ["--all"], [f"--time={int(any_size(rng, 30, 100_000))}s"]])
        results = [
            subprocess.run([program, train, line, *options], capture_output=True, timeout=120)
            for program in programs
        ]
        found, expected = [(each.returncode, each.stdout, each.stderr) for each in results]
        if found != expected or found[0] not in (0, 1):
            sys.exit(f"seed {seed} fails: {options}\n{train.read_text()}\n{line.read_text()}")
        exit_codes[found[0]] += 1

print(f"{cases} cases agree, and {exit_codes[0]} of them have a plan that's on time")
