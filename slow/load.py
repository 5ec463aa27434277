#!/usr/bin/env python3
"""Times a designer's study of twelve trains on two lines: python3 slow/load.py tmp/runcurve

It prints a checksum of each stage's reports, so that two builds can be compared.
"""
import hashlib, json, os, random, re, subprocess, sys, tempfile, time
from pathlib import Path

program = os.path.abspath(sys.argv[1] if len(sys.argv) > 1 else os.environ["PROGRAM"])
samples = Path(__file__).resolve().parent.parent / "samples"


def long_line():
    rng = random.Random(5)
    cuts = [0] + sorted(rng.sample(range(1, 500_000), 299)) + [500_000]
    gradients = [
        dict(from_m=start, to_m=end, per_mille=round(rng.uniform(-25, 25), 1))
        for start, end in zip(cuts, cuts[1:])
    ]

    def stretch(i):
        start = i * 12_500 + rng.randrange(6000)
        return dict(from_m=start, to_m=start + rng.randrange(500, 6000))

    tunnels, limits = [], []
    for i in range(40):
        tunnels.append(dict(stretch(i), drag_factor=round(rng.uniform(1.2, 2), 2)))
        limits.append(dict(stretch(i), kmh=rng.randrange(8, 33) * 10))
    return dict(name="long", length_m=500_000, limits=limits, gradients=gradients, tunnels=tunnels)


def variant(i):
    train = json.loads((samples / "train.json").read_text())
    train.update(mass_t=400 + 300 * i // 11, power_kw=8000 + 1600 * (i % 4))
    train["drag"]["n_per_kmh_squared"] = [0.45, 0.55, 0.7][i % 3]
    return train


def run(arguments):
    return subprocess.run([program, *arguments], stdout=subprocess.PIPE, check=True).stdout


def quickest_seconds(files):
    hours, minutes, seconds = re.search(rb"(?:(\d+)h)?(\d+)m(\d+)s", run(files)).groups(0)
    return 3600 * int(hours) + 60 * int(minutes) + int(seconds)


def time_stage(name, cases, options):
    start = time.perf_counter()
    reports = b"".join(run(case + options.split()) for case in cases)
    elapsed = time.perf_counter() - start
    print(f"{name:16} {1000 * elapsed / len(cases):8.1f} ms a run  {hashlib.md5(reports).hexdigest()[:8]}")
    return elapsed


with tempfile.TemporaryDirectory() as folder:
    os.chdir(folder)
    Path("long").write_text(json.dumps(long_line()))
    Path("sample").write_text((samples / "line.json").read_text())
    total = 0
    for line in ["sample", "long"]:
        cases = []
        for i in range(12):
            Path(f"train{i}").write_text(json.dumps(variant(i)))
            timetable = quickest_seconds([f"train{i}", line]) * (105 + i % 6) // 100
            cases.append([f"train{i}", line, "--time", f"{timetable}s"])
        total += time_stage(f"{line}, default", cases, "")
        total += time_stage(f"{line}, fine", cases, "--speeds 1024 --points 1024")
        total += time_stage(f"{line}, all", cases[4:5], "--speeds 2048 --points 2048 --all")
    print(f"{total:.2f} s in all")
