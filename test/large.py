#!/usr/bin/env python3
"""Plans exams far larger than a school's with the built program, and checks the rules on each."""
import collections
import json
import os
import random
import subprocess
import time

ESSAYS = 50_000
MINUTES = 10


def make_exam(spare_minutes, marker_of, teachers_of, appeal_count, checks_per_marker=3, size=ESSAYS):
    rng = random.Random(1)
    ids = [f"e{n}" for n in range(size)]
    return {
        "max_score": 100,
        "boundaries": {"A": 80, "B": 60, "C": 40},
        "minutes_per_reading": MINUTES,
        "checks_per_marker": checks_per_marker,
        "spare_minutes": spare_minutes,
        "teachers": {f"s{n}": teachers_of(n) for n in range(size)},
        "essays": {
            ids[n]: {"student": f"s{n}", "marker": marker_of(n), "score": rng.randint(0, 100)}
            for n in range(size)
        },
        "appeals": ids[:appeal_count],
        "disagreements": [
            {"marker": marker_of(n), "first_score": 50, "second_score": rng.randint(44, 58)}
            for n in range(size // 10)
        ],
    }


def check(title, exam, reading_count, exit_code):
    started = time.monotonic()
    run = subprocess.run(
        [os.environ["PROGRAM"], "--json", "-"], input=json.dumps(exam).encode(), capture_output=True
    )
    print(f"{title}: {time.monotonic() - started:.1f} s")
    assert run.returncode == exit_code, (title, run.returncode, run.stderr)

    readings = json.loads(run.stdout)["readings"]
    assert len(readings) == reading_count, (title, len(readings))

    def may_read(reader, essay_id):
        essay = exam["essays"][essay_id]
        return reader != essay["marker"] and reader not in exam["teachers"][essay["student"]]

    appeals = set(exam["appeals"])
    minutes_left = collections.Counter(exam["spare_minutes"])
    could_take_an_appeal = set()
    for essay_id, reading in readings.items():
        assert may_read(reading["reader"], essay_id) and reading["reasons"], (title, essay_id)
        minutes_left[reading["reader"]] -= MINUTES
        if essay_id not in appeals:
            could_take_an_appeal.add(reading["reader"])

    assert min(minutes_left.values()) >= 0, title
    could_take_an_appeal |= {reader for reader, left in minutes_left.items() if left >= MINUTES}
    for essay_id in appeals - readings.keys():
        assert not any(may_read(reader, essay_id) for reader in could_take_an_appeal), title


def staff(count, readings):
    return {f"m{n}": readings * MINUTES for n in range(count)}


check(
    "time for a fifth of the essays",
    make_exam(staff(500, 20), lambda n: f"m{n % 500}", lambda n: [f"m{n // 100}"], 2_000),
    reading_count=10_000,
    exit_code=0,
)
check(
    "every essay is appealed",
    make_exam(staff(500, 20), lambda n: f"m{n % 500}", lambda n: [f"m{n // 100}"], ESSAYS),
    reading_count=10_000,
    exit_code=1,
)
check(
    "every essay is a check",
    make_exam(staff(100, 100), lambda n: f"m{n % 100}", lambda n: [], 0, checks_per_marker=ESSAYS),
    reading_count=10_000,
    exit_code=1,
)

# The first half of the appeals fill m0, and then have to make way for the second half. This takes
# time in the square of one reader's load, which is 5,000 essays here.
check(
    "each late appeal displaces an early one",
    make_exam(
        {"marker": 0, **staff(2, 5_000)},
        lambda n: "marker",
        lambda n: ["m1"] if n >= 5_000 else [],
        appeal_count=10_000,
        size=10_000,
    ),
    reading_count=10_000,
    exit_code=0,
)
