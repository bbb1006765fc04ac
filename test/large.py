#!/usr/bin/env python3
"""Plans exams far larger than a school's with the built program, and checks the rules on each."""
import collections
import json
import math
import os
import random
import statistics
import subprocess
import time

ESSAYS = 50_000
MINUTES = 10


def make_exam(spare_minutes, marker_of, teachers_of, appeal_count, checks_per_marker=3, size=ESSAYS):
    rng = random.Random(1)
    ids = [f"e{n}" for n in range(size)]
    return {
        "max_score": 100,
        "boundaries": {"A": 80, "B": 60, "C": 40},
        "minutes_per_reading": MINUTES,
        "checks_per_marker": checks_per_marker,
        "spare_minutes": spare_minutes,
        "teachers": {f"s{n}": teachers_of(n) for n in range(size)},
        "essays": {
            ids[n]: {"student": f"s{n}", "marker": marker_of(n), "score": rng.randint(0, 100)}
            for n in range(size)
        },
        "appeals": ids[:appeal_count],
        "disagreements": [
            {"marker": marker_of(n), "first_score": 50, "second_score": rng.randint(44, 58)}
            for n in range(size // 10)
        ],
        "handed_out": {},
        "withdrawn": [],
    }


def chances_of(exam):
    """Each essay's chance of a new grade, by the model in NOTES.md."""
    records = collections.defaultdict(list)
    for past in exam["disagreements"]:
        records[past["marker"]].append(past["second_score"] - past["first_score"])
    withdrawn = set(exam["withdrawn"])
    for essay_id, handout in exam["handed_out"].items():
        if "second_score" in handout and essay_id not in withdrawn:
            essay = exam["essays"][essay_id]
            records[essay["marker"]].append(handout["second_score"] - essay["score"])

    def mean_square(shifts, typical):
        return (sum(shift**2 for shift in shifts) + 4 * typical) / (len(shifts) + 4)

    school = mean_square(sum(records.values(), []), (0.05 * exam["max_score"]) ** 2)
    shift_of = {}
    for name in exam["spare_minutes"]:
        mean = sum(records[name]) / (len(records[name]) + 4)
        spread = math.sqrt(mean_square(records[name], school) - mean**2)
        shift_of[name] = statistics.NormalDist(mean, spread)

    def chance(marker, score):
        starts = exam["boundaries"].values()
        lowest = max((start for start in starts if start <= score), default=-math.inf)
        next_up = min((start for start in starts if start > score), default=math.inf)
        shift = shift_of[marker]
        return 1 - shift.cdf(next_up - 0.5 - score) + shift.cdf(lowest - 0.5 - score)

    return {key: chance(essay["marker"], essay["score"]) for key, essay in exam["essays"].items()}


def check_risks(title, exam, readings, may_read, staying):
    """Each chance is its essay's, and nobody reads an essay that's safer than an unread one that
    they may read, unless an appeal or a check needs it, or it stays as handed out."""
    chances = chances_of(exam)
    withdrawn = set(exam["withdrawn"])
    scores_read = collections.defaultdict(dict)
    for essay_id in readings.keys() - withdrawn:
        essay = exam["essays"][essay_id]
        scores_read[essay["marker"]][essay_id] = essay["score"]

    def is_needed(essay_id, reason):
        if reason["type"] != "marker_check":
            return reason["type"] == "appeal"
        # A score at either end of the band might belong to the next one.
        return not any(
            other != essay_id and reason["lowest_score"] < score < reason["highest_score"]
            for other, score in scores_read[reason["marker"]].items()
        )

    least_chance = {}
    for essay_id, reading in readings.items():
        for reason in reading["reasons"]:
            if reason["type"] == "grade_risk":
                assert abs(reason["chance"] - chances[essay_id]) < 1e-12, (title, essay_id)
        if essay_id in staying:
            continue
        if not any(is_needed(essay_id, reason) for reason in reading["reasons"]):
            reader = reading["reader"]
            least_chance[reader] = min(least_chance.get(reader, 1), chances[essay_id])

    readers = sorted(least_chance, key=least_chance.get)
    for essay_id in chances.keys() - readings.keys() - withdrawn:
        reader = next((reader for reader in readers if may_read(reader, essay_id)), None)
        assert reader is None or chances[essay_id] < least_chance[reader] + 1e-12, (title, essay_id)


def check_changes(title, exam, plan):
    """Every change is listed, and none is to a finished reading."""
    handed_out = exam["handed_out"]
    changes = []
    for essay_id in sorted(exam["essays"]) if handed_out else []:
        old = handed_out.get(essay_id, {}).get("reader")
        new = plan["readings"].get(essay_id, {}).get("reader")
        if old != new:
            assert "second_score" not in handed_out.get(essay_id, {}), (title, essay_id)
            changes.append({"essay": essay_id, "old_reader": old, "new_reader": new})
    assert plan["changes"] == changes, title


def check(title, exam, reading_count, exit_code, seconds=math.inf):
    started = time.monotonic()
    run = subprocess.run(
        [os.environ["PROGRAM"], "--json", "-"], input=json.dumps(exam).encode(), capture_output=True
    )
    elapsed = time.monotonic() - started
    print(f"{title}: {elapsed:.1f} s")
    assert elapsed < seconds, title
    assert run.returncode == exit_code, (title, run.returncode, run.stderr)

    plan = json.loads(run.stdout)
    readings = plan["readings"]
    assert len(readings) == reading_count, (title, len(readings))

    def may_read(reader, essay_id):
        essay = exam["essays"][essay_id]
        return reader != essay["marker"] and reader not in exam["teachers"][essay["student"]]

    check_changes(title, exam, plan)
    staying = exam["handed_out"].keys() - {change["essay"] for change in plan["changes"]}
    finished = {key for key, handout in exam["handed_out"].items() if "second_score" in handout}
    assert [entry["essay"] for entry in plan["second_scores"]] == sorted(finished), title

    withdrawn = set(exam["withdrawn"])
    assert withdrawn & readings.keys() == withdrawn & finished, title

    appeals = set(exam["appeals"]) - withdrawn
    minutes_left = collections.Counter(exam["spare_minutes"])
    could_take_an_appeal = set()
    for essay_id, reading in readings.items():
        assert may_read(reading["reader"], essay_id) and reading["reasons"], (title, essay_id)
        minutes_left[reading["reader"]] -= MINUTES
        if essay_id not in appeals and essay_id not in finished:
            could_take_an_appeal.add(reading["reader"])

    assert min(minutes_left.values()) >= 0, title
    for name, spare in exam["spare_minutes"].items():
        assert plan["assigned_minutes"][name] == spare - minutes_left[name], (title, name)

    check_risks(title, exam, readings, may_read, staying)
    could_take_an_appeal |= {reader for reader, left in minutes_left.items() if left >= MINUTES}
    for essay_id in appeals - readings.keys():
        assert not any(may_read(reader, essay_id) for reader in could_take_an_appeal), title

    return plan


def staff(count, readings):
    return {f"m{n}": readings * MINUTES for n in range(count)}


check(
    "time for a fifth of the essays",
    make_exam(staff(500, 20), lambda n: f"m{n % 500}", lambda n: [f"m{n // 100}"], 2_000),
    reading_count=10_000,
    exit_code=0,
)
check(
    "every essay is appealed",
    make_exam(staff(500, 20), lambda n: f"m{n % 500}", lambda n: [f"m{n // 100}"], ESSAYS),
    reading_count=10_000,
    exit_code=1,
)
check(
    "every essay is a check",
    make_exam(staff(100, 100), lambda n: f"m{n % 100}", lambda n: [], 0, checks_per_marker=ESSAYS),
    reading_count=10_000,
    exit_code=1,
)

# Bo is given many of the checks. Then Cy reads every essay that Bo can't, which covers those bands
# and frees Bo for riskier essays.
check(
    "checks are traded for riskier essays",
    make_exam(
        {**staff(500, 0), "Bo": 2_000 * MINUTES, "Cy": 10_000 * MINUTES},
        lambda n: f"m{n % 500}",
        lambda n: ["Bo"] if n < 10_000 else ["Cy"],
        appeal_count=0,
    ),
    reading_count=12_000,
    exit_code=0,
)

# The first half of the appeals fill m0, and then have to make way for the second half. This takes
# time in the square of one reader's load, which is 5,000 essays here.
check(
    "each late appeal displaces an early one",
    make_exam(
        {"marker": 0, **staff(2, 5_000)},
        lambda n: "marker",
        lambda n: ["m1"] if n >= 5_000 else [],
        appeal_count=10_000,
        size=10_000,
    ),
    reading_count=10_000,
    exit_code=0,
)


def carry_on(size, seconds):
    """Hands out a whole plan, finishes a third of it, has appeals come late, and withdraws essays."""
    markers = size // 100
    exam = make_exam(
        staff(markers, 20), lambda n: f"m{n % markers}", lambda n: [f"m{n // 100}"], size // 25, size=size
    )
    first = check(f"a first plan for {size:,} essays", exam, size // 5, 0)
    for index, (essay_id, reading) in enumerate(first["readings"].items()):
        exam["handed_out"][essay_id] = {"reader": reading["reader"]}
        if index % 3 == 0:
            score = exam["essays"][essay_id]["score"]
            exam["handed_out"][essay_id]["second_score"] = min(score + index % 7, 100)
    assert check("it's handed out whole", exam, size // 5, 0, seconds)["changes"] == []

    unread = [essay_id for essay_id in exam["essays"] if essay_id not in first["readings"]]
    exam["appeals"] += unread[:markers]
    assert len(check("appeals come late", exam, size // 5, 0, seconds)["changes"]) == 2 * markers

    exam["withdrawn"] = [essay_id for n, essay_id in enumerate(exam["essays"]) if n % 7 < 3] * 2
    check("nearly half of the essays are withdrawn", exam, size // 5, 0, seconds)

    exam["withdrawn"] = list(exam["essays"])
    finished_count = sum("second_score" in handout for handout in exam["handed_out"].values())
    check("every essay is withdrawn", exam, finished_count, 0, seconds)


# The aim for 2,000 essays is a second. The limits here leave room for a slow machine.
carry_on(2_000, seconds=3)
carry_on(ESSAYS, seconds=math.inf)

# Bo's time all goes on checking Cy, so each of these readings is refused only after a search
# through every one of those checks.
crowded = make_exam(
    {"Ann": 0, "Bo": 500 * MINUTES, "Cy": 500 * MINUTES},
    lambda n: "Ann" if n < 1_000 else "Cy",
    lambda n: [],
    appeal_count=0,
    checks_per_marker=1_000,
    size=2_000,
)
crowded["handed_out"] = {f"e{n}": {"reader": "Bo"} for n in range(400)}
refused = check("no handed-out reading can stay", crowded, 1_000, 1, seconds=3)
assert sum(change["old_reader"] == "Bo" for change in refused["changes"]) == 400
