#!/usr/bin/env python3
"""Runs the built program on made-up races in which each runner's true story is known."""
import csv
import json
import math
import os
import random
import subprocess
import time
from datetime import datetime, timedelta
from fractions import Fraction

GUN = datetime(2027, 4, 11, 7)
WAVE_GAP = 1200
rng = random.Random(1)


def stamp(seconds):
    return (GUN + timedelta(seconds=seconds)).isoformat(timespec="milliseconds") + "Z"


def true_times(course, start):
    pace, times = rng.uniform(200, 480), [start]
    for (_, before), (_, after) in zip(course, course[1:]):
        fade = 1 + 0.15 * after / 42195
        times.append(times[-1] + round((after - before) / 1000 * pace * fade * rng.uniform(0.97, 1.03)))
    return times


def rounded_up(printed):
    if not printed:
        return ""
    hours, minutes, seconds = map(Fraction, printed.split(":"))
    return str(timedelta(seconds=math.ceil(hours * 3600 + minutes * 60 + seconds)))


def check(name, course, outages, runners, unread=(), rulings=()):
    """Each runner is (wave, times by checkpoint, the reasons that they should be given).

    `unread` has each (bib, checkpoint) whose time is known only from a ruling.
    """
    with open("race.json", "w") as out:
        json.dump({
            "course": [{"name": f"{meters}m", "mat": mat, "meters": meters} for mat, meters in course],
            "waves": {str(wave): stamp(wave * WAVE_GAP) for wave in range(4)},
            "outages": [{"mat": mat, "from": stamp(a), "until": stamp(b)} for mat, a, b in outages],
        }, out)
    with open("runners.csv", "w") as out:
        out.write("bib,wave\n")
        out.writelines(f"{bib},{runner[0]}\n" for bib, runner in enumerate(runners))

    rows = []
    for bib, (_, times, _) in enumerate(runners):
        for checkpoint, ((mat, _), at) in enumerate(zip(course, times)):
            if (bib, checkpoint) in unread:
                continue
            if at is not None and not any(mat == down and a <= at <= b for down, a, b in outages):
                rows += [f"{bib},{mat},{stamp(at + repeat / 4)}\n" for repeat in range(2)]
    rng.shuffle(rows)
    with open("readings.csv", "w") as out:
        out.writelines(["bib,mat,time\n"] + rows)

    command = [os.environ["PROGRAM"], "race.json", "runners.csv", "readings.csv"]
    if rulings:
        with open("rulings.csv", "w") as out:
            out.writelines(["bib,ruling,subject,time,note\n"] + rng.sample(rulings, len(rulings)))
        command += ["--rulings", "rulings.csv"]

    began = time.time()
    printed = subprocess.run(command, check=True, stdout=subprocess.PIPE, text=True).stdout
    print(f"{name}: {len(rows)} readings in {time.time() - began:.1f} s")

    results = list(csv.DictReader(printed.splitlines()))
    assert len(results) == len(runners)
    for result, (_, times, reasons) in zip(results, runners):
        assert result["reasons"] == reasons, (result, reasons)
        if reasons not in ("no_finish", "finish_mat_down", "possible_finish"):
            hours, minutes, seconds = map(float, result["chip_time"].split(":"))
            # The start is the last of its two reads.
            assert hours * 3600 + minutes * 60 + seconds == times[-1] - times[0] - 0.25, result

    printed = subprocess.run(command + ["--official"], check=True, stdout=subprocess.PIPE, text=True).stdout
    for exact, official in zip(results, csv.DictReader(printed.splitlines()), strict=True):
        rounded = {column: rounded_up(exact[column]) for column in ("chip_time", "gun_time")}
        assert official == exact | rounded, (exact, official)


def city_marathon():
    course = [("line", 0), ("5", 5000), ("10", 10000), ("bridge", 15000), ("turn", 20000),
              ("bridge", 25000), ("30", 30000), ("35", 35000), ("40", 40000), ("line", 42195)]
    runners = []
    for bib in range(60_000):
        wave = rng.randrange(4)
        times, reasons = true_times(course, wave * WAVE_GAP + rng.randrange(600)), ""
        is_in_the_crowd = 5000 < times[3] < 9000
        if bib % 100 == 1:  # A missed chip.
            times[rng.randrange(1, 9)] = None
        elif bib % 100 == 2:  # Dropped out.
            stop = rng.randrange(1, 10)
            times, reasons = times[:stop] + [None] * (10 - stop), "no_finish"
        elif bib % 100 == 3 and is_in_the_crowd:  # Crossed the road at the bridge.
            saved = times[5] - times[3] - 120
            times = times[:4] + [None] + [at - saved for at in times[5:]]
            reasons = "shortened_course fast_pace"
        elif bib % 100 == 4:  # Took the subway from 35 to 40 km.
            saved = times[8] - times[7] - 480
            times, reasons = times[:8] + [at - saved for at in times[8:]], "fast_pace"
        times[1] = None  # This mat was never switched on, and nobody wrote a note.
        runners.append((wave, times, reasons))
    check("city", course, [("10", 4000, 5000), ("30", 10000, 13000)], runners)


def track_marathon():
    course = [("start", 0)] + [("line", 195 + 400 * lap) for lap in range(106)]
    runners = []
    for bib in range(40):
        times = true_times(course, 1)
        runners.append((0, times, "") if bib % 10 else (0, times[:70] + [None] * 37, "no_finish"))
    check("track", course, [("line", 3000, 3400)], runners)

    # One lap of each runner's wasn't read, and there's no note.
    runs = [true_times(course, 1) for _ in range(10)]
    for i, times in enumerate(runs):
        times[5 + 10 * i] = None
    check("track, missed reads", course, [], [(0, times, "unseen_lap") for times in runs])

    # A second, long outage hides some of the finishes. The first one leaves each lap count
    # uncertain, so a last reading within two laps' time of the second might not be the finish either.
    runs = [true_times(course, 1) for _ in range(40)]
    runners = []
    for times in runs:
        two_laps = times[-1] * 800 / 42195
        runners.append((0, times, "finish_mat_down" if 12000 - two_laps <= times[-1] <= 14000 else ""))
    check("track, lost finishes", course, [("line", 3000, 4800), ("line", 12000, 14000)], runners)


def lap_marathon():
    course = [("line", round(42195 * lap / 8)) for lap in range(9)]
    runners = []
    for bib in range(2000):
        times = true_times(course, rng.randrange(300))
        runners.append((0, times, "") if bib % 12 else (0, [None] * 9, "no_finish"))
    check("laps, with no-shows", course, [("line", 6900, 7200)], runners)


def early_starts():
    course = [("line", round(42195 * lap / 4)) for lap in range(5)]
    runners = []
    for bib in range(20_000):
        start = rng.randrange(-60, 0) if bib % 10 == 0 else rng.randrange(600)
        runners.append((0, true_times(course, start), "early_start" if start < 0 else ""))
    check("laps, with early starts", course, [("line", 6000, 7200)], runners)


def two_lap_marathon():
    course = [("line", 0), ("far", 10549), ("line", 21098), ("far", 31646), ("line", 42195)]
    runners = []
    for bib in range(20_000):
        times, reasons = true_times(course, rng.randrange(600)), ""
        if bib % 100 == 1:  # A missed chip at halfway.
            times[2], reasons = None, "possible_finish"
        elif bib % 100 == 2:  # Stopped at halfway, too soon to have run it all or not.
            is_too_soon = times[2] - times[0] - 0.25 < 42.195 * 150
            times, reasons = times[:3] + [None] * 2, "no_finish" if is_too_soon else "possible_finish"
        runners.append((0, times, reasons))
    check("two laps, far mat down", course, [("far", 0, 86400)], runners)


def ruled_marathon():
    course = [("line", 0), ("10", 10000), ("20", 20000), ("30", 30000), ("line", 42195)]
    runners, unread, rulings = [], set(), []
    for bib in range(60_000):
        times, reasons = true_times(course, rng.randrange(600)), ""
        rulings.append(f"{bib},time,42195m,{stamp(times[4])},video\n")
        if bib % 2:  # The others' finish readings are displaced.
            unread.add((bib, 4))
        if bib % 100 == 1:
            times[1] = times[2] = None
            rulings.append(f"{bib},accept,too_many_misses,,photos\n")
        elif bib % 100 == 2:
            reasons = "disqualified"
            rulings.append(f"{bib},disqualified,,,swapped bibs\n")
        runners.append((0, times, reasons))
    check("a ruling for everyone", course, [], runners, unread, rulings)


city_marathon()
track_marathon()
lap_marathon()
two_lap_marathon()
ruled_marathon()
early_starts()
