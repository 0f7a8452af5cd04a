#!/usr/bin/env python3
"""Runs the built program, $PROGRAM, on a lot and a standard far larger than a depot's."""
import json
import math
import os
import subprocess
import tempfile
from fractions import Fraction

STAGES, DEFECTS, RECORDS = 50, 10, 200_000
WEIGHT = 2**63 - 1  # The largest that a sample can have.

stages, samples, factors = [], [], []
for at in range(STAGES):
    names = [f"defect {at}.{n}" for n in range(DEFECTS)]
    weight = WEIGHT - at * DEFECTS  # After the first, it's under its least weight, but all that was left.
    stages.append({"name": f"stage {at}", "allowed_loss_percent": 0, "min_sample_mg": WEIGHT, "defects": names})
    samples.append({"weight_mg": weight, "picked_mg": dict.fromkeys(names, 1), "rest_mg": weight - DEFECTS})
    factors.append({"name": f"factor {at}", "defects": names, "basis": "stage 0", "max_percent": [0, 0.01]})

standard = {
    "name": "large",
    "grades": ["spotless", "nearly"],
    "stages": stages,
    "max_moisture_percent": [None, None],
    "max_moisture_spread_percent": 20,
    "factors": factors,
    "dry_to_percent": 0,
    "cleaning": {"removes_percent": {d: 100 for s in stages for d in s["defects"]}, "sound_loss_percent": 0},
}
lot = {
    "name": "large",
    "bags": [{"count": WEIGHT, "net_kg": 50}] * RECORDS,
    "moisture_percent": [10, 30] * RECORDS,
    "samples": samples,
}


def report(*options, **files):
    """Saves the files as JSON, and returns the report with single spaces between its words."""
    with tempfile.TemporaryDirectory() as scratch:
        for name, value in files.items():
            with open(os.path.join(scratch, f"{name}.json"), "w") as file:
                json.dump(value, file)

        command = [os.environ["PROGRAM"], "standard.json", "lot.json", *options]
        return " ".join(subprocess.check_output(command, cwd=scratch, text=True, timeout=60).split())


words = report(standard=standard, lot=lot)

bags = WEIGHT * RECORDS
assert f"Delivered: {bags} bags, {bags * 50}.000 kg" in words
assert f"Moisture: {2 * RECORDS} readings, from 10.00% to 30.00%" in words

# A single milligram still breaks a limit of 0, and drying takes out just the fifth that is water.
assert "Result: nearly" in words
assert f"factor {STAGES - 1} 0.01% {bags * 40}.000 kg {bags * 10}.000 kg" in words
assert "cleaning spotless nothing" in words

# Every grade but the last needs one cleaning, and each needs a point more drying than the next.
GRADES = 21
standard["grades"] = [f"grade {n}" for n in range(GRADES)]
standard["max_moisture_percent"] = list(range(GRADES))
for factor in factors:
    factor["max_percent"] = [0] * (GRADES - 1) + [0.01]

prices = {
    "per_quintal": [1_000_000] * 11 + [0] * (GRADES - 11),
    "below_grade_per_quintal": 0,
    "cleaning_per_quintal": 1_000_000,
    "drying_per_quintal_point": 1_000_000,
    "max_cleanings": 5,
}
words = report("--prices", "prices.json", standard=standard, lot=lot, prices=prices)
for n in range(GRADES - 1):
    assert f"grade {n} 1 cleaning, drying to {n}.00% " in words
assert f"grade 20 no treatment {bags * 50}.000 kg 0.00 0.00 0.00 Advice: no treatment." in words

# When treatment is free, the best plan stops at the wettest grade that has a price.
prices.update(cleaning_per_quintal=0, drying_per_quintal_point=0)
words = report("--prices", "prices.json", standard=standard, lot=lot, prices=prices)
sound = Fraction(WEIGHT - STAGES * DEFECTS, WEIGHT)
grams = math.floor(bags * 50_000 * sound * Fraction(80, 90) + Fraction(1, 2))
assert f"Advice: 1 cleaning, drying to 10.00%, for grade 10 and Rs {grams * 10}.00 more." in words
assert words.count("where the limit is 0.00% (no margin)") == STAGES

# The lot is of the best grade, so every worse one is searched. Only the screenings have a price.
standard["max_moisture_percent"] = list(range(21, 21 + GRADES))
for factor in factors:
    factor["max_percent"] = [0.01] * GRADES

standard["cleaning"]["sound_loss_percent"] = 50
prices.update(per_quintal=[0] * GRADES, screenings_per_quintal=1_000_000)
words = report("--prices", "prices.json", standard=standard, lot=lot, prices=prices)
screenings = bags * 50_000 - math.floor(bags * 50_000 * sound / 32 + Fraction(1, 2))
assert f"{screenings // 1000}.{screenings % 1000:03} kg {screenings * 10}.00 0.00 " in words
assert f"Advice: 5 cleanings, for Rs {screenings * 10}.00 more from the screenings. The lot is still grade 0." in words

# With no factors, every defect is named as not graded.
standard["factors"] = []
words = report(standard=standard, lot=lot)
assert words.count("Not graded, since no factor counts it: defect ") == STAGES * DEFECTS
