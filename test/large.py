#!/usr/bin/env python3
"""Runs the built program, $PROGRAM, on a lot and a standard far larger than a depot's."""
import json
import os
import subprocess
import tempfile

STAGES, DEFECTS, RECORDS = 50, 10, 200_000
WEIGHT = 2**63 - 1  # The largest that a sample can have.

stages, samples, factors = [], [], []
for at in range(STAGES):
    names = [f"defect {at}.{n}" for n in range(DEFECTS)]
    weight = WEIGHT - at * DEFECTS
    stages.append({"name": f"stage {at}", "allowed_loss_percent": 0, "defects": names})
    samples.append({"weight_mg": weight, "picked_mg": dict.fromkeys(names, 1), "rest_mg": weight - DEFECTS})
    factors.append({"name": f"factor {at}", "defects": names, "basis": "stage 0", "max_percent": [0, 0.01]})

standard = {
    "name": "large",
    "grades": ["spotless", "nearly"],
    "stages": stages,
    "max_moisture_percent": [None, None],
    "max_moisture_spread_percent": 20,
    "factors": factors,
    "dry_to_percent": 0,
    "cleaning": {"removes_percent": {d: 100 for s in stages for d in s["defects"]}, "sound_loss_percent": 0},
}
lot = {
    "name": "large",
    "bags": [{"count": WEIGHT, "net_kg": 50}] * RECORDS,
    "moisture_percent": [10, 30] * RECORDS,
    "samples": samples,
}
with tempfile.TemporaryDirectory() as scratch:
    for name, value in [("standard.json", standard), ("lot.json", lot)]:
        with open(os.path.join(scratch, name), "w") as file:
            json.dump(value, file)

    command = [os.environ["PROGRAM"], "standard.json", "lot.json"]
    printed = subprocess.check_output(command, cwd=scratch, text=True, timeout=60)

words = " ".join(printed.split())

bags = WEIGHT * RECORDS
assert f"Delivered: {bags} bags, {bags * 50}.000 kg" in words
assert f"Moisture: {2 * RECORDS} readings, from 10.00% to 30.00%" in words

# A single milligram still breaks a limit of 0, and drying takes out just the fifth that is water.
assert "Result: nearly" in words
assert f"factor {STAGES - 1} 0.01% {bags * 40}.000 kg {bags * 10}.000 kg" in words
assert "cleaning spotless nothing" in words
