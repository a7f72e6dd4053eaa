#!/usr/bin/env python3
"""Checks that the time of a run goes by how many units it handles, and not by how many are in
stock. It runs the same donations and patients with a shelf life of 5 days, and then of a year."""
import json
import os
import resource
import subprocess


def cpu_seconds(shelf_life):
    scenario = {
        "start": "2027-01-01",
        "days": 365,
        "products": [{
            "name": "plasma",
            "shelf_life_days": shelf_life,
            "types": [{"name": "O", "collected_per_day": 1000, "patient_share": 1}],
        }],
        "hospitals": [
            {
                "name": name,
                "shipping_days": 1,
                "demand": [{"product": "plasma", "patients_per_day": 400}],
            }
            for name in ("City", "Town")
        ],
        "policies": [{"name": "trial", "stock": [{"days_of_demand": 3}]}],
    }
    with open("plasma.json", "w") as file:
        json.dump(scenario, file)

    before = resource.getrusage(resource.RUSAGE_CHILDREN).ru_utime
    subprocess.run(
        [os.environ["PROGRAM"], "compare", "plasma.json", "--runs", "1"],
        check=True, capture_output=True,
    )
    return resource.getrusage(resource.RUSAGE_CHILDREN).ru_utime - before


shallow, deep = cpu_seconds(5), cpu_seconds(365)
assert deep < 5 * shallow, f"{deep:.1f} s against {shallow:.1f} s"
