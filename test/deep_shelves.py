#!/usr/bin/env python3
"""Checks that the time of a run goes by how many units it handles, and not by how many are in
stock. It runs the same donations and patients with a shelf life of 5 days, and then of a year,
under policies that add and take units at each part of a deep shelf."""
import json
import os
import resource
import subprocess

WINTER = {"from": "11-01", "to": "03-31"}


def policies(shelf_life):
    small, huge, half_life = {"days_of_demand": 3}, {"units": 1_000_000}, shelf_life // 2
    return {
        "the center sends its oldest": {"stock": [small]},
        "the center sends its freshest": {"stock": [small | {"send": "freshest"}]},
        "the center sends from the middle": {"stock": [small | {"min_days_left": half_life}]},
        "hospitals hold all the stock": {"stock": [huge]},
        "a hospital returns its older half": {
            "stock": [huge, {"hospitals": ["Town"], "season": WINTER}],
            "returns": [{"to": "City", "days_left": half_life}],
        },
        "all the stock is lent or flown to one hospital": {
            "stock": [huge],
            "urgent": [
                {"hospitals": ["City"], "floor": 1_000_000, "sources": [
                    {"from": "Town", "shipping_days": 1},
                    {"from": "center", "shipping_days": 1, "by_air": True, "keep": 500},
                ]},
            ],
        },
    }


def cpu_seconds(shelf_life, name):
    scenario = {
        "start": "2027-01-01",
        "days": 365,
        "products": [{
            "name": "plasma",
            "shelf_life_days": shelf_life,
            "types": [{"name": "O", "collected_per_day": 1000, "patient_share": 1}],
        }],
        "hospitals": [
            {
                "name": hospital,
                "shipping_days": 1,
                "demand": [{"product": "plasma", "patients_per_day": 300}],
            }
            for hospital in ("City", "Town")
        ],
        "policies": [{"name": name} | policies(shelf_life)[name]],
    }
    with open("plasma.json", "w") as file:
        json.dump(scenario, file)

    before = resource.getrusage(resource.RUSAGE_CHILDREN).ru_utime
    subprocess.run(
        [os.environ["PROGRAM"], "compare", "plasma.json", "--runs", "1"],
        check=True, capture_output=True,
    )
    return resource.getrusage(resource.RUSAGE_CHILDREN).ru_utime - before


times = {name: (cpu_seconds(5, name), cpu_seconds(365, name)) for name in policies(5)}
report = "".join(
    f"\n{name}: {deep:.2f} s against {shallow:.2f} s" for name, (shallow, deep) in times.items()
)
assert all(deep < 5 * shallow for shallow, deep in times.values()), report
