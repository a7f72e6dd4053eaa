#!/usr/bin/env python3
"""Runs the built program on a network the size of all of Canada's: 300 hospitals, and over 800,000
units a year. It tries no urgent supply, a usual floor and the highest one, and then holds the last
few units of each shelf, and the most that it can."""
import csv
import json
import os
import subprocess

SHARES = {"O+": 39, "O-": 7, "A+": 36, "A-": 6, "B+": 7.6, "B-": 1.4, "AB+": 2.5, "AB-": 0.5}
hospitals = [
    {
        "name": f"hospital {n}",
        "shipping_days": 1 if n < 100 else 1 + n % 4,
        "demand": [
            {"product": "red", "patients_per_day": 10 if n < 100 else 0.1, "units_per_patient": 2}
        ],
    }
    for n in range(300)
]
remote = [hospital["name"] for hospital in hospitals[100:]]
types = [
    {"name": name, "collected_per_day": share * 23, "patient_share": share, "accepts": ["O-"]}
    for name, share in SHARES.items()
]
scenario = {
    "start": "2027-01-01",
    "days": 365,
    "products": [{"name": "red", "shelf_life_days": 42, "types": types}],
    "hospitals": hospitals,
    "closures": [{"hospitals": [name], "chance_per_day": 0.02, "days": 4} for name in remote],
    "policies": [{
        "name": "rotate",
        "stock": [{"days_of_demand": 7, "units": 2}],
        "returns": [{"hospitals": remote, "to": "hospital 0", "days_left": 12}],
    }],
}
sources = [{"from": f"hospital {n}", "shipping_days": 1, "keep": 5} for n in range(5)]
sources.append({"from": "center", "shipping_days": 0, "by_air": True})
scenario["policies"] += [
    scenario["policies"][0]
    | {"name": f"floor {floor}", "urgent": [{"floor": floor, "sources": sources}]}
    for floor in (2, 1_000_000)
]
scenario["policies"] += [
    scenario["policies"][1] | {"name": f"last {units}", "reserve": [{"last_units": units}]}
    for units in (5, 1_000_000)
]
with open("national.json", "w") as file:
    json.dump(scenario, file)

output = subprocess.run(
    [os.environ["PROGRAM"], "compare", "national.json", "--runs", "1", "--csv"],
    check=True, capture_output=True, text=True,
).stdout
rows = list(csv.DictReader(output.splitlines()))


def total(row, *columns):
    return sum(int(row[column]) for column in columns)


assert [int(row["flights"]) > 0 for row in rows] == [False, True, True, True, True], rows
assert [int(row["substitutes"]) > 0 for row in rows[3:]] == [True, False], rows
for row in rows:
    assert abs(total(row, "collected") - 2300 * 365) < 5000, row
    assert abs(total(row, "needed") - 2040 * 365) < 7000, row
    assert total(row, "opening_stocked", "opening_traveling", "collected") == total(
        row, "issued", "expired", "closing_stocked", "closing_traveling"
    ), row
