#!/usr/bin/env python3
"""Checks the built program's trace of the example against the scenario file itself, and works out
the comparison's totals again from that trace."""
import csv
import json
import os
import subprocess
from collections import Counter, defaultdict
from datetime import date
from pathlib import Path

EXAMPLE = Path(__file__).resolve().parent.parent / "examples" / "manitoba.json"
scenario = json.loads(EXAMPLE.read_text())
products = {product["name"]: product for product in scenario["products"]}
accepts = {
    (product["name"], blood_type["name"]): blood_type.get("accepts", [])
    for product in products.values()
    for blood_type in product["types"]
}


def run(command, *options):
    output = subprocess.run(
        [os.environ["PROGRAM"], command, EXAMPLE, "--seed", "3", *options],
        check=True, capture_output=True, text=True,
    ).stdout
    return list(csv.DictReader(output.splitlines()))


def audit(rows):
    """Follows every unit, and returns the totals for the days after the warm-up."""
    shelves = defaultdict(dict)  # (site, product, type) -> {unit: expiry}
    traveling = {}  # unit -> destination
    seen, routes, totals = set(), set(), Counter()

    for row in rows:
        event, site, unit, product = row["event"], row["site"], row["unit"], row["product"]
        shelf = shelves[site, product, row["type"]]
        exact = shelves[site, product, row["patient_type"]]
        is_scarce = bool(unit) and row["type"] in products[product]["scarce"]
        counts = Counter()

        if event == "collected":
            life = date.fromisoformat(row["expires"]) - date.fromisoformat(row["date"])
            assert unit not in seen and life.days == products[product]["shelf_life_days"], row
            seen.add(unit)
            shelf[unit] = row["expires"]
            counts.update(collected=1)
        elif event == "shipped":
            del shelf[unit]
            traveling[unit] = row["other_site"]
            route = (row["date"], site, row["other_site"])
            counts.update(shipments=route not in routes, returned=site != "center")
            routes.add(route)
        elif event == "arrived":
            assert traveling.pop(unit) == site, row
            shelf[unit] = row["expires"]
        elif event == "issued":
            is_substitute = row["type"] != row["patient_type"]
            assert row["date"] <= row["expires"] == min(shelf.values()), row
            if is_substitute:
                assert not exact and row["type"] in accepts[product, row["patient_type"]], row
            del shelf[unit]
            counts.update(
                needed=1, issued=1, substitutes=is_substitute, scarce_issued=is_scarce,
                scarce_substitutes=is_scarce and is_substitute,
            )
        elif event in ("discarded", "discarded_on_the_way"):
            assert row["expires"] < row["date"], row
            del (shelf if event == "discarded" else traveling)[unit]
            counts.update(expired=1, scarce_expired=is_scarce)
        elif event == "short":
            assert not exact, row
            missing = int(row["units_short"])
            counts.update(needed=missing, short=missing, patients_short=1)
        else:
            assert event == "uncovered", row
            counts.update(uncovered_days=1)

        if row["date"] >= scenario["start"]:
            totals.update(counts)

    totals.update(closing_stocked=sum(map(len, shelves.values())), closing_traveling=len(traveling))
    return totals


results = run("compare", "--runs", "1", "--csv")
assert len(results) == len(scenario["policies"])
for result in results:
    totals = audit(run("trace", "--policy", result["policy"]))
    for column in result.keys() - {"policy", "seed", "opening_stocked", "opening_traveling"}:
        assert int(result[column]) == totals[column], (result, column, totals[column])
