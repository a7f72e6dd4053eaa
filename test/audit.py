#!/usr/bin/env python3
"""Checks the built program's trace of an example against the scenario file itself, and works out
the comparison's CSV and tables again from that trace. It also checks that README.md shows what the
example prints, and the whole of the small one."""
import csv
import json
import os
import re
import subprocess
import sys
from collections import Counter, defaultdict
from datetime import date
from pathlib import Path

ROOT = Path(__file__).resolve().parent.parent
if len(sys.argv) == 1:
    for name in ("small.json", "manitoba.json", "urgent.json"):
        subprocess.run([sys.executable, __file__, name], check=True)
    sys.exit()

EXAMPLE = ROOT / "examples" / sys.argv[1]
scenario = json.loads(EXAMPLE.read_text())
products = {product["name"]: product for product in scenario["products"]}
accepts = {
    (product["name"], blood_type["name"]): blood_type.get("accepts", [])
    for product in products.values()
    for blood_type in product["types"]
}


def output_of(command, *options):
    return subprocess.run(
        [os.environ["PROGRAM"], command, EXAMPLE, "--seed", "3", *options],
        check=True, capture_output=True, text=True,
    ).stdout


def run(command, *options):
    return list(csv.DictReader(output_of(command, *options).splitlines()))


def audit(rows):
    """Follows every unit, and returns the totals for the days after the warm-up: for the whole
    network, and for each site and each type."""
    shelves = defaultdict(dict)  # (site, product, type) -> {unit: expiry}
    traveling = {}  # unit -> destination
    seen, routes, totals = set(), set(), Counter()
    groups = defaultdict(Counter)

    for row in rows:
        if row["date"] >= scenario["start"] and "opening_stocked" not in totals:
            totals["opening_stocked"] = sum(map(len, shelves.values()))
            totals["opening_traveling"] = len(traveling)

        event, site, unit, product = row["event"], row["site"], row["unit"], row["product"]
        shelf = shelves[site, product, row["type"]]
        exact = shelves[site, product, row["patient_type"]]
        is_scarce = bool(unit) and row["type"] in products[product]["scarce"]
        counts = Counter()

        if event == "collected":
            life = date.fromisoformat(row["expires"]) - date.fromisoformat(row["date"])
            assert unit not in seen and life.days == products[product]["shelf_life_days"], row
            seen.add(unit)
            shelf[unit] = row["expires"]
            counts.update(collected=1)
        elif event in ("shipped", "rushed", "flown"):
            del shelf[unit]
            traveling[unit] = row["other_site"]
            route = (row["date"], site, row["other_site"], event)
            counts.update(shipments=route not in routes)
            if event == "shipped":
                counts.update(returned=site != "center")
            else:
                counts.update(urgent_units=1, urgent_out=1)
                counts["flights" if event == "flown" else "urgent_by_road"] = route not in routes
            routes.add(route)
        elif event == "arrived":
            assert traveling.pop(unit) == site, row
            shelf[unit] = row["expires"]
        elif event == "issued":
            is_substitute = row["type"] != row["patient_type"]
            assert row["date"] <= row["expires"] == min(shelf.values()), row
            if is_substitute:
                assert not exact and row["type"] in accepts[product, row["patient_type"]], row
            del shelf[unit]
            counts.update(
                needed=1, issued=1, substitutes=is_substitute, scarce_issued=is_scarce,
                scarce_substitutes=is_scarce and is_substitute,
            )
        elif event in ("discarded", "discarded_on_the_way"):
            assert row["expires"] < row["date"], row
            del (shelf if event == "discarded" else traveling)[unit]
            counts.update(expired=1, scarce_expired=is_scarce)
        elif event == "short":
            assert not exact, row
            missing = int(row["units_short"])
            counts.update(needed=missing, short=missing, patients_short=1)
        else:
            assert event == "uncovered", row
            counts.update(uncovered_days=1)

        if row["date"] >= scenario["start"]:
            totals.update(counts)
            for measure, count in counts.items():
                blood_type = row["patient_type" if measure in ("needed", "short") else "type"]
                groups[f"{product} {blood_type}"][measure] += count
                is_inbound = measure in ("shipments", "urgent_units")
                groups[row["other_site"] if is_inbound else site][measure] += count

    totals.update(closing_stocked=sum(map(len, shelves.values())), closing_traveling=len(traveling))
    return totals, groups


audits = {
    policy["name"]: audit(run("trace", "--policy", policy["name"]))
    for policy in scenario["policies"]
}

results = run("compare", "--runs", "1", "--csv")
assert [result["policy"] for result in results] == list(audits)
for result in results:
    totals, _ = audits[result["policy"]]
    for column in result.keys() - {"policy", "seed"}:
        assert int(result[column]) == totals[column], (result, column, totals[column])

_, summary, balance, by_site, by_type = (
    [re.split(r"\s{2,}", line.strip()) for line in table.splitlines()]
    for table in output_of("compare", "--runs", "1", "--by-site", "--by-type").split("\n\n")
)

assert summary[0] == list(audits)
for column, (totals, groups) in enumerate(audits.values(), start=1):
    urgent_rows = {
        "urgent by road": totals["urgent_by_road"],
        "flights": totals["flights"],
        "Urgent units": totals["urgent_units"],
    } if any(policy.get("urgent") for policy in scenario["policies"]) else {}
    assert {row[0]: int(row[column]) for row in summary[1:] + balance} == {
        "Units needed": totals["needed"],
        "Units short": totals["short"],
        "in the worst run": totals["short"],
        "Patients short": totals["patients_short"],
        "Hospital days uncovered": totals["uncovered_days"],
        "Units expired": totals["expired"],
        "at the center": groups["center"]["expired"],
        "Shipments": totals["shipments"],
        **urgent_rows,
        "Units returned": totals["returned"],
        "Substitutes issued": totals["substitutes"],
        "Scarce units issued": totals["scarce_issued"],
        "as substitutes": totals["scarce_substitutes"],
        "Scarce units expired": totals["scarce_expired"],
        "On hand at the start": totals["opening_stocked"] + totals["opening_traveling"],
        "+ collected": totals["collected"],
        "- issued": totals["issued"],
        "- discarded": totals["expired"],
        "= stocked at the end": totals["closing_stocked"],
        "and traveling": totals["closing_traveling"],
    }, (summary, balance, totals)

MEASURES = {
    "Needed": "needed", "Short": "short", "Expired": "expired", "Returned": "returned",
    "Uncovered days": "uncovered_days", "Shipments in": "shipments",
    "Scarce issued": "scarce_issued", "Collected": "collected", "Issued": "issued",
    "As substitutes": "substitutes", "Urgent in": "urgent_units", "Urgent out": "urgent_out",
}
for (header, *rows), size in (by_site, len(scenario["hospitals"]) + 1), (by_type, len(accepts)):
    assert len(rows) == size * len(audits)
    for row in rows:
        if len(row) == len(header):  # Only a group's first row names it.
            group = row.pop(0)
        policy, *numbers = row
        _, groups = audits[policy]
        expected = [str(groups[group][MEASURES[title]]) for title in header[2:]]
        assert numbers == expected, (group, row, expected)

printed = subprocess.check_output([os.environ["PROGRAM"], "compare", EXAMPLE], text=True)
shown = f"compare examples/{EXAMPLE.name}\n```\n```\n{printed}```"
readme = (ROOT / "README.md").read_text()
assert shown in readme, printed
if EXAMPLE.name == "small.json":
    assert f"```json\n{EXAMPLE.read_text()}```" in readme, "README.md shows a different scenario"
