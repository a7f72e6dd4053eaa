#!/usr/bin/env python3
"""Checks that plenty of blood leaves a hospital with two trucks a week almost never short. That's
Brandon, in the Manitoba example under "weekly", with the donations doubled and then tripled."""
import json
import os
import re
import subprocess
from pathlib import Path

EXAMPLE = Path(__file__).resolve().parent.parent / "examples" / "manitoba.json"

for factor in (2, 3):
    scenario = json.loads(EXAMPLE.read_text())
    scenario["policies"] = [policy for policy in scenario["policies"] if policy["name"] == "weekly"]
    for product in scenario["products"]:
        for blood_type in product["types"]:
            blood_type["collected_per_day"] *= factor
    Path("plenty.json").write_text(json.dumps(scenario))

    tables = subprocess.check_output(
        [os.environ["PROGRAM"], "compare", "plenty.json", "--by-site"], text=True
    )
    needed, short = re.search(r"^Brandon +weekly +(\S+) +<?(\S+)", tables, re.MULTILINE).groups()
    assert float(short) < float(needed) / 200, (factor, needed, short)
