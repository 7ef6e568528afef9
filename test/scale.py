#!/usr/bin/env python3
"""Runs the built program, $PROGRAM, on a real team's load and on very long forms."""
from load import ADDED, fill, forms, run, values, versions

reports = run("hundreds", forms)
assert len(reports) == 500
for number, report in enumerate(reports):
    assert report["template"] == f"templates/{number % 10}"
    assert values(report)["total"] == f"{number + 1}000.00"
    assert sorted(change["change"] for change in report["changes"]) == ["added", "removed"]

[report] = run("rows", [fill(1, 5000, versions[0] + [ADDED])])
assert values(report)["items[5000].price"] == "4999.50" and len(report["changes"]) == 1
