#!/usr/bin/env python3
"""Runs the built program on many orders that were saved twice, and on many that share one ID."""
from pathlib import Path

from load import ADDED, fill, run, versions

Path("margins").write_text("Order ID: {{order: code}}\n")
OPTIONS = ["--margins", "margins", "--id", "order"]


def saved(order, number, row_count=10):
    # Each call wraps the terms at a width of its own.
    return f"Order ID: {order}\n" + fill(number + 1, row_count, versions[number % 10] + [ADDED])


reports = run("twice", [saved(f"Q-{at % 250}", at % 250) for at in range(500)], *OPTIONS)
assert [report["form"] for report in reports] == [f"twice/{at:04}" for at in range(500)]
assert [report.get("copy_of") for report in reports] == [None] * 250 + [
    f"twice/{at:04}" for at in range(250)
]

# Each of these is compared with every one before it.
reports = run("one-id", [saved("TBD", number) for number in range(500)], *OPTIONS)
assert [report["verdict"] for report in reports] == ["review"] * 500
assert [report.get("differs_from") for report in reports] == [None] + ["one-id/0000"] * 499

reports = run("long", [saved("Q-1", 0, rows) for rows in [2000, 2000, 1999]], *OPTIONS)
assert [report["verdict"] for report in reports] == ["review", "copy", "review"]
