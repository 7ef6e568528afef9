#!/usr/bin/env python3
"""Runs the built program on long forms whose amounts have spaced thousands."""
from load import document, run, values, versions

# Each price could start at the quantity before it, and one product is unfilled.
rows = [f"Plan {row % 999 + 1} 500,00 €" for row in range(2000)]
rows[1000] = "________    1    1 200,00 €"
total = "1" + " 250" * 2000
[report] = run("spaced", [document("{{customer}}", "\n".join(rows), total, " ".join(versions[0]))])
found = values(report)
assert found["customer"] is None and found["items[1001].product"] is None
assert found["items[2000].price"] == "500.00" and found["total"] == total.replace(" ", "") + ".00"

# Each quantity could start in the name before it, and the customer is a long dotted line.
rows = "\n".join(f"Plan {row % 999 + 1} 250 $5" for row in range(2000))
[report] = run("quantities", [document(". " * 2000, rows, "$5", " ".join(versions[0]))])
found = values(report)
assert found["customer"] is None and len(report["changes"]) == 1
assert found["items[2000].seats"] is None and found["items[2000].price"] == "5.00"
