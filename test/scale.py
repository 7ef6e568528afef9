#!/usr/bin/env python3
"""Runs the built program, $PROGRAM, on a real team's load and on very long forms."""
import json
import os
import random
import subprocess
import textwrap
import time
from pathlib import Path

rng = random.Random(1)
WORDS = ["".join(rng.choices("abcdefghilmnoprstu", k=rng.randint(2, 9))) for _ in range(600)]
ADDED = "Customer may cancel at any time."


def sentence():
    # A few words are much commoner than the rest, as in English.
    words = rng.choices(WORDS, [1 / (rank + 1) for rank in range(len(WORDS))], k=rng.randint(8, 30))
    return " ".join(words).capitalize() + "."


def document(customer, rows, total, terms):
    return f"Customer: {customer}\n\n{rows}\n\nThe total is {total}.\n\n{terms}\n"


def fill(number, row_count, terms):
    rows = "\n".join(f"Plan {row}    {row + 1}    ${row}.50" for row in range(row_count))
    text = textwrap.fill(" ".join(terms), rng.randint(40, 100))
    return document(f"Client {number} Ltd.", rows, f"${number},000", text)


def run(label, forms, *options):
    Path(label).mkdir()
    for number, text in enumerate(forms):
        Path(f"{label}/{number:04}").write_text(text)
    started = time.monotonic()
    command = [os.environ["PROGRAM"], "-t", "templates", "--format", "json", *options, label]
    done = subprocess.run(command, capture_output=True)
    print(f"{label}: {time.monotonic() - started:.1f} s")
    assert done.returncode == 1, done.stderr
    return json.loads(done.stdout)


def values(report):
    return {field["name"]: field.get("normalized") for field in report["fields"]}


# Ten templates of about 1,500 words, which differ in one sentence near the end.
shared = [sentence() for _ in range(80)]
versions = [shared[:75] + [sentence()] + shared[75:] for _ in range(10)]
Path("templates").mkdir()
for number, terms in enumerate(versions):
    rows = "{{repeat items}}\n{{product}}    {{seats: number}}    {{price: money}}\n{{end}}"
    marked = document("{{customer}}", rows, "{{total: money}}", " ".join(terms))
    Path(f"templates/{number}").write_text(marked)

forms = []
for number in range(500):
    terms = list(versions[number % 10])
    del terms[rng.randrange(70)]
    terms.insert(rng.randrange(70), ADDED)
    forms.append(fill(number + 1, 10, terms))
reports = run("hundreds", forms)
assert len(reports) == 500
for number, report in enumerate(reports):
    assert report["template"] == f"templates/{number % 10}"
    assert values(report)["total"] == f"{number + 1}000.00"
    assert sorted(change["change"] for change in report["changes"]) == ["added", "removed"]

[report] = run("rows", [fill(1, 5000, versions[0] + [ADDED])])
assert values(report)["items[5000].price"] == "4999.50" and len(report["changes"]) == 1

[report] = run("attachment", [fill(1, 10, versions[3] + [sentence() for _ in range(1000)])])
assert report["template"] == "templates/3" and len(report["changes"]) == 1000

[report] = run("unrelated", [" ".join(sentence() for _ in range(500))])
assert report["verdict"] == "unmatched"

# Each price could start at the quantity before it, and one product is unfilled.
rows = [f"Plan {row % 999 + 1} 500,00 €" for row in range(2000)]
rows[1000] = "________    1    1 200,00 €"
total = "1" + " 250" * 2000
[report] = run("spaced", [document("{{customer}}", "\n".join(rows), total, " ".join(versions[0]))])
found = values(report)
assert found["customer"] is None and found["items[1001].product"] is None
assert found["items[2000].price"] == "500.00" and found["total"] == total.replace(" ", "") + ".00"

# Each quantity could start in the name before it, and the customer is a long dotted line.
rows = "\n".join(f"Plan {row % 999 + 1} 250 $5" for row in range(2000))
[report] = run("quantities", [document(". " * 2000, rows, "$5", " ".join(versions[0]))])
found = values(report)
assert found["customer"] is None and len(report["changes"]) == 1
assert found["items[2000].seats"] is None and found["items[2000].price"] == "5.00"


def paginate(text, lines_per_page):
    lines = text.split("\n")
    pages = [lines[at:at + lines_per_page] for at in range(0, len(lines), lines_per_page)]
    return "".join(
        "\n".join(["\fEnvelope ID: 7F3A", *page, f"Page {number} of {len(pages)}\n"])
        for number, page in enumerate(pages, 1)
    )


# A header and a footer every few lines change nothing that's read, and each of them is listed.
Path("margins").write_text("Page {{page}} of {{pages}}\nEnvelope ID: {{envelope: code}}\n")
for label, plain, size in [("paged", forms, 40), ("stamps", [fill(1, 2000, [ADDED] + versions[0])], 2)]:
    # Blank lines beside a margin go with it, so these forms have none.
    plain = [form.replace("\n\n", "\n") for form in plain]
    paged = [paginate(form, size) for form in plain]
    before = run(f"{label}-before", plain)
    for text, old, new in zip(paged, before, run(label, paged, "--margins", "margins")):
        assert values(new) == {**values(old), "envelope": "7F3A"}
        assert new["template"] == old["template"] and new["broken_pages"] == []
        assert [change.get("redline") for change in new["changes"]] == [
            change.get("redline") for change in old["changes"]
        ]
        assert len(new["margins"]) == 2 * text.count("\f")
