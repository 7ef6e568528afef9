#!/usr/bin/env python3
"""Runs the built program on many forms, and on a long one, with headers and footers."""
from pathlib import Path

from load import ADDED, fill, forms, run, values, versions


def paginate(text, lines_per_page):
    lines = text.split("\n")
    pages = [lines[at:at + lines_per_page] for at in range(0, len(lines), lines_per_page)]
    return "".join(
        "\n".join(["\fEnvelope ID: 7F3A", *page, f"Page {number} of {len(pages)}\n"])
        for number, page in enumerate(pages, 1)
    )


# A header and a footer every few lines change nothing that's read, and each of them is listed.
Path("margins").write_text("Page {{page}} of {{pages}}\nEnvelope ID: {{envelope: code}}\n")
long_form = fill(1, 2000, [ADDED] + versions[0])
for label, plain, size in [("paged", forms, 40), ("stamps", [long_form], 2)]:
    # Blank lines beside a margin go with it, so these forms have none.
    plain = [form.replace("\n\n", "\n") for form in plain]
    paged = [paginate(form, size) for form in plain]
    before = run(f"{label}-before", plain)
    for text, old, new in zip(paged, before, run(label, paged, "--margins", "margins")):
        assert values(new) == {**values(old), "envelope": "7F3A"}
        assert new["template"] == old["template"] and new["broken_pages"] == []
        assert [change.get("redline") for change in new["changes"]] == [
            change.get("redline") for change in old["changes"]
        ]
        assert len(new["margins"]) == 2 * text.count("\f")
