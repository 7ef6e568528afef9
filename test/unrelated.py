#!/usr/bin/env python3
"""Runs the built program on long texts that no template has."""
from load import fill, run, sentence, versions

[report] = run("attachment", [fill(1, 10, versions[3] + [sentence() for _ in range(1000)])])
assert report["template"] == "templates/3" and len(report["changes"]) == 1000

[report] = run("unrelated", [" ".join(sentence() for _ in range(500))])
assert report["verdict"] == "unmatched"
