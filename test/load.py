"""Writes ten templates, makes forms for them, and runs the built program, $PROGRAM, on those."""
import json
import os
import random
import subprocess
import textwrap
import time
from pathlib import Path

rng = random.Random(1)
WORDS = ["".join(rng.choices("abcdefghilmnoprstu", k=rng.randint(2, 9))) for _ in range(600)]
ADDED = "Customer may cancel at any time."


def sentence():
    # A few words are much commoner than the rest, as in English.
    words = rng.choices(WORDS, [1 / (rank + 1) for rank in range(len(WORDS))], k=rng.randint(8, 30))
    return " ".join(words).capitalize() + "."


def document(customer, rows, total, terms):
    return f"Customer: {customer}\n\n{rows}\n\nThe total is {total}.\n\n{terms}\n"


def fill(number, row_count, terms):
    rows = "\n".join(f"Plan {row}    {row + 1}    ${row}.50" for row in range(row_count))
    text = textwrap.fill(" ".join(terms), rng.randint(40, 100))
    return document(f"Client {number} Ltd.", rows, f"${number},000", text)


def run(label, forms, *options):
    Path(label).mkdir()
    for number, text in enumerate(forms):
        Path(f"{label}/{number:04}").write_text(text)
    started = time.monotonic()
    command = [os.environ["PROGRAM"], "-t", "templates", "--format", "json", *options, label]
    done = subprocess.run(command, capture_output=True)
    print(f"{label}: {time.monotonic() - started:.1f} s")
    assert done.returncode == 1, done.stderr
    return json.loads(done.stdout)


def values(report):
    return {field["name"]: field.get("normalized") for field in report["fields"]}


# Ten templates of about 1,500 words, which differ in one sentence near the end.
shared = [sentence() for _ in range(80)]
versions = [shared[:75] + [sentence()] + shared[75:] for _ in range(10)]
Path("templates").mkdir()
for number, terms in enumerate(versions):
    rows = "{{repeat items}}\n{{product}}    {{seats: number}}    {{price: money}}\n{{end}}"
    marked = document("{{customer}}", rows, "{{total: money}}", " ".join(terms))
    Path(f"templates/{number}").write_text(marked)

forms = []
for number in range(500):
    terms = list(versions[number % 10])
    del terms[rng.randrange(70)]
    terms.insert(rng.randrange(70), ADDED)
    forms.append(fill(number + 1, 10, terms))
