#!/usr/bin/env python3
"""Searches a million marriages with the built program, and checks it by scanning the file."""
import collections
import csv
import functools
import os
import re
import subprocess
import unicodedata

PROGRAM = os.environ["PROGRAM"]

# The two beginnings, and the first and last year. These are already folded.
SEARCHES = [
    ("", "", 1, 9999),
    ("m", "s", 1, 9999),
    ("m", "ma", 1, 9999),
    ("li", "li", 1940, 1960),
    ("muller$", "", 1950, 1950),
    ("sch", "sch", 1900, 1910),
    ("weiss", "yil", 2000, 2024),
    ("vander", "obr", 1, 9999),
    ("x", "s", 1, 9999),
]


@functools.cache
def key(surname):
    plain = surname.casefold().replace("ø", "o").replace("ı", "i")
    return re.sub("[^a-z]", "", unicodedata.normalize("NFD", plain)) + "$"


def keys(surname, former):
    return tuple(key(name) for name in [surname, *re.split("[;,\r\n]", former)] if name.strip())


def read_register(path):
    with open(path, encoding="utf-8", newline="") as file:
        rows = csv.reader(file)
        next(rows)
        return [(" ".join(r[:3]), int(r[2]), keys(*r[4:6]), keys(*r[7:9])) for r in rows]


def fits(names, beginning):
    return any(name.startswith(beginning) for name in names)


def next_letters(marriage, asked, other):
    """Returns what can follow `asked` in one partner, while the other partner fits `other`."""
    _, _, a, b = marriage
    return {
        name[: len(asked) + 1]
        for names, spouse in ((a, b), (b, a))
        for name in names
        if name.startswith(asked) and fits(spouse, other)
    }


def check(marriages, one, other, first, last, replies):
    found = [m for m in marriages if first <= m[1] <= last and next_letters(m, one, other)]
    asking, listing, swapped = replies
    assert asking == swapped, (asking, swapped)
    assert [" ".join(line.split()[:3]) for line in listing[2:]] == [m[0] for m in found]
    if len(found) <= 20:
        assert asking == listing
        return

    assert asking[0].startswith(f"{len(found):,} marriages"), asking
    questions = [
        collections.Counter(choice for m in found for choice in next_letters(m, asked, rest))
        for asked, rest in sorted([(one, other), (other, one)])
        if not asked.endswith("$")
    ]
    best = min(questions, key=lambda choices: max(choices.values()))
    cells = " ".join(line for line in asking if line.startswith("  ")).split()
    assert dict(zip(cells[::2], cells[1::2])) == {c: f"{n:,}" for c, n in best.items()}, asking


def main():
    with open("register.csv", "wb") as file:
        subprocess.run([PROGRAM, "invent", "1000000"], stdout=file, check=True)

    typed = "".join(
        f"{a or '-'} {b or '-'} {first:04}-{last:04}\nall\n"
        f"{b or '-'} {a or '-'} {first:04}-{last:04}\n"
        for a, b, first, last in SEARCHES
    )
    command = [PROGRAM, "desk", "register.csv"]
    printed = subprocess.check_output(command, input=typed, encoding="utf-8")
    replies = [reply.splitlines() for reply in printed.rstrip().split("\n\n")]
    assert len(replies) == 3 * len(SEARCHES)

    marriages = read_register("register.csv")
    for i, search in enumerate(SEARCHES):
        check(marriages, *search, replies[3 * i : 3 * i + 3])


main()
