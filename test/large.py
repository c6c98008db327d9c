#!/usr/bin/env python3
"""Searches a million marriages with the built program, and checks it by scanning the file."""
import collections
import csv
import functools
import os
import pathlib
import re
import subprocess
import unicodedata

PROGRAM = os.environ["PROGRAM"]
SURNAME, GIVEN = 0, 1

# The two names, and the first and last year. These are already folded.
SEARCHES = [
    ("", "", 1, 9999),
    ("m", "s", 1, 9999),
    ("m", "ma", 1, 9999),
    ("li", "li", 1940, 1960),
    ("muller$", "", 1950, 1950),
    ("sch", "sch", 1900, 1910),
    ("weiss", "yil", 2000, 2024),
    ("vander", "obr", 1, 9999),
    ("x", "s", 1, 9999),
    ("muller$", "schmidt$", 1, 9999),
    ("+a", "", 1, 9999),
    ("mu+ada", "sch", 1948, 1952),
    ("li+a", "li", 1, 9999),
    ("li$+a", "li$+an", 1, 9999),
    ("muller$+jo", "smith$+zoe$", 1, 9999),
    ("sc+ma", "muller$", 1900, 1950),
]


@functools.cache
def key(surname):
    plain = surname.casefold().replace("ø", "o").replace("ı", "i")
    return re.sub("[^a-z]", "", unicodedata.normalize("NFD", plain)) + "$"


def keys(*names):
    """Puts a space before each name's key, so that `" mu" in keys` tries all their beginnings."""
    return "".join(" " + key(name) for name in names if name.strip())


def partner(given, surname, former):
    """An invented given name is a single word, and is never unknown."""
    return keys(surname, *re.split("[;,\r\n，、،；؛]", former)), keys(given)


def read_register(path):
    with open(path, encoding="utf-8", newline="") as file:
        rows = csv.reader(file)
        next(rows)
        return [(" ".join(r[:3]), int(r[2]), partner(*r[3:6]), partner(*r[6:9])) for r in rows]


def sought(typed):
    surname, _, given = typed.partition("+")
    return " " + surname, " " + given


def fits(person, beginnings):
    return beginnings[SURNAME] in person[SURNAME] and beginnings[GIVEN] in person[GIVEN]


def next_letters(marriage, part, asked, other):
    """Returns what can come next in a name of `asked`, while the other partner fits `other`."""
    _, _, a, b = marriage
    so_far = asked[part].strip()
    return {
        ("+" if part == GIVEN else "") + name[: len(so_far) + 1]
        for person, spouse in ((a, b), (b, a))
        if fits(person, asked) and fits(spouse, other)
        for name in person[part].split()
        if name.startswith(so_far)
    }


def best_choices(found, part, one, other):
    questions = [
        collections.Counter(choice for m in found for choice in next_letters(m, part, asked, rest))
        for asked, rest in sorted([(one, other), (other, one)])
        if not asked[part].endswith("$")
    ]
    return min(questions, key=lambda choices: max(choices.values()), default={})


def check(marriages, typed_one, typed_other, first, last, replies):
    one, other = sought(typed_one), sought(typed_other)
    found = [
        (place, year, a, b)
        for place, year, a, b in marriages
        if first <= year <= last
        and (fits(a, one) and fits(b, other) or fits(b, one) and fits(a, other))
    ]
    asking, listing, swapped = replies
    assert asking == swapped, (asking, swapped)
    assert [" ".join(line.split()[:3]) for line in listing[2:]] == [m[0] for m in found]
    if len(found) <= 20:
        assert asking == listing
        return

    assert asking[0].startswith(f"{len(found):,} marriages"), asking
    best = best_choices(found, SURNAME, one, other)
    if not best or max(best.values()) == len(found):
        best = {**best, **best_choices(found, GIVEN, one, other)}

    cells = " ".join(line for line in asking if line.startswith("  ")).split()
    assert dict(zip(cells[::2], cells[1::2])) == {c: f"{n:,}" for c, n in best.items()}, asking


def desk(path, typed):
    return subprocess.check_output([PROGRAM, "desk", path], input=typed, encoding="utf-8")


def write_with_repeats(path):
    """Types every other entry again at the end, backward and with its partners swapped."""
    with open("register.csv", encoding="utf-8") as file:
        lines = file.readlines()

    with open(path, "w", encoding="utf-8") as file:
        file.writelines(lines)
        for line in lines[:0:-2]:
            cells = line.rstrip("\n").split(",")
            file.write("00" + ",".join(cells[:3] + cells[6:] + cells[3:6]) + "\n")


def check_one_page():
    """Half of a million lines are one entry, with new former surnames each time."""
    with open("page.csv", "w", encoding="utf-8") as file:
        file.write("volume,page,year,given_1,surname_1,former_1,given_2,surname_2,former_2\n")
        for i in range(500_000):
            file.write(f"1,1,1950,Ada,Roth,F{i:06},Ben,Kim,G{i:06}\n1,1,1950,A{i},Li,,Ben,Kim,\n")

    everyone, by_repeats, by_one_partner, _ = desk(
        "page.csv", "- -\nf499999 g000007\nf499999 f000007\n"
    ).split("\n\n")
    assert everyone.startswith("500,001 marriages"), everyone
    assert everyone.splitlines()[2] == "  f 1  g 1  k 500,001  l 500,000  r 1", everyone
    assert by_repeats.splitlines()[2:] == [
        "     1     1  1950  Ada Roth (formerly F000000) and Ben Kim (formerly G000000)"
    ], by_repeats
    assert by_one_partner.startswith("No marriages"), by_one_partner


def check_initials_and_dittos():
    """A quarter of a million given names are an initial, and then the very last line has a ditto."""
    text = "volume,page,year,given_1,surname_1,former_1,given_2,surname_2,former_2\n" + "".join(
        f"1,{i + 1},1950,{('A.', 'Ada', 'Anna', 'Eva')[i % 4]},Roth,李，张,,Kim,\n"
        for i in range(1_000_000)
    )
    path = pathlib.Path("initials.csv")
    path.write_text(text, encoding="utf-8")
    reply = desk(path, "张$+a kim$\n").splitlines()
    assert reply[0].startswith("750,000 marriages"), reply
    assert reply[3] == "  +a$ 250,000  +ad 500,000  +an 500,000", reply

    for last_line, word in [('2,1,1950,,〃,,,Li,', "ditto"), ('2,1,1950,",\n",Li,,,Li,', "quote")]:
        path.write_text(text + last_line, encoding="utf-8")
        run = subprocess.run([PROGRAM, "find", path, "-", "-"], capture_output=True, text=True)
        assert (run.returncode, run.stdout) == (2, ""), run
        assert word in run.stderr and "line 1000002" in run.stderr, run


def main():
    with open("register.csv", "wb") as file:
        subprocess.run([PROGRAM, "invent", "1000000"], stdout=file, check=True)

    typed = "".join(
        f"{a or '-'} {b or '-'} {first:04}-{last:04}\nall\n"
        f"{b or '-'} {a or '-'} {first:04}-{last:04}\n"
        for a, b, first, last in SEARCHES
    )
    printed = desk("register.csv", typed)
    replies = [reply.splitlines() for reply in printed.rstrip().split("\n\n")]
    assert len(replies) == 3 * len(SEARCHES)

    marriages = read_register("register.csv")
    for i, search in enumerate(SEARCHES):
        check(marriages, *search, replies[3 * i : 3 * i + 3])

    write_with_repeats("repeats.csv")
    assert desk("repeats.csv", typed) == printed
    check_one_page()
    check_initials_and_dittos()


main()
