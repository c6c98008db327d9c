#!/usr/bin/env python3
"""Times the desk's replies on a million marriages. Run it as: slow/speed.py tmp/marriages"""
import os
import random
import string
import subprocess
import sys
import tempfile
import time

PROGRAM = sys.argv[1]
HEADER = "volume,page,year,given_1,surname_1,former_1,given_2,surname_2,former_2\n"
rng = random.Random(1)


def invented(file):
    subprocess.run([PROGRAM, "invent", "1000000"], stdout=file, check=True)


def all_different(file):
    """Hardly a name is repeated, but they all begin alike, so no question shortens the list."""
    file.write(HEADER)
    for i in range(1_000_000):
        a, b, c, d, e, f, g = ("".join(rng.choices(string.ascii_lowercase, k=6)) for _ in range(7))
        file.write(f"1,{i + 1},{1900 + i % 125},A{a} {b},Sa{c},Sa{d},A{e}-{f},Sa{g},\n")


def many_letters(file):
    """Everyone is a Li, and a given name can begin with any of 5,000 letters."""
    file.write(HEADER)
    for i in range(1_000_000):
        a, b = (chr(0x4E00 + rng.randrange(5000)) + chr(0x4E00 + i % 300) for _ in range(2))
        file.write(f"1,{i + 1},1950,{a if i % 9 else '?'},Li,,{b},Li,\n")


def one_entry(file):
    """Each line repeats the first with new former surnames, so there are no grids."""
    file.write(HEADER)
    for i in range(1_000_000):
        file.write(f"1,1,1950,Ada,Roth,F{i:06},Ben,Kim,G{i:06}\n")


def seconds_to_reply(desk, line):
    start = time.monotonic()
    print(line, file=desk.stdin, flush=True)
    while desk.stdout.readline().strip():
        pass

    assert desk.poll() is None, "the desk stopped"
    return time.monotonic() - start


def check(write_register, searches):
    with tempfile.TemporaryDirectory() as folder:
        path = os.path.join(folder, "register.csv")
        with open(path, "w", encoding="utf-8") as file:
            write_register(file)

        pipes = {"stdin": subprocess.PIPE, "stdout": subprocess.PIPE, "encoding": "utf-8"}
        with subprocess.Popen([PROGRAM, "desk", path, "--limit", "0"], **pipes) as desk:
            seconds_to_reply(desk, "zz zz")  # This waits for the register to load.
            for search in searches:
                seconds = seconds_to_reply(desk, search)
                print(f"{write_register.__name__:14} {search:22} {seconds:.3f} s")
                assert seconds < 1


check(invented, ["+a -", "+a +m", "+zz -", "muller$ schmidt$", "mu+a sch 1950"])
check(all_different, ["- -", "+a -", "s+a s+a", "sa+a sa", "+z -"])
check(many_letters, ["- -", "li$ li$", "li+$ li"])
check(one_entry, ["- -", "f g", "f9 g9", "f+a g+b", "zz g"])
