#!/usr/bin/env python3
"""Licenses that list many places and uses mustn't take time for each pair of a place and a use."""
import os
import subprocess

PROGRAM = os.environ["PROGRAM"]
SECONDS = 20  # Each command takes a second or two at most, or minutes if it tries every pair.
YEARS = "from 2027-01-01 through 2036-12-31"


def names(prefix, count):
    return ",".join(f"{prefix}{n}" for n in range(count))


def rights(*arguments, script=""):
    command = [PROGRAM, *arguments]
    result = subprocess.run(command, input=script, capture_output=True, text=True, timeout=SECONDS)
    assert result.returncode in (0, 1), result.stderr
    return result.stdout.splitlines()


def deal(name, kind, terms):
    grant = f"grant {kind} {name} of fox to Acme {terms}"
    return f"{name}: begin\n{name}: {grant}\n{name}: commit\n"


TREES = f"""territory world
territory {names("country", 250)} under world
use all
use {names("use", 200)} under all
picture fox
"""

# One licensee has all but 200 countries' 100 uses, and 300 others share those.
listed = f"in {names('country', 200)} for {names('use', 100)}"
script = TREES + deal("main", "exclusive", f"in world for all {YEARS} except {listed}")
script += "".join(deal(f"d{n}", "nonexclusive", f"{listed} {YEARS}") for n in range(300))
assert rights("run", "shared", script=script)[-1] == "d299: signed"
assert len(rights("list", "shared")) == 301

# Thirty licensees each have those countries and uses, in a year that the others leave out.
script = TREES
for year in range(2001, 2031):
    holes = f"except through {year - 1}-12-31 except from {year + 1}-01-01"
    script += deal(f"y{year}", "exclusive", f"{listed} from 2000-01-01 through 2040-12-31 {holes}")
assert rights("run", "years", script=script)[-1] == "y2030: signed"

# A wait and a refusal each name a town, when nearly all of 40,000 towns are left out.
script = TREES
script += "".join(f"territory {names(f'town{n}.', 160)} under country{n}\n" for n in range(250))
script += "a: begin\n"
script += f"a: grant exclusive a of fox to Acme in world for all {YEARS}"
script += f" except in {names('country', 249)}\n"
script += deal("b", "exclusive", f"in world for all {YEARS}") + "a: commit\n"
clash = "b clashes with a over fox for use0 in town249.0 on 2027-01-01"
assert rights("run", "towns", script=script) == [
    "a: accepted grant a",
    f"b: waits for a: {clash}",
    "a: signed",
    f"b: refused: {clash}",
    "b: skipped commit",
]
