#!/usr/bin/env python3
"""Licenses that list many places and uses mustn't take time for each pair of a place and a use."""
import os
import subprocess

PROGRAM = os.environ["PROGRAM"]
SECONDS = 20  # Each command takes a second or two at most, or minutes if it tries every pair.
YEARS = "from 2027-01-01 through 2036-12-31"


def names(prefix, count):
    return ",".join(f"{prefix}{n}" for n in range(count))


def rights(*arguments, script=""):
    command = [PROGRAM, *arguments]
    result = subprocess.run(command, input=script, capture_output=True, text=True, timeout=SECONDS)
    assert result.returncode in (0, 1), result.stderr
    return result.stdout.splitlines()


def deal(name, kind, terms):
    grant = f"grant {kind} {name} of fox to Acme {terms}"
    return f"{name}: begin\n{name}: {grant}\n{name}: commit\n"


TREES = f"""territory world
territory {names("country", 250)} under world
use all
use {names("use", 200)} under all
picture fox
"""

# One licensee has all but 200 countries' 100 uses, and 300 others share those.
listed = f"in {names('country', 200)} for {names('use', 100)}"
script = TREES + deal("main", "exclusive", f"in world for all {YEARS} except {listed}")
script += "".join(deal(f"d{n}", "nonexclusive", f"{listed} {YEARS}") for n in range(300))
assert rights("run", "shared", script=script)[-1] == "d299: signed"
assert len(rights("list", "shared")) == 301
