#!/usr/bin/env python3
"""Runs the built program on far more licenses and deals than one illustrator has."""
import datetime
import os
import subprocess

PROGRAM = os.environ["PROGRAM"]
PICTURES = 1000
DECLARATIONS = [
    "territory world",
    "territory " + ",".join(f"country{n}" for n in range(250)) + " under world",
    "use print",
    "picture " + ",".join(f"p{n}" for n in range(PICTURES)),
]


def date_of(day):
    return datetime.date(2027, 1, 1) + datetime.timedelta(day)


def grant(deal, name, picture, day):
    date = date_of(day)
    terms = f"to Acme in world for print from {date} through {date}"
    return f"{deal}: grant exclusive {name} of p{picture} {terms}"


def run(store, lines, exit_code):
    script = "\n".join(DECLARATIONS + lines)
    result = subprocess.run([PROGRAM, "run", store], input=script, capture_output=True, text=True)
    assert result.returncode == exit_code, result.stderr
    return result.stdout.splitlines()


def license_count(store):
    return len(subprocess.check_output([PROGRAM, "list", store]).splitlines())


# One deal of 100,000 licenses, of which a later run still knows the last.
grants = [grant("big", f"l{n}", n % PICTURES, n // PICTURES) for n in range(100_000)]
run("wide", ["big: begin", *grants, "big: commit"], 0)
assert license_count("wide") == 100_000
assert run("wide", ["late: begin", grant("late", "x", 999, 99)], 1) == [
    "late: refused: x clashes with l99999 over p999 for print in country0 on 2027-04-10"
]

# The same deal is kept, holds its rights in a second run, and is signed in a third.
run("kept", ["big: begin", *grants, "big: keep"], 0)
assert len(subprocess.check_output([PROGRAM, "drafts", "kept"]).splitlines()) == 100_001
assert run("kept", ["late: begin", "late: keep", grant("late", "x", 999, 99)], 0)[-1] == (
    "late: still waiting"
)
assert run("kept", ["big: commit"], 1)[0] == "big: signed"
assert license_count("kept") == 100_000

# Of the first store's licenses, only the last on each picture has room to be extended.
renewals = [f"renew: extend l{n} through 2030-12-31" for n in range(99_000, 100_000)]
assert run("wide", ["renew: begin", *renewals, "renew: commit"], 0)[-1] == "renew: signed"
assert run("wide", ["late: begin", "late: extend l0 through 2030-12-31"], 1) == [
    "late: refused: l0 clashes with l1000 over p0 for print in country0 on 2027-01-02"
]

# A kept deal moves one last day 100,000 times, and holds the furthest of them in a second run.
lines = ["long: begin", grant("long", "l", 0, 0)]
for n in range(1, 50_001):
    lines += [f"long: extend l through {date_of(n)}", f"long: narrow l through {date_of(0)}"]
run("renewed", [*lines, "long: keep"], 0)
assert run("renewed", ["late: begin", grant("late", "x", 0, 50_000)], 1)[0] == (
    f"late: waits for long: x clashes with l over p0 for print in country0 on {date_of(50_000)}"
)

# 10,000 licenses on one picture.
run("deep", ["big: begin", *(grant("big", f"l{n}", 0, n) for n in range(10_000)), "big: commit"], 0)
assert license_count("deep") == 10_000

# A circle of 2,000 deals. The one that closes it is refused, and then every second one is signed.
size = 2000
lines = []
for n in range(size):
    lines += [f"d{n}: begin", grant(f"d{n}", f"own{n}", 0, n)]
for n in [*range(1, size), 0]:
    lines += [grant(f"d{n}", f"next{n}", 0, (n - 1) % size), f"d{n}: commit"]
output = run("circle", lines, 1)
assert [line.split(":")[0] for line in output if line.endswith("would deadlock")] == ["d0"]
assert [line for line in output if line.endswith(": signed")] == [
    f"d{n}: signed" for n in range(1, size, 2)
]

# 2,000 kept deals wait for one other. Of 2,000 signings on their picture, each dooms just one.
lines = ["held: begin"]
lines += [grant("held", f"h{n}", 0, 2 * n) for n in range(size)] + ["held: keep"]
for n in range(size):
    two_days = grant(f"w{n}", f"w{n}", 0, 2 * n).rsplit(" ", 1)[0] + f" {date_of(2 * n + 1)}"
    lines += [f"w{n}: begin", two_days, f"w{n}: keep"]
run("waits", lines, 0)
assert run("waits", [], 0) == []
lines, expected = [], []
for n in range(size):
    lines += [f"s{n}: begin", grant(f"s{n}", f"s{n}", 0, 2 * n + 1), f"s{n}: commit"]
    clash = f"w{n} clashes with s{n} over p0 for print in country0 on {date_of(2 * n + 1)}"
    expected += [f"s{n}: accepted grant s{n}", f"s{n}: signed", f"w{n}: refused: {clash}"]
assert run("waits", lines, 1) == expected
