#!/usr/bin/env python3
"""Damages a real log at each of its bytes. No signed or kept deal may go missing without an error."""
import os
import pathlib
import subprocess

PROGRAM = os.environ["PROGRAM"]
DEALS = ["ann", "bob", "cat"]


def rights(*arguments, script=""):
    return subprocess.run([PROGRAM, *arguments], input=script, capture_output=True, text=True)


lines = ["territory world", "use print", "picture fox"]
for day, deal in enumerate(DEALS, 1):
    terms = f"in world for print from 2027-01-0{day} through 2027-01-0{day}"
    grant = f"grant exclusive {deal} of fox to Acme {terms}"
    lines += [f"{deal}: begin", f"{deal}: {grant}", f"{deal}: commit"]
lines += ["dan: begin", "dan: keep", "dan: end ann", "eve: begin", "eve: end ann", "eve: keep"]
assert rights("run", "store", script="\n".join(lines)).returncode == 0

licenses = rights("list", "store").stdout
assert len(licenses.splitlines()) == len(DEALS)
drafts = rights("drafts", "store").stdout
assert drafts == "dan: open\ndan: accepted end ann\neve: waits for dan\neve: pending end ann\n"
path = pathlib.Path("store/deals.0")
log = path.read_bytes()

for at in range(len(log.rstrip(b"\0")) + 1):
    cut = log[:at]
    zeroed = cut.ljust(len(log), b"\0")
    flipped = cut + bytes([log[at] ^ 1]) + log[at + 1 :]
    for damaged in [cut, zeroed, flipped]:
        path.write_bytes(damaged)
        listed = rights("list", "store")
        if listed.returncode == 0:
            assert listed.stdout == licenses, (at, listed)
            assert rights("drafts", "store").stdout == drafts, at
            continue

        for result in [listed, rights("drafts", "store"), rights("run", "store")]:
            assert (result.returncode, result.stdout) == (3, ""), (at, result)
            assert "damaged" in result.stderr, (at, result)
        assert path.read_bytes() == damaged, at
