#!/usr/bin/env python3
"""Kills the built program again and again in one kept deal, which goes on from what was saved."""
import os
import subprocess

PROGRAM = os.environ["PROGRAM"]
STEPS = 2000
TERMS = "to Acme in world for print from 2027-01-01 through 2027-12-31"
GRANTS = [f"grant exclusive l{n} of p{n} {TERMS}" for n in range(STEPS)]


def rights(*arguments, script=()):
    command = [PROGRAM, *arguments]
    result = subprocess.run(command, input="\n".join(script), capture_output=True, text=True)
    assert result.returncode in (0, 1), result.stderr
    return result.stdout.splitlines()


pictures = ",".join(f"p{n}" for n in range(STEPS))
opening = ["territory world", "use print", f"picture {pictures}", "long: begin", "long: keep"]
assert rights("run", "store", script=opening) == ["long: kept"]

saved = 0
while saved < STEPS:
    with open("script", "w") as script:
        script.writelines(f"long: {grant}\n" for grant in GRANTS[saved:])
    run = subprocess.Popen([PROGRAM, "run", "store", "script"], stdout=subprocess.PIPE, text=True)
    reported = saved
    for line in run.stdout:
        assert line == f"long: accepted grant l{reported}\n", line
        reported += 1
        if reported == saved + 100:
            run.kill()
    run.wait()

    drafts = rights("drafts", "store")
    assert len(drafts) - 1 >= reported > saved, "a step that was reported is lost"
    saved = len(drafts) - 1
    assert drafts == ["long: open"] + [f"long: accepted {grant}" for grant in GRANTS[:saved]]
    rival = ["rival: begin", f"rival: grant exclusive r of p{saved - 1} {TERMS}", "rival: commit"]
    assert rights("run", "store", script=rival)[0].startswith("rival: waits for long: ")

assert rights("run", "store", script=["long: commit"]) == ["long: signed"]
assert rights("drafts", "store") == [] and len(rights("list", "store")) == STEPS
