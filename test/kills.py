#!/usr/bin/env python3
"""Kills the built program in the middle of a script, again and again, and checks what it kept."""
import os
import subprocess

PROGRAM = os.environ["PROGRAM"]
DEALS = 2000
TERMS = "to Acme in world for print from 2027-01-01 through 2027-12-31"


def lines_of(*arguments):
    return subprocess.check_output([PROGRAM, *arguments], text=True).splitlines()


# Each deal takes both pictures over from the one before it.
with open("script", "w") as script:
    script.write("territory world\nuse print\npicture fox, owl\n")
    for number in range(DEALS):
        script.write(f"d{number}: begin\n")
        for picture in ["fox", "owl"]:
            if number > 0:
                script.write(f"d{number}: end {picture}{number - 1}\n")
            script.write(f"d{number}: grant exclusive {picture}{number} of {picture} {TERMS}\n")
        script.write(f"d{number}: commit\n")

signed = []
while len(signed) < DEALS:
    run = subprocess.Popen([PROGRAM, "run", "store", "script"], stdout=subprocess.PIPE, text=True)
    reported = []
    for line in run.stdout:
        if line.endswith(": signed\n"):
            reported.append(line.split(":")[0])
            if len(reported) == 100:
                run.kill()
    run.wait()

    assert reported, "running the script again made no progress"
    signed = lines_of("deals", "store")
    assert signed == [f"d{number}" for number in range(len(signed))], signed
    assert set(reported) <= set(signed), "a deal that was reported as signed is lost"
    last = len(signed) - 1
    expected = [f"exclusive {picture}{last} of {picture} {TERMS}" for picture in ["fox", "owl"]]
    assert lines_of("list", "store") == expected
