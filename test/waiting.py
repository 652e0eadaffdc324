#!/usr/bin/env python3
# A league without `weeks` may have to wait until others have finished with the ice. Finding that out
# shouldn't take much longer than being told. This compares processor time, so that it holds on any
# machine, however busy.
import os
import re
import resource
import subprocess

MOST_TIMES_SLOWER = 8


def league(name, teams, starts, weeks):
    lines = [f"league: {name}", "game length: 2:00"] + [f"start: {start}" for start in starts]
    return lines + [f"team: T{team}" for team in range(teams)] + [f"weeks: {weeks}"] * bool(weeks)


# Returns the processor time, and the length of the last league's season.
def run(lines):
    before = resource.getrusage(resource.RUSAGE_CHILDREN).ru_utime
    command = [os.environ["PROGRAM"], "-", "--effort", "1"]
    done = subprocess.run(command, input="\n".join(lines), stdout=subprocess.PIPE, text=True, check=True)
    seconds = resource.getrusage(resource.RUSAGE_CHILDREN).ru_utime - before
    return seconds, int(re.findall(r" teams, (\d+) weeks$", done.stdout, re.M)[-1])


def check(club, teams, starts, weeks):
    told, _ = run(club + league("Waiting", teams, starts, weeks))
    found, found_weeks = run(club + league("Waiting", teams, starts, None))
    print(f"{teams} teams, {weeks} weeks: {found:.2f} s, and {told:.2f} s when it's told")
    assert found_weeks == weeks, found_weeks
    assert found <= MOST_TIMES_SLOWER * told


# Five leagues fill two nights for 25 weeks, and then there's a final.
starts = [f"{day} {time}" for day in ["Tue", "Thu"] for time in ["16:15", "18:30", "20:45 late"]]
club = ["sheets: A, B, C, D"]
for number in range(5):
    club += league(f"L{number}", 16, starts, 25)
check(club, 2, starts, 26)
