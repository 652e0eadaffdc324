#!/usr/bin/env python3
# Schedules a club that's far larger than most, with every sheet in use at every start, and checks
# the printed text against the rules.
import collections
import itertools
import os
import random
import re
import subprocess

LEAGUES, TEAMS, WEEKS, PEOPLE = 21, 16, 15, 672
DAYS = ["Mon", "Tue", "Wed", "Thu", "Fri", "Sat", "Sun"]

rng = random.Random(1)
lines = ["sheets: A, B, C, D, E, F, G, H"]
rosters = {}
for league in range(LEAGUES):
    day = DAYS[league % 7]
    lines += [f"league: L{league}", "game length: 2:00", f"weeks: {WEEKS}"]
    lines += [f"start: {day} 16:30", f"start: {day} 18:30", f"start: {day} 20:45 late"]
    people = rng.sample(range(PEOPLE), TEAMS * 4)
    for team in range(TEAMS):
        name = f"L{league}T{team}"
        rosters[name] = [f"P{person}" for person in people[team * 4 : team * 4 + 4]]
        lines.append(f"team: {name}: {', '.join(rosters[name])}")

output = subprocess.run(
    [os.environ["PROGRAM"], "-"], input="\n".join(lines), stdout=subprocess.PIPE, text=True, check=True
).stdout

# No two of these starts overlap, so games clash only if they have the same one.
games = re.findall(r"^ *(\d+) +(\w+) +(\d\d:\d\d)( late)? +(\w) +(\w+) v (\w+)$", output, re.M)
booked = collections.Counter()
late_games = collections.Counter()
for week, day, start, late, sheet, first, second in games:
    assert 1 <= int(week) <= WEEKS and bool(late) == (start == "20:45")
    booked.update((week, day, start, name) for name in [sheet] + rosters[first] + rosters[second])
    booked.update([(week, first), (week, second)])
    if late:
        late_games.update([first, second])
assert max(booked.values()) == 1, booked.most_common(1)

leagues = [[f"L{league}T{team}" for team in range(TEAMS)] for league in range(LEAGUES)]
pairings = [pair for teams in leagues for pair in itertools.combinations(teams, 2)]
assert sorted(game[5:] for game in games) == sorted(pairings)

reported = re.findall(r"^(L\d+T\d+) +(\d+) +(\d+)$", output, re.M)
assert reported == [(team, str(late_games[team]), "0") for team in rosters]
for teams in leagues:
    counts = [late_games[team] for team in teams]
    assert max(counts) - min(counts) <= 1, counts
