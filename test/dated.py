#!/usr/bin/env python3
# Schedules a large club whose dates span the full 1,000 days, and checks the printed text against
# the calendar, with Python's own dates. With --lengths, some starts have their own game lengths.
import collections
import itertools
import os
import random
import re
import subprocess
import sys
from datetime import date, datetime, timedelta

LEAGUES, TEAMS, PEOPLE, SHEETS = 12, 10, 200, "ABCD"
STARTS = [
    ["Tue 18:30", "Tue 20:30"],
    ["Tue 20:15", "Thu 19:00", "Sun 23:00"],
    ["Mon 00:30", "Thu 20:59", "Thu 22:00"],
]
EARLIEST, LENGTH = date(2027, 10, 5), timedelta(hours=2)

HAS_LENGTHS = sys.argv[1:] == ["--lengths"]
OWN_LENGTHS = {"Tue 18:30": "1:45", "Thu 19:00": "5:01", "Thu 20:59": "1:01", "Sun 23:00": "1:00"}
lengths = OWN_LENGTHS if HAS_LENGTHS else {}

rng = random.Random(1)
day = lambda number: EARLIEST + timedelta(days=number)


# Returns a closure or an absence of up to `longest` days, as text and as a set of days.
def some_days(within, longest):
    first = rng.randrange(within)
    last = first + rng.randrange(longest)
    return f"{day(first)} to {day(last)}", {day(number) for number in range(first, last + 1)}


lines = [f"sheets: {', '.join(SHEETS)}", f"closed: {day(1000)}"]
closed = {sheet: {day(1000)} for sheet in SHEETS}
for _ in range(300):
    (text, days), sheets = some_days(990, 4), rng.sample(SHEETS, rng.choice([1, 1, 2, 4]))
    lines.append(f"closed: {text} on {', '.join(sheets)}")
    for sheet in sheets:
        closed[sheet] |= days

leagues, rosters, away = [], {}, {}
for number in range(LEAGUES):
    first = day(number * 9)
    last, weeks = [(first + timedelta(days=200), None), (None, 22), (None, None)][number // 3 % 3]
    starts, (text, days_off) = STARTS[number % 3], some_days(200, 15)
    lines += [f"league: L{number}", "game length: 2:00", f"first day: {first}", f"closed: {text}"]
    lines += [f"last day: {last}"] * bool(last) + [f"weeks: {weeks}"] * bool(weeks)
    lines += [f"start: {start}" + (f" for {lengths[start]}" if start in lengths else "") for start in starts]
    teams, people = [f"L{number}T{team}" for team in range(TEAMS)], rng.sample(range(PEOPLE), 40)
    for index, team in enumerate(teams):
        rosters[team] = [f"P{person}" for person in people[index * 4 : index * 4 + 4]]
        text, away[team] = some_days(200, 21)
        lines += [f"away: {team}: {text}", f"team: {team}: {', '.join(rosters[team])}"]
    leagues.append((first, last, weeks, starts, days_off, teams))

output = subprocess.run(
    [os.environ["PROGRAM"], "-"], input="\n".join(lines), stdout=subprocess.PIPE, text=True, check=True
).stdout


def ends(begins):
    own = lengths.get(f"{begins:%a %H:%M}")
    return begins + (timedelta(hours=int(own[:-3]), minutes=int(own[-2:])) if own else LENGTH)


at = lambda when, time: datetime.fromisoformat(f"{when} {time}")
days_of = lambda begins: {begins.date(), (ends(begins) - timedelta(minutes=1)).date()}
booked = collections.defaultdict(list)
sections = re.split(r"^L\d+: ", output, flags=re.M)[1:]
assert len(sections) == LEAGUES
for (first, last, weeks, starts, days_off, teams), text in zip(leagues, sections):
    # Every start and sheet that's open to the league, by its week's Monday.
    offered = collections.defaultdict(set)
    for when in (first + timedelta(days=n) for n in range((last - first).days + 1 if last else 999)):
        for start, sheet in itertools.product(starts, SHEETS):
            begins = at(when, start[4:])
            if start[:3] == f"{when:%a}" and not days_of(begins) & (closed[sheet] | days_off):
                offered[when - timedelta(days=when.weekday())].add((begins, sheet))
    playing_weeks = list(offered.values())[:weeks]

    games = re.findall(r"^ *(\d+) +(\S+) +(\w+) +(\d\d:\d\d) +(\w) +(\w+) v (\w+)$", text, re.M)
    assert sorted(game[5:] for game in games) == list(itertools.combinations(teams, 2))
    played = collections.defaultdict(list)
    for week, when, weekday, time, sheet, *sides in games:
        begins = at(when, time)
        assert weekday == f"{begins:%A}" and (begins, sheet) in playing_weeks[int(week) - 1]
        booked[sheet].append(begins)
        for team in sides:
            assert not days_of(begins) & away[team]
            played[team].append(int(week))
            for player in rosters[team]:
                booked[player].append(begins)

    length = len(playing_weeks) if last or weeks else max(int(game[0]) for game in games)
    assert text.startswith(f"{TEAMS} teams, {length} weeks\n")
    for team in teams:
        byes = [str(week) for week in range(1, length + 1) if week not in played[team]]
        assert len(byes) == length - (TEAMS - 1)
        assert re.search(rf"^{team} +0 +{len(byes)} *{', '.join(byes)}$", text, re.M)

for name, times in booked.items():
    times.sort()
    assert all(ends(a) <= b for a, b in zip(times, times[1:])), name

# Some game has to use a sheet that only a short game before it left free.
follows_sooner = any(b < a + LENGTH for sheet in SHEETS for a, b in zip(booked[sheet], booked[sheet][1:]))
assert follows_sooner == HAS_LENGTHS
