#!/usr/bin/env python3
# A league without `weeks` may have to wait for the ice, or for a team that is away. Finding that out
# shouldn't take much longer than being told. This compares processor time, so that it holds on any
# machine, however busy.
import itertools
import os
import random
import re
import resource
import subprocess
from datetime import date, timedelta

MOST_TIMES_SLOWER = 8


# The player, if there is one, is on its first team.
def league(name, teams, starts, weeks, player=""):
    lines = [f"league: {name}", "game length: 2:00"] + [f"start: {start}" for start in starts]
    lines += [f"team: T{team}: {player if team == 0 else ''}" for team in range(teams)]
    return lines + [f"weeks: {weeks}"] if weeks else lines


# Returns the processor time that it took to give the last league's season this length, or to find no
# draw if `weeks` is None.
def seconds_for(lines, weeks):
    before = resource.getrusage(resource.RUSAGE_CHILDREN).ru_utime
    command = [os.environ["PROGRAM"], "-", "--effort", "1"]
    done = subprocess.run(command, input="\n".join(lines), capture_output=True, text=True)
    if weeks is None:
        assert done.returncode == 1 and done.stderr.startswith("No draw was found"), done
    else:
        assert done.returncode == 0, done
        assert re.findall(r" teams, (\d+) weeks$", done.stdout, re.M)[-1] == str(weeks), done
    return resource.getrusage(resource.RUSAGE_CHILDREN).ru_utime - before


def compare(found, told):
    print(f"{found:.2f} s, and {told:.2f} s when it's told")
    assert found <= MOST_TIMES_SLOWER * told


# Five leagues fill two nights for 25 weeks, and then there's a final.
starts = [f"{day} {time}" for day in ["Tue", "Thu"] for time in ["16:15", "18:30", "20:45 late"]]
club = ["sheets: A, B, C, D"]
for number in range(5):
    club += league(f"L{number}", 16, starts, 25)
found = seconds_for(club + league("Final", 2, starts, None), 26)
compare(found, seconds_for(club + league("Final", 2, starts, 26), 26))

# Other leagues keep a drawn club's ice, or one player, busy at every start. However long that lasts,
# waiting it out should cost about as much as giving up once on a season that's a week too short.
rng = random.Random(1)
for teams, player in itertools.product([2, 3], ["", "Ann"]):
    starts = [f"{day} 19:00" for day in rng.sample(["Mon", "Tue", "Wed", "Thu"], rng.randint(1, 3))]
    busy_weeks = rng.randint(20, 50)
    club = ["sheets: A, B" if player else "sheets: A"]
    for number in range(busy_weeks * len(starts)):
        club += league(f"L{number}", 2, starts, busy_weeks, player)

    # So few teams play one game a week, and a game without the player needn't wait for her.
    weeks = busy_weeks + (teams - 1 if player else teams * (teams - 1) // 2)
    found = seconds_for(club + league("Waiting", teams, starts, None, player), weeks)
    compare(found, seconds_for(club + league("Waiting", teams, starts, weeks - 1, player), None))


def with_absences(teams, starts, weeks, absences):
    lines = ["sheets: A, B, C, D, E, F"] + league("Away", teams, starts, weeks)
    return lines + ["first day: 2027-10-04"] + [f"away: T{team}: {days}" for team, days in absences]


def compare_absences(teams, starts, weeks, absences):
    found = seconds_for(with_absences(teams, starts, None, absences), weeks)
    compare(found, seconds_for(with_absences(teams, starts, weeks, absences), weeks))


# One team is away until the new year, from a league that takes any free ice, or has two nights.
DAYS = ["Mon", "Tue", "Wed", "Thu", "Fri", "Sat", "Sun"]
any_time = [f"{day} {hour}:00" for day in DAYS for hour in range(9, 20, 2)]
two_nights = [f"{day} {time}" for day in ["Tue", "Thu"] for time in ["16:15", "18:30", "20:45 late"]]
compare_absences(24, any_time, 35, [(0, "2027-10-04 to 2027-12-31")])
compare_absences(16, two_nights, 28, [(0, "2027-10-04 to 2027-12-31")])

# Drawn teams are away for drawn weeks. With ice to spare, the season only has to wait for the team
# that misses the most. No absence begins after the others could have finished.
monday = lambda week: date(2027, 10, 4) + timedelta(weeks=week)
for away_count in [1, 1, 2, 3]:
    teams, starts = rng.randint(12, 20), rng.sample(any_time, rng.randint(10, 30))
    lengths, absences = rng.sample(range(10, 60, 5), away_count), []
    for team, length in zip(rng.sample(range(teams), away_count), lengths):
        first = rng.randrange(5)
        absences.append((team, f"{monday(first)} to {monday(first + length) - timedelta(days=1)}"))
    compare_absences(teams, starts, teams - 1 + max(lengths), absences)
