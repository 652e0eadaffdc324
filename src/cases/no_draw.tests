// Clubs that have no draw, and the reasons that they're given.
import server/scenarios { CommandResult }
import /src/main { run_on }

test "a season that's too short is counted in playing weeks" with scenarios {
  club = """
    sheets: A, B
    closed: 2027-10-12
    league: Open
      first day: 2027-10-05
      last day: 2027-10-19
      game length: 2:00
      start: Tue 18:30
      team: Rocks
      team: Brooms
      team: Hacks
      team: Pebbles
    """

  result = run_on(club)
  expect result.exit_code == 1 and result.stdout == ""
  expect result.stderr.contains("need at least 3 weeks, and it has 2")
}

test "closed ice isn't blamed on the teams" with scenarios {
  club = """
    sheets: A
    closed: 2027-10-05
    league: Open
      first day: 2027-10-05
      last day: 2027-10-05
      game length: 2:00
      start: Tue 18:30
      team: Rocks
      team: Brooms
    """

  stderr = """
    No draw is possible.
    Open: it has no playing weeks, as it has no start with open ice within its first and last days.

    """

  expect run_on(club) == CommandResult { exit_code: 1, stderr }
}

test "a season whose days miss all of its starts isn't blamed on the teams" with scenarios {
  club = """
    sheets: A, B
    league: Mixed
      first day: 2027-10-06
      last day: 2027-10-11
      game length: 2:00
      start: Tue 18:30
      team: Rocks
      team: Brooms
      team: Hacks
      team: Pebbles
    """

  stderr = """
    No draw is possible.
    Mixed: it has no playing weeks, as it has no start with open ice within its first and last days.

    """

  expect run_on(club) == CommandResult { exit_code: 1, stderr }
}

test "a team that's away is blamed" with scenarios {
  club = """
    sheets: A, B
    league: Open
      first day: 2027-10-05
      game length: 2:00
      weeks: 3
      start: Tue 18:30
      team: Rocks
      team: Brooms
      team: Hacks
      team: Pebbles
      away: Hacks: 2027-10-12
    """

  result = run_on(club)
  expect result.exit_code == 1 and result.stdout == ""
  expect result.stderr.contains("Hacks is away")
}

test "a player whose games would overlap by a minute is blamed" with scenarios {
  club = """
    sheets: A, B
    league: Open
      game length: 2:00
      weeks: 1
      start: Tue 18:00 on A
      team: Rocks: Ann Lee
      team: Brooms
    league: Mixed
      game length: 2:00
      weeks: 1
      start: Tue 19:59 on B
      team: Hacks: Ann Lee
      team: Pebbles
    """

  result = run_on(club)
  expect result.exit_code == 1 and result.stdout == ""
  expect result.stderr.contains("at 1, Ann Lee is playing for")
}

test "a league with dates and no start is told that it has no start" with scenarios {
  club = """
    sheets: A
    league: Open
      first day: 2027-10-05
      last day: 2027-10-26
      game length: 2:00
      team: Rocks
      team: Brooms
    """

  result = run_on(club)
  expect result.exit_code == 1 and result.stdout == ""
  expect result.stderr.contains("Open: there's no start time with a sheet to play on.")
}
