// Files that are refused, and the lines that are blamed.
import server/scenarios { CommandResult }
import /src/main { run_on }

test "a date that doesn't exist is refused with its line" with scenarios {
  club = """
    sheets: A
    league: Open
      first day: 2027-02-02
      game length: 2:00
      start: Tue 18:30
      team: Rocks
      team: Brooms
      away: Rocks: 2027-02-29
    """

  result = run_on(club)
  expect result.exit_code == 2 and result.stdout == ""
  expect result.stderr.contains("line 8")
}

test "a `closed` line that isn't indented like its league is refused" with scenarios {
  club = """
    sheets: A
    league: Open
      first day: 2027-12-14
      game length: 2:00
      start: Tue 18:00
      team: Rocks
      team: Brooms
    league: Mixed
      first day: 2027-12-14
      game length: 2:00
      start: Tue 20:00
      team: Pebbles
      team: Hammers

    closed: 2027-12-14
    """

  stderr = """
    draw: line 15: `closed` isn't indented, so move it above the first league, or indent it

    """

  expect run_on(club) == CommandResult { exit_code: 2, stderr }
}

test "a length of 0:00 is refused" with scenarios {
  club = """
    sheets: A, B
    league: Evening
      game length: 2:15
      start: Thu 18:00 for 0:00
      team: Rocks
      team: Brooms
    """

  result = run_on(club)
  expect result.exit_code == 2 and result.stdout == ""
  expect result.stderr.contains("line 4:")
}

test "a length before `late` is refused" with scenarios {
  club = """
    sheets: A, B
    league: Evening
      game length: 2:15
      start: Tue 20:45 for 1:30 late
      team: Rocks
      team: Brooms
    """

  result = run_on(club)
  expect result.exit_code == 2 and result.stdout == ""
  expect result.stderr.contains("line 4:")
}

test "a start can't be repeated with another length" with scenarios {
  club = """
    sheets: A, B
    league: Evening
      game length: 2:15
      start: Thu 18:00
      start: Thu 18:00 for 1:30
      team: Rocks
      team: Brooms
    """

  result = run_on(club)
  expect result.exit_code == 2 and result.stdout == ""
  expect result.stderr.contains("line 5:")
}

test "a league needs a game length even if its starts have theirs" with scenarios {
  club = """
    sheets: A, B
    league: Evening
      start: Thu 18:00 for 1:30
      team: Rocks
      team: Brooms
    """

  result = run_on(club)
  expect result.exit_code == 2 and result.stdout == ""
  expect result.stderr.contains("line 2:")
}

test "dates that are too far apart are blamed on the later line" with scenarios {
  club = """
    sheets: A
    closed: 2030-07-02
    league: Open
      game length: 2:00
      first day: 2027-10-05
      start: Tue 18:00
      team: Rocks
      team: Brooms
    """

  result = run_on(club)
  expect result.exit_code == 2 and result.stdout == ""
  expect result.stderr.contains("line 5: 2027-10-05 and 2030-07-02 are more than 1,000 days apart")
}

test "a last day before the first is blamed on `last day`, even if it's given first"
    with scenarios {
  club = """
    sheets: A
    league: Open
      last day: 2027-10-04
      game length: 2:00
      first day: 2027-10-05
      start: Tue 18:00
      team: Rocks
      team: Brooms
    """

  result = run_on(club)
  expect result.exit_code == 2 and result.stdout == ""
  expect result.stderr.contains("line 3: the last day is before the first day")
}
