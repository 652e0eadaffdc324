// Clubs whose seasons are as short as the search can make them.
import server/scenarios { CommandResult }
import /src/main { run_on }

test "a season with no length ends with its last game, after an absence" with scenarios {
  club = """
    sheets: A
    closed: 2027-10-11 to 2027-10-17
    league: Open
      first day: 2027-10-06
      game length: 2:00
      start: Tue 18:30
      start: Thu 18:30
      team: Rocks
      team: Brooms
      away: Rocks: 2027-10-07 to 2027-10-19
    """

  stdout = """
    Open: 2 teams, 2 weeks

    Week  Date        Day       Start  Sheet  Game
       2  2027-10-21  Thursday  18:30  A      Rocks v Brooms

    Team    Late games  Byes  Bye weeks
    Rocks            0     1  1
    Brooms           0     1  1

    """

  expect run_on(club) == CommandResult { stdout }
}

test "a league gets no late game for one that ends before it begins" with scenarios {
  club = """
    sheets: A
    league: Open
      first day: 2027-10-05
      last day: 2028-01-04
      closed: 2027-10-13 to 2028-01-03
      game length: 2:00
      start: Tue 21:00
      team: Hacks
      team: Guards
      away: Hacks: 2027-10-05
      away: Guards: 2028-01-04
    league: Winter
      first day: 2028-01-04
      game length: 2:00
      start: Tue 21:00 late
      start: Thu 18:00
      team: Rocks
      team: Brooms
    league: Fall
      first day: 2027-10-05
      game length: 2:00
      start: Tue 21:00
      team: Pebbles
      team: Hammers
    """

  stdout = """
    Open: 2 teams, 3 weeks

    Week  Date        Day      Start  Sheet  Game
       2  2027-10-12  Tuesday  21:00  A      Hacks v Guards

    Team    Late games  Byes  Bye weeks
    Hacks            0     2  1, 3
    Guards           0     2  1, 3

    Winter: 2 teams, 1 week

    Week  Date        Day       Start  Sheet  Game
       1  2028-01-06  Thursday  18:00  A      Rocks v Brooms

    Team    Late games  Byes  Bye weeks
    Rocks            0     0
    Brooms           0     0

    Fall: 2 teams, 1 week

    Week  Date        Day      Start  Sheet  Game
       1  2027-10-05  Tuesday  21:00  A      Pebbles v Hammers

    Team     Late games  Byes  Bye weeks
    Pebbles           0     0
    Hammers           0     0

    """

  expect run_on(club) == CommandResult { stdout }
}

test "a final that has to lengthen one of two seasons spares the one with the later start"
    with scenarios {
  club = """
    sheets: A
    league: Open
      game length: 2:00
      start: Tue 18:00
      team: Rocks
      team: Brooms
    league: Mixed
      game length: 2:00
      start: Fri 18:00
      team: Hacks
      team: Pebbles
    league: Final
      game length: 2:00
      weeks: 1
      start: Tue 18:00
      start: Fri 18:00
      team: Guards
      team: Hammers
    """

  stdout = """
    Open: 2 teams, 2 weeks

    Week  Day      Start  Sheet  Game
       2  Tuesday  18:00  A      Rocks v Brooms

    Team    Late games  Byes  Bye weeks
    Rocks            0     1  1
    Brooms           0     1  1

    Mixed: 2 teams, 1 week

    Week  Day     Start  Sheet  Game
       1  Friday  18:00  A      Hacks v Pebbles

    Team     Late games  Byes  Bye weeks
    Hacks             0     0
    Pebbles           0     0

    Final: 2 teams, 1 week

    Week  Day      Start  Sheet  Game
       1  Tuesday  18:00  A      Guards v Hammers

    Team     Late games  Byes  Bye weeks
    Guards            0     0
    Hammers           0     0

    """

  expect run_on(club, "--seed 6 --effort 2") == CommandResult { stdout }
}

test "rivals end on the earliest day, even if that takes a late game" with scenarios {
  club = """
    sheets: A
    league: Open
      first day: 2027-10-04
      game length: 2:00
      start: Mon 18:00
      start: Tue 21:00 late
      start: Thu 18:00
      team: Rocks
      team: Brooms
    league: Mixed
      first day: 2027-10-04
      game length: 2:00
      start: Mon 18:00
      start: Tue 21:00 late
      start: Thu 18:00
      team: Hacks
      team: Pebbles
      away: Hacks: 2027-10-04
    """

  stdout = """
    Open: 2 teams, 1 week

    Week  Date        Day     Start  Sheet  Game
       1  2027-10-04  Monday  18:00  A      Rocks v Brooms

    Team    Late games  Byes  Bye weeks
    Rocks            0     0
    Brooms           0     0

    Mixed: 2 teams, 1 week

    Week  Date        Day      Start       Sheet  Game
       1  2027-10-05  Tuesday  21:00 late  A      Hacks v Pebbles

    Team     Late games  Byes  Bye weeks
    Hacks             1     0
    Pebbles           1     0

    """

  expect run_on(club) == CommandResult { stdout }
}
