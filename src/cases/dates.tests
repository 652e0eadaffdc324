// Clubs with dates, closures and absences.
import server/scenarios { CommandResult }
import /src/main { run_on }

test "holidays aren't weeks, and a team that's away has a bye" with scenarios {
  club = """
    sheets: A
    closed: 2027-12-20 to 2028-01-02
    league: Open
      first day: 2027-12-14
      game length: 2:00
      weeks: 3
      start: Tue 18:30
      team: Rocks
      team: Brooms
      team: Hacks
      away: Rocks: 2027-12-14
      away: Brooms: 2028-01-04
    """

  stdout = """
    Open: 3 teams, 3 weeks

    Week  Date        Day      Start  Sheet  Game
       1  2027-12-14  Tuesday  18:30  A      Brooms v Hacks
       2  2028-01-04  Tuesday  18:30  A      Rocks v Hacks
       3  2028-01-11  Tuesday  18:30  A      Rocks v Brooms

    Team    Late games  Byes  Bye weeks
    Rocks            0     1  1
    Brooms           0     1  2
    Hacks            0     1  3

    """

  expect run_on(club) == CommandResult { stdout }
}

test "leagues that begin in different weeks keep a shared player apart by date" with scenarios {
  club = """
    sheets: A, B
    league: Open
      first day: 2027-10-05
      game length: 2:00
      weeks: 2
      start: Tue 18:30 on A
      team: Rocks: Ann Lee
      team: Brooms
      away: Brooms: 2027-10-05
    league: Mixed
      first day: 2027-10-06
      game length: 2:00
      weeks: 2
      start: Tue 19:30 on B
      team: Pebbles: Ann Lee
      team: Hammers
    """

  stdout = """
    Open: 2 teams, 2 weeks

    Week  Date        Day      Start  Sheet  Game
       2  2027-10-12  Tuesday  18:30  A      Rocks v Brooms

    Team    Late games  Byes  Bye weeks
    Rocks            0     1  1
    Brooms           0     1  1

    Mixed: 2 teams, 2 weeks

    Week  Date        Day      Start  Sheet  Game
       2  2027-10-19  Tuesday  19:30  B      Pebbles v Hammers

    Team     Late games  Byes  Bye weeks
    Pebbles           0     1  1
    Hammers           0     1  1

    Shared player  Teams
    Ann Lee        Rocks (Open), Pebbles (Mixed)

    """

  expect run_on(club) == CommandResult { stdout }
}

test "a game past midnight needs the next day, and one that ends at midnight doesn't"
    with scenarios {
  club = """
    sheets: A, B
    closed: 2027-11-01
    league: Owls
      first day: 2027-10-31
      game length: 2:00
      weeks: 1
      start: Sun 23:00 late on A
      team: Rocks
      team: Brooms
    league: Doubles
      first day: 2027-10-31
      game length: 2:00
      weeks: 1
      start: Sun 22:00 late on B
      team: Pebbles
      team: Hammers
    """

  stdout = """
    Owls: 2 teams, 1 week

    Week  Date        Day     Start       Sheet  Game
       1  2027-11-07  Sunday  23:00 late  A      Rocks v Brooms

    Team    Late games  Byes  Bye weeks
    Rocks            1     0
    Brooms           1     0

    Doubles: 2 teams, 1 week

    Week  Date        Day     Start       Sheet  Game
       1  2027-10-31  Sunday  22:00 late  B      Pebbles v Hammers

    Team     Late games  Byes  Bye weeks
    Pebbles           1     0
    Hammers           1     0

    """

  expect run_on(club) == CommandResult { stdout }
}

test "a closure may be of one sheet, or for one league" with scenarios {
  club = """
    sheets: A, B
    closed: 2028-02-29 to 2028-03-07 on A
    league: Open
      first day: 2028-02-14
      last day: 2028-03-07
      closed: 2028-02-22
      game length: 2:00
      start: Tue 18:30
      team: Rocks
      team: Brooms
      away: Rocks: 2028-02-01 to 2028-02-15
      away: Brooms: 2028-03-07
    league: Seniors
      first day: 2028-02-22
      last day: 2028-03-07
      game length: 2:00
      start: Tue 10:00 on A
      team: Pebbles
      team: Hammers
    """

  stdout = """
    Open: 2 teams, 3 weeks

    Week  Date        Day      Start  Sheet  Game
       2  2028-02-29  Tuesday  18:30  B      Rocks v Brooms

    Team    Late games  Byes  Bye weeks
    Rocks            0     2  1, 3
    Brooms           0     2  1, 3

    Seniors: 2 teams, 1 week

    Week  Date        Day      Start  Sheet  Game
       1  2028-02-22  Tuesday  10:00  A      Pebbles v Hammers

    Team     Late games  Byes  Bye weeks
    Pebbles           0     0
    Hammers           0     0

    """

  expect run_on(club) == CommandResult { stdout }
}

test "in a league with no indents, `closed` is that league's alone" with scenarios {
  club = """
    sheets: A
    league: Open
    first day: 2027-12-14
    game length: 2:00
    start: Tue 18:00
    team: Rocks
    team: Brooms
    league: Mixed
    first day: 2027-12-14
    game length: 2:00
    start: Tue 20:00
    team: Pebbles
    team: Hammers
      # Mixed takes a night off.
    closed: 2027-12-14
    """

  stdout = """
    Open: 2 teams, 1 week

    Week  Date        Day      Start  Sheet  Game
       1  2027-12-14  Tuesday  18:00  A      Rocks v Brooms

    Team    Late games  Byes  Bye weeks
    Rocks            0     0
    Brooms           0     0

    Mixed: 2 teams, 1 week

    Week  Date        Day      Start  Sheet  Game
       1  2027-12-21  Tuesday  20:00  A      Pebbles v Hammers

    Team     Late games  Byes  Bye weeks
    Pebbles           0     0
    Hammers           0     0

    """

  expect run_on(club) == CommandResult { stdout }
}

test "a team may play twice in a week, around the days that others are away" with scenarios {
  club = """
    sheets: A
    league: Spiel
      first day: 2027-10-04
      weeks: 1
      games per week: 2
      game length: 2:00
      start: Fri 19:00
      start: Sat 21:00 late
      start: Sun 9:00
      team: Rocks
      team: Brooms
      team: Hacks
      away: Hacks: 2027-10-08
      away: Rocks: 2027-10-09
    """

  stdout = """
    Spiel: 3 teams, 1 week

    Week  Date        Day       Start       Sheet  Game
       1  2027-10-08  Friday    19:00       A      Rocks v Brooms
       1  2027-10-09  Saturday  21:00 late  A      Brooms v Hacks
       1  2027-10-10  Sunday    09:00       A      Rocks v Hacks

    Team    Late games  Byes  Bye weeks
    Rocks            0     0
    Brooms           1     0
    Hacks            1     0

    """

  expect run_on(club) == CommandResult { stdout }
}
