// Clubs whose starts have game lengths of their own.
import server/scenarios { CommandResult }
import /src/main { run_on }

test "the ice is free after a short game" with scenarios {
  club = """
    sheets: A
    league: Evening
      game length: 2:15
      weeks: 1
      start: Thu 18:00 for 1:30
      team: Rocks
      team: Brooms
    league: Mixed
      game length: 2:00
      weeks: 1
      start: Thu 19:30
      team: Hacks
      team: Pebbles
    """

  stdout = """
    Evening: 2 teams, 1 week

    Week  Day       Start  Sheet  Game
       1  Thursday  18:00  A      Rocks v Brooms

    Team    Late games  Byes  Bye weeks
    Rocks            0     0
    Brooms           0     0

    Mixed: 2 teams, 1 week

    Week  Day       Start  Sheet  Game
       1  Thursday  19:30  A      Hacks v Pebbles

    Team     Late games  Byes  Bye weeks
    Hacks             0     0
    Pebbles           0     0

    """

  expect run_on(club) == CommandResult { stdout }
}

test "a start may have `late`, a length and sheets, in a file with dates" with scenarios {
  club = """
    sheets: A, B
    league: Evening
      first day: 2027-10-04
      last day: 2027-10-10
      game length: 2:15
      start: Tue 20:45 late for 1:30 on B
      team: Rocks
      team: Brooms
    """

  stdout = """
    Evening: 2 teams, 1 week

    Week  Date        Day      Start       Sheet  Game
       1  2027-10-05  Tuesday  20:45 late  B      Rocks v Brooms

    Team    Late games  Byes  Bye weeks
    Rocks            1     0
    Brooms           1     0

    """

  expect run_on(club) == CommandResult { stdout }
}

test "a league's other starts keep its length" with scenarios {
  club = """
    sheets: A
    league: Evening
      game length: 2:15
      weeks: 1
      start: Tue 18:00
      start: Thu 18:00 for 1:30
      team: Rocks
      team: Brooms
    league: Juniors
      game length: 1:00
      weeks: 1
      start: Tue 19:30
      team: Cubs
      team: Pups
    league: Mixed
      game length: 2:00
      weeks: 1
      start: Thu 19:30
      team: Hacks
      team: Pebbles
    """

  stdout = """
    Evening: 2 teams, 1 week

    Week  Day       Start  Sheet  Game
       1  Thursday  18:00  A      Rocks v Brooms

    Team    Late games  Byes  Bye weeks
    Rocks            0     0
    Brooms           0     0

    Juniors: 2 teams, 1 week

    Week  Day      Start  Sheet  Game
       1  Tuesday  19:30  A      Cubs v Pups

    Team  Late games  Byes  Bye weeks
    Cubs           0     0
    Pups           0     0

    Mixed: 2 teams, 1 week

    Week  Day       Start  Sheet  Game
       1  Thursday  19:30  A      Hacks v Pebbles

    Team     Late games  Byes  Bye weeks
    Hacks             0     0
    Pebbles           0     0

    """

  expect run_on(club) == CommandResult { stdout }
}

test "a start's games may be longer than its league's, up to a day" with scenarios {
  club = """
    sheets: A
    league: Marathon
      game length: 2:00
      weeks: 1
      start: Wed 09:00 FOR 24:00
      team: Rocks
      team: Brooms
    """

  stdout = """
    Marathon: 2 teams, 1 week

    Week  Day        Start  Sheet  Game
       1  Wednesday  09:00  A      Rocks v Brooms

    Team    Late games  Byes  Bye weeks
    Rocks            0     0
    Brooms           0     0

    """

  expect run_on(club) == CommandResult { stdout }
}
