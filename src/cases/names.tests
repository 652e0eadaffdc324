// Clubs in which one player's name is typed in two ways.
import server/scenarios { CommandResult }
import /src/main { run_on }

test "a full-width apostrophe doesn't make another player" with scenarios {
  club = """
    sheets: A, B
    league: Open
      game length: 2:00
      weeks: 1
      start: Tue 18:00 on A
      team: Rocks: Pat O'Neil
      team: Brooms
    league: Mixed
      game length: 2:00
      start: Tue 18:00 on B
      team: Pebbles: Pat O\u{ff07}Neil
      team: Hammers
    """

  stdout = """
    Open: 2 teams, 1 week

    Week  Day      Start  Sheet  Game
       1  Tuesday  18:00  A      Rocks v Brooms

    Team    Late games  Byes  Bye weeks
    Rocks            0     0
    Brooms           0     0

    Mixed: 2 teams, 2 weeks

    Week  Day      Start  Sheet  Game
       2  Tuesday  18:00  B      Pebbles v Hammers

    Team     Late games  Byes  Bye weeks
    Pebbles           0     1  1
    Hammers           0     1  1

    Shared player  Teams
    Pat O'Neil     Rocks (Open), Pebbles (Mixed)

    """

  expect run_on(club) == CommandResult { stdout }
}

test "a control character doesn't make another player" with scenarios {
  club = """
    sheets: A, B
    league: Open
      game length: 2:00
      weeks: 1
      start: Tue 18:00 on A
      team: Rocks: Ann Lee
      team: Brooms
    league: Mixed
      game length: 2:00
      start: Tue 18:00 on B
      team: Pebbles: Ann Lee\u{1a}
      team: Hammers
    """

  stdout = """
    Open: 2 teams, 1 week

    Week  Day      Start  Sheet  Game
       1  Tuesday  18:00  A      Rocks v Brooms

    Team    Late games  Byes  Bye weeks
    Rocks            0     0
    Brooms           0     0

    Mixed: 2 teams, 2 weeks

    Week  Day      Start  Sheet  Game
       2  Tuesday  18:00  B      Pebbles v Hammers

    Team     Late games  Byes  Bye weeks
    Pebbles           0     1  1
    Hammers           0     1  1

    Shared player  Teams
    Ann Lee        Rocks (Open), Pebbles (Mixed)

    """

  expect run_on(club) == CommandResult { stdout }
}

test "a minus sign for a hyphen doesn't hide that opponents share a player" with scenarios {
  club = """
    sheets: A
    league: Open
      game length: 2:00
      start: Tue 18:00
      team: Rocks: Mary-Jo
      team: Brooms: Mary\u{2212}Jo
    """

  stderr = """
    No draw is possible.
    Open: Rocks and Brooms have to meet, but Mary-Jo plays for both.

    """

  expect run_on(club) == CommandResult { exit_code: 1, stderr }
}
