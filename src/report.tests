import ./club { Sheet }
import ./club_file

const sample = """
  sheets: West, East
  league: Open
    game length: 2:00
    start: Mon 9:05
    start: Tue 21:00 late
    team: Rocks: Ann Lee, Bo
    team: Brooms
    team: Hacks
  league: Doubles
    game length: 1:30
    weeks: 1
    start: Wed 19:00
    team: Bats: Cy
    team: Owls: ann lee
  """

test "a draw is shown with each team's counts, and the players who are shared" {
  built = Draw.of(club_file.parse(sample), [
    Game { league: 0, first: 1, second: 2, week: 3, start: 0, sheet: Sheet("West") },
    Game { league: 0, first: 0, second: 1, week: 0, start: 1, sheet: Sheet("East") },
    Game { league: 1, first: 0, second: 1, week: 0, start: 0, sheet: Sheet("West") },
    Game { league: 0, first: 0, second: 2, week: 1, start: 1, sheet: Sheet("West") },
  ]) else panic("the games are valid")

  expect describe(built) == """
    Open: 3 teams, 4 weeks

    Week  Day      Start       Sheet  Game
       1  Tuesday  21:00 late  East   Rocks v Brooms
       2  Tuesday  21:00 late  West   Rocks v Hacks
       4  Monday   09:05       West   Brooms v Hacks

    Team    Late games  Byes  Bye weeks
    Rocks            2     2  3, 4
    Brooms           1     2  2, 3
    Hacks            1     2  1, 3

    Doubles: 2 teams, 1 week

    Week  Day        Start  Sheet  Game
       1  Wednesday  19:00  West   Bats v Owls

    Team  Late games  Byes  Bye weeks
    Bats           0     0
    Owls           0     0

    Shared player  Teams
    Ann Lee        Rocks (Open), Owls (Doubles)

    """
}

test "every obstacle is explained, with nothing that could control a terminal" {
  text = sample.replace("Hacks", "Hacks\u{1b}: Bo\nweeks: 2").replace("start: Wed 19:00", "")
  expect explain(:impossible(obstacles.find(club_file.parse(text)))) == """
    No draw is possible.
    Open: Rocks and Hacks\u{fffd} have to meet, but Bo plays for both.
    Open: its 3 games need at least 3 weeks, and it has 2, as its teams can play only 1 game a week.
    Doubles: there's no start time with a sheet to play on.

    """
}

test "a league's first few leftover games are explained" {
  game = Leftover { league: "Open", first: "Rocks", second: "Hacks", slots: 7, blocks: [] }
  blocks = [
    leftovers.Block { reason: :team_is_busy("Rocks"), slots: 5 },
    leftovers.Block { reason: :player_is_busy("Bo", "Owls", "Doubles"), slots: 2 },
    leftovers.Block { reason: :sheets_are_taken(["Doubles", "Open"]), slots: 1 },
    leftovers.Block { reason: :team_is_playing("Hacks"), slots: 1 },
  ]

  expect explain(:not_found([Leftover { ..game, blocks }, game, game, game])) == """
    No draw was found. The best attempt had no place for 4 games.
    Open: Rocks v Hacks is blocked all season (7 start times):
      at 5, Rocks is already playing that week
      at 2, Bo is playing for Owls (Doubles)
      at 1, every sheet is taken, by Doubles and Open
      at 1, Hacks is playing another game then
    Open: Rocks v Hacks is blocked all season (7 start times):
    Open: Rocks v Hacks is blocked all season (7 start times):
    Open: 1 more game had no place.
    More weeks, start times or sheets may help, and so may more effort or another seed.

    """
}
