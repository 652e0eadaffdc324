import ./club { Sheet }
import ./club_file
import ./clubs
import ./model
import ./quick

const sample = """
  sheets: West, East
  league: Open
    game length: 2:00
    start: Mon 9:05
    start: Tue 21:00 late
    team: Rocks: Ann Lee, Bo
    team: Brooms
    team: Hacks
  league: Doubles
    game length: 1:30
    weeks: 1
    start: Wed 19:00
    team: Bats: Cy
    team: Owls: ann lee
  """

test "a draw is shown with each team's counts, and the players who are shared" {
  built = Draw.of(club_file.parse(sample), [
    Game { league: 0, first: 1, second: 2, week: 3, start: 0, sheet: Sheet("West") },
    Game { league: 0, first: 0, second: 1, week: 0, start: 1, sheet: Sheet("East") },
    Game { league: 1, first: 0, second: 1, week: 0, start: 0, sheet: Sheet("West") },
    Game { league: 0, first: 0, second: 2, week: 1, start: 1, sheet: Sheet("West") },
  ]) else panic("the games are valid")

  expect describe(built) == """
    Open: 3 teams, 4 weeks

    Week  Day      Start       Sheet  Game
       1  Tuesday  21:00 late  East   Rocks v Brooms
       2  Tuesday  21:00 late  West   Rocks v Hacks
       4  Monday   09:05       West   Brooms v Hacks

    Team    Late games  Byes  Bye weeks
    Rocks            2     2  3, 4
    Brooms           1     2  2, 3
    Hacks            1     2  1, 3

    Doubles: 2 teams, 1 week

    Week  Day        Start  Sheet  Game
       1  Wednesday  19:00  West   Bats v Owls

    Team  Late games  Byes  Bye weeks
    Bats           0     0
    Owls           0     0

    Shared player  Teams
    Ann Lee        Rocks (Open), Owls (Doubles)

    """
}

test "every obstacle is explained, with nothing that could control a terminal" {
  text = sample.replace("Hacks", "Hacks\u{1b}: Bo\nweeks: 2").replace("start: Wed 19:00", "")
  expect explain(:impossible(obstacles.find(club_file.parse(text)))) == """
    No draw is possible.
    Open: Rocks and Hacks\u{fffd} have to meet, but Bo plays for both.
    Open: its 3 games need at least 3 weeks, and it has 2, as its teams can play only 1 game a week.
    Doubles: there's no start time with a sheet to play on.

    """
}

test "a season that's too short for its ice is explained" {
  text = sample
    .replace("Mon 9:05", "Mon 9:05 on West")
    .replace("start: Tue 21:00 late", "weeks: 5\nteam: Pebbles")
  expect explain(:impossible(obstacles.find(club_file.parse(text)))).lines()[1]
    == "Open: its 6 games need at least 6 weeks, and it has 5, "
      + "as its sheets and start times hold only 1 game a week."
}

test "a league with nobody to play is shown with no weeks" {
  built =
    scheduler.build(club_file.parse("sheets: A\nleague: Open\ngame length: 2:00\nteam: Rocks"))
  expect describe(built).starts_with("Open: 1 team, 0 weeks\n")
  expect tables_in(describe(built))[1..] == [[], [["Rocks", "0", "0"]]]
}

test "a league's first few leftover games are explained" {
  game = Leftover { league: "Open", first: "Rocks", second: "Hacks", slots: 7, blocks: [] }
  blocks = [
    leftovers.Block { reason: :team_is_busy("Rocks"), slots: 5 },
    leftovers.Block { reason: :player_is_busy("Bo", "Owls", "Doubles"), slots: 2 },
    leftovers.Block { reason: :sheets_are_taken(["Doubles", "Open"]), slots: 1 },
    leftovers.Block { reason: :team_is_playing("Hacks"), slots: 1 },
    leftovers.Block { reason: :team_is_away("Hacks"), slots: 1 },
  ]

  expect explain(:not_found([Leftover { ..game, blocks }, game, game, game])) == """
    No draw was found. The best attempt had no place for 4 games.
    Open: Rocks v Hacks is blocked all season (7 start times):
      at 5, Rocks is already playing that week
      at 2, Bo is playing for Owls (Doubles)
      at 1, every sheet is taken, by Doubles and Open
      at 1, Hacks is playing another game then
      at 1, Hacks is away
    Open: Rocks v Hacks is blocked all season (7 start times):
    Open: Rocks v Hacks is blocked all season (7 start times):
    Open: 1 more game had no place.
    More weeks, start times or sheets may help, and so may more effort or another seed.

    """
}

// Returns the cells of each table's rows, without its heading. A title counts as an empty table.
fn tables_in(text: Str) -> List<List<List<Text>>> {
  text.split_text("\n\n").map(section => {
    section.lines()[1..].map(row => {
      row.split_text("  ").map(cell => "{cell.trim()}").filter(cell => not cell.is_empty())
    })
  })
}

fn game_row(league: League, game: Game) -> List<Text> {
  start = league.starts[game.start]
  clock = (start.minute / 60 * 100 + start.minute % 60).zero_pad(4)
  var row: List<Text> = [
    "{game.week + 1}",
    start.day.title,
    "{clock[..2]}:{clock[2..]}{if start.is_late { " late" } else { "" }}",
    game.sheet.name,
    "{league.teams[game.first].name} v {league.teams[game.second].name}",
  ]

  if league.first_day is not none { row.insert(1, "{model.date(league, game.week, start)}") }
  row
}

// Works out a team's counts from the printed games, as a reader would.
fn count_row(team: Str, weeks: Int, rows: [List<Text>]) -> List<Text> {
  theirs = rows.filter(row => row[row.size - 1].split_text(" v ").any(name => name == team))
  byes = List
    .filled_by(weeks, week => "{week + 1}")
    .filter(week => not theirs.any(row => row[0] == week))
  counts: List<Text> = [
    team,
    "{theirs.count(row => row[row.size - 3].ends_with("late"))}",
    "{byes.size}",
  ]
  if byes.is_empty() { counts } else { counts + [byes.join(", ")] }
}

test "what's printed is the draw that was checked, and the counts are those of the printed games" {
  set_time_limit(120s)
  has_dates = each(false, true)
  var printed = 0
  for seed in 0..60 {
    leagues = if has_dates { clubs.dated(clubs.crowded(seed), seed) } else { clubs.crowded(seed) }
    built = quick.build(leagues) catch _ { continue }

    printed += 1
    tables = tables_in(describe(built))
    for index, league in built.leagues {
      (games, counts) = (tables[3 * index + 1], tables[3 * index + 2])
      expected =
        built.games.filter(game => game.league == index).map(game => game_row(league, game))
      expect games.sorted() == expected.sorted()
      expect games.map(row => row[..row.size - 2].join(" "))
        == expected.map(row => row[..row.size - 2].join(" "))
      expect counts == league.teams.map(team => count_row(team.name, built.weeks(index), games))
    }
  }

  expect printed >= 10
}

test "a league is told that it has no playing weeks just when that's so, and of no weekly limit" {
  var without_weeks = 0, too_short = 0
  for seed in 0..300 {
    for given in clubs.with_lengths(clubs.with_dates(seed), seed) {
      if given.starts.all(start => start.sheets.is_empty()) { continue }
      first_day = given.first_day else panic("the club has dates")
      league = League { ..given, last_day: first_day.plus_days(seed % 10) else panic("it exists") }
      text = explain(:impossible(obstacles.find([league])))
      has_no_weeks = model.season(league) == 0
      expect (seed, text.contains("{league.name}: it has no playing weeks")) == (seed, has_no_weeks)
      if has_no_weeks {
        expect not text.contains("a week")
        without_weeks += 1
      } else if text.contains("a week") {
        too_short += 1
      }
    }
  }

  expect without_weeks >= 50 and too_short >= 50
}
