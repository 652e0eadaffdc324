import ./club { Closure }
import ./club_file
import ./samples { date, day }

// Ann plays for Rocks and for Owls.
const sample = """
  sheets: A, B
  league: Open
    game length: 2:00
    weeks: 4
    start: Mon 18:00
    start: Sun 23:30 on A
    team: Rocks: Ann
    team: Brooms
    team: Hacks
  league: Night
    game length: 1:00
    start: Mon 19:59
    start: Mon 20:00
    start: Mon 1:29
    start: Mon 1:30
    team: Bats: Cy
    team: Owls: ANN
  """

fn valid_games() -> List<Game> {
  [
    Game { league: 0, first: 0, second: 1, week: 0, start: 0, sheet: Sheet("A") },
    Game { league: 0, first: 0, second: 2, week: 1, start: 0, sheet: Sheet("A") },
    Game { league: 0, first: 1, second: 2, week: 2, start: 1, sheet: Sheet("A") },
    Game { league: 1, first: 0, second: 1, week: 9, start: 0, sheet: Sheet("B") },
  ]
}

fn passes_with(index: Int, week: u32, start: Size, sheet: Str, text: Str = sample) -> Bool {
  var games = valid_games()
  games[index] = Game { ..games[index], week, start, sheet: Sheet(sheet) }
  passes_check(club_file.parse(text), games)
}

test "every pairing has to appear exactly once" {
  leagues = club_file.parse(sample)
  games = valid_games()
  expect passes_check(leagues, games)
  expect not passes_check(leagues, games[1..])
  expect not passes_check(leagues, games + [Game { ..games[0], week: 3 }])
  expect not passes_check(leagues, games + [Game { ..games[0], first: 1, second: 0, week: 3 }])
  expect not passes_check(leagues, games + [Game { ..games[0], second: each(0, 3), week: 3 }])
  expect not passes_check(leagues, games + [Game { ..games[0], first: 3, week: 3 }])
}

test "a game has to use its league's weeks, starts and sheets" {
  expect passes_with(2, week: 3, start: 1, sheet: "A")
  expect not passes_with(2, week: 4, start: 1, sheet: "A")
  expect not passes_with(2, week: 3, start: 2, sheet: "A")
  expect not passes_with(2, week: 3, start: 1, sheet: "B")
}

test "a shared player may start a game just as another ends, and not a minute before" {
  expect passes_with(3, week: 0, start: 1, sheet: "B")
  expect not passes_with(3, week: 0, start: 0, sheet: "B")
}

test "a game on Sunday night holds its sheet into the next week" {
  expect not passes_with(3, week: 3, start: 2, sheet: "A")
  expect passes_with(3, week: 3, start: 2, sheet: "B")
  expect passes_with(3, week: 3, start: 3, sheet: "A")
}

test "a sheet is the same ice however its name is cased or spaced" {
  expect passes_with(3, week: 3, start: 3, sheet: " a")
  expect not passes_with(3, week: 3, start: 2, sheet: " a")
}

test "a team plays twice in a week only if its league allows it, and never twice at once" {
  twice = sample.replace("weeks: 4", "games per week: 2")
  expect not passes_with(2, week: 0, start: 1, sheet: "A")
  expect passes_with(2, week: 0, start: 1, sheet: "A", text: twice)
  expect not passes_with(2, week: 0, start: 0, sheet: "B", text: twice)
}

test "nobody may be on both sides of a game" {
  expect not passes_check(club_file.parse(sample.replace("Cy", "Ann")), valid_games())
}

// Open plays on 4 and 11 October, and on Sunday the 24th until 1:30. Night plays on 6 December.
fn dated() -> List<League> {
  club_file.parse(sample).map(league => League { ..league, first_day: date("2027-10-04") })
}

test "no minute of a game may be on a closed sheet" {
  (closed, sheet, passes) =
    each(("2027-10-25", "A", false), ("2027-10-25", "B", true), ("2027-10-23", "A", true))
  var leagues = dated()
  leagues[0].closures = [Closure { dates: day(closed), sheets: [Sheet(sheet)] }]
  expect passes_check(leagues, valid_games()) == passes
}

test "no minute of a game may be while either team is away" {
  (team, passes) = each((0, true), (1, false), (2, false))
  var leagues = dated()
  leagues[0].teams[team].away = [day(each("2027-10-24", "2027-10-25"))]
  expect passes_check(leagues, valid_games()) == passes
}

test "a game has to start within its league's days" {
  var leagues = dated()
  leagues[0].last_day = date("2027-10-24")
  expect passes_check(leagues, valid_games())
  leagues[0].last_day = date(each("2027-10-23", "2027-10-17"))
  expect not passes_check(leagues, valid_games())

  leagues = dated()
  leagues[0].first_day = date("2027-10-05")
  expect not passes_check(leagues, valid_games())
}

test "games clash by their dates, and not by the numbers of their weeks" {
  var leagues = dated(), games = valid_games()
  games[3].week = 0
  expect not passes_check(leagues, games)
  leagues[1].first_day = date("2027-10-18")
  expect passes_check(leagues, games)
  leagues[0].closures = [Closure { dates: samples.dates("2027-10-11", "2027-10-17") }]
  expect not passes_check(leagues, games)
}

test "a week that's too late to have a date is refused" {
  var games = valid_games()
  games[3].week = 4_000_000_000
  expect passes_check(club_file.parse(sample), games) and not passes_check(dated(), games)
}

test "if any league has a date, all need a first day" {
  var leagues = club_file.parse(sample)
  match each(0..4) {
    0 => leagues[1].first_day = date("2027-10-04")
    1 => leagues[1].last_day = date("2027-10-04")
    2 => leagues[1].closures = [Closure { dates: day("2027-10-04") }]
    else => leagues[1].teams[0].away = [day("2027-10-04")]
  }

  expect not passes_check(leagues, valid_games())
}

test "a game holds its sheet and its players for as long as its start says" {
  (of_league, of_start, passes) = each((24 * 60, 120, true), (1, 121, false))
  (sheet, player) = each(("A", "Di"), ("B", "Ann"))
  var leagues = club_file.parse(sample.replace("ANN", player)), games = valid_games()
  (leagues[0].game_minutes, leagues[0].starts[0].game_minutes) = (of_league, of_start)
  games[3] = Game { ..games[3], week: 0, start: 1, sheet: Sheet(sheet) }
  expect passes_check(leagues, games) == passes
  expect passes_check(leagues, games.reversed()) == passes
}

test "a game needs the next day only if its own start's length reaches it" {
  (start, minutes, passes) = each((1, 30, true), (1, 31, false), (0, 30, false))
  var leagues = dated()
  leagues[0].starts[start].game_minutes = minutes
  if each(true, false) {
    leagues[0].closures = [Closure { dates: day("2027-10-25"), sheets: [Sheet("A")] }]
  } else {
    leagues[0].teams[1].away = [day("2027-10-25")]
  }

  expect passes_check(leagues, valid_games()) == passes
}
