import ./club_file

// Ann plays for Rocks and for Owls.
const sample = """
  sheets: A, B
  league: Open
    game length: 2:00
    weeks: 4
    start: Mon 18:00
    start: Sun 23:30 on A
    team: Rocks: Ann
    team: Brooms
    team: Hacks
  league: Night
    game length: 1:00
    start: Mon 19:59
    start: Mon 20:00
    start: Mon 1:29
    start: Mon 1:30
    team: Bats: Cy
    team: Owls: ANN
  """

fn valid_games() -> List<Game> {
  [
    Game { league: 0, first: 0, second: 1, week: 0, start: 0, sheet: Sheet("A") },
    Game { league: 0, first: 0, second: 2, week: 1, start: 0, sheet: Sheet("A") },
    Game { league: 0, first: 1, second: 2, week: 2, start: 1, sheet: Sheet("A") },
    Game { league: 1, first: 0, second: 1, week: 9, start: 0, sheet: Sheet("B") },
  ]
}

fn passes_with(index: Int, week: u32, start: Size, sheet: Str, text: Str = sample) -> Bool {
  var games = valid_games()
  games[index] = Game { ..games[index], week, start, sheet: Sheet(sheet) }
  passes_check(club_file.parse(text), games)
}

test "every pairing has to appear exactly once" {
  leagues = club_file.parse(sample)
  games = valid_games()
  expect passes_check(leagues, games)
  expect not passes_check(leagues, games[1..])
  expect not passes_check(leagues, games + [Game { ..games[0], week: 3 }])
  expect not passes_check(leagues, games + [Game { ..games[0], first: 1, second: 0, week: 3 }])
  expect not passes_check(leagues, games + [Game { ..games[0], second: each(0, 3), week: 3 }])
  expect not passes_check(leagues, games + [Game { ..games[0], first: 3, week: 3 }])
}

test "a game has to use its league's weeks, starts and sheets" {
  expect passes_with(2, week: 3, start: 1, sheet: "A")
  expect not passes_with(2, week: 4, start: 1, sheet: "A")
  expect not passes_with(2, week: 3, start: 2, sheet: "A")
  expect not passes_with(2, week: 3, start: 1, sheet: "B")
}

test "a shared player may start a game just as another ends, and not a minute before" {
  expect passes_with(3, week: 0, start: 1, sheet: "B")
  expect not passes_with(3, week: 0, start: 0, sheet: "B")
}

test "a game on Sunday night holds its sheet into the next week" {
  expect not passes_with(3, week: 3, start: 2, sheet: "A")
  expect passes_with(3, week: 3, start: 2, sheet: "B")
  expect passes_with(3, week: 3, start: 3, sheet: "A")
}

test "a sheet is the same ice however its name is cased or spaced" {
  expect passes_with(3, week: 3, start: 3, sheet: " a")
  expect not passes_with(3, week: 3, start: 2, sheet: " a")
}

test "a team plays twice in a week only if its league allows it, and never twice at once" {
  twice = sample.replace("weeks: 4", "games per week: 2")
  expect not passes_with(2, week: 0, start: 1, sheet: "A")
  expect passes_with(2, week: 0, start: 1, sheet: "A", text: twice)
  expect not passes_with(2, week: 0, start: 0, sheet: "B", text: twice)
}

test "nobody may be on both sides of a game" {
  expect not passes_check(club_file.parse(sample.replace("Cy", "Ann")), valid_games())
}
