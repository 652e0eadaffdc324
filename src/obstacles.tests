import ./club_file

fn obstacles_in(lines: Str) -> List<Obstacle> {
  find(club_file.parse("sheets: A, B\nleague: Open\ngame length: 2:00\n{lines}"))
}

const four_teams = "team: W\nteam: X\nteam: Y\nteam: Z\n"

test "each player whom opponents share is named" {
  expect obstacles_in("start: Mon 18:00\nteam: X: Ann, Bo\nteam: Y: bo\nteam: Z: Cy, ANN") == [
    :opponents_share_player("Open", "X", "Y", "Bo"),
    :opponents_share_player("Open", "X", "Z", "Ann"),
  ]
}

test "a league needs ice only if it has a game to play" {
  expect obstacles_in(four_teams) == [:no_ice("Open")]
  expect obstacles_in(each("", "team: X")).is_empty()
}

test "a season has to have a week for each round" {
  expect obstacles_in("{four_teams}start: Mon 18:00\nweeks: 3").is_empty()

  // One of five teams sits out each week, however much ice there is.
  limit = WeeklyLimit { games: 2, cause: :teams }
  expect obstacles_in("{four_teams}team: V\nstart: Mon 18:00\nstart: Tue 18:00\nweeks: 4")
    == [:season_too_short("Open", Shortfall { games: 10, weeks: 4, fewest_weeks: 5, limit })]
}

test "starts that overlap on a sheet don't add to its room" {
  expect obstacles_in("{four_teams}start: Mon 20:00 on A\nstart: Mon 18:00 on A\nweeks: 3") == []

  limit = WeeklyLimit { games: 1, cause: :ice }
  expect obstacles_in("{four_teams}start: Mon 19:59 on A\nstart: Mon 18:00 on A\nweeks: 3")
    == [:season_too_short("Open", Shortfall { games: 6, weeks: 3, fewest_weeks: 6, limit })]
}
