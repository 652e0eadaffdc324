import ./club { Closure }
import ./club_file
import ./report
import ./samples { date, day }

fn obstacles_in(lines: Str) -> List<Obstacle> {
  find(club_file.parse("sheets: A, B\nleague: Open\ngame length: 2:00\n{lines}"))
}

const four_teams = "team: W\nteam: X\nteam: Y\nteam: Z\n"

test "each player whom opponents share is named" {
  expect obstacles_in("start: Mon 18:00\nteam: X: Ann, Bo\nteam: Y: bo\nteam: Z: Cy, ANN") == [
    :opponents_share_player("Open", "X", "Y", "Bo"),
    :opponents_share_player("Open", "X", "Z", "Ann"),
  ]
}

test "a league needs ice only if it has a game to play" {
  expect obstacles_in(four_teams) == [:no_ice("Open")]
  expect obstacles_in(each("", "team: X")).is_empty()
}

test "a season has to have a week for each round" {
  expect obstacles_in("{four_teams}start: Mon 18:00\nweeks: 3").is_empty()

  // One of five teams sits out each week, however much ice there is.
  limit = WeeklyLimit { games: 2, cause: :teams }
  expect obstacles_in("{four_teams}team: V\nstart: Mon 18:00\nstart: Tue 18:00\nweeks: 4")
    == [:season_too_short("Open", Shortfall { games: 10, weeks: 4, fewest_weeks: 5, limit })]
}

test "starts that overlap on a sheet don't add to its room" {
  expect obstacles_in("{four_teams}start: Mon 20:00 on A\nstart: Mon 18:00 on A\nweeks: 3") == []

  limit = WeeklyLimit { games: 1, cause: :ice }
  expect obstacles_in("{four_teams}start: Mon 19:59 on A\nstart: Mon 18:00 on A\nweeks: 3")
    == [:season_too_short("Open", Shortfall { games: 6, weeks: 3, fewest_weeks: 6, limit })]
}

test "only playing weeks count toward a season's length" {
  (last_day, weeks) = each(("2027-10-18", 2), ("2027-10-04", 1), ("2027-10-03", 0))
  var league = samples.league("Open", 4, sheets: 2, starts: 1, weeks: none)
  (league.first_day, league.last_day) = (date("2027-10-01"), date(last_day))
  league.closures = [Closure { dates: day("2027-10-11") }]
  limit = WeeklyLimit { games: 2, cause: :teams }
  expect find([league])
    == [:season_too_short("Open", Shortfall { games: 6, weeks, fewest_weeks: 3, limit })]
  expect find([League { ..league, last_day: date("2027-10-25") }]) == []
}

test "a league without a first day is named if another has one" {
  var leagues = ["Open", "Mixed"].map(name => samples.league(name, 2, 1, 1, weeks: 2))
  leagues[0].first_day = date("2027-10-04")
  expect find(leagues) == [:no_first_day("Mixed")]
  expect report.explain(:impossible(find(leagues))).lines()[1]
    == "Mixed: it needs a first day, as the club has dates."
}
