import ./club { Closure, Sheet }
import ./samples { date, dates, day }

// It has two sheets at 18:00 on Mondays, and begins on one.
fn mondays() -> League {
  League { ..samples.league("Open", 2, 2, 1, weeks: none), first_day: date("2027-10-04") }
}

fn first_mondays(league: League) -> List<Text> {
  first_playing_weeks(league, 3).map(week => "{date_of(week * 7)}")
}

test "weeks are counted from a Monday, for as long as there are dates" {
  expect date_of(0) == Date.of(1999, 12, 27) and date_of(0).weekday() == 1
  expect date_of(last_week * 7 + 6) == Date.of(9999, 12, 26)
}

test "a week is played only if it has a start within the first and last days" {
  expect first_mondays(mondays()) == ["2027-10-04", "2027-10-11", "2027-10-18"]
  league = League { ..mondays(), first_day: date("2027-10-05"), last_day: date("2027-10-18") }
  expect first_mondays(league) == ["2027-10-11", "2027-10-18"]
  expect first_mondays(League { ..league, last_day: date("2027-10-17") }) == ["2027-10-11"]
}

test "a week is skipped only if every sheet is closed, and never for an absence" {
  var league = mondays()
  league.teams[0].away = [day("2027-10-04")]
  league.closures = [
    Closure { dates: dates("2027-10-04", "2027-10-11"), sheets: [Sheet("sheet 1")] },
    Closure { dates: dates("2027-10-11", "2027-10-18"), sheets: [Sheet("Sheet 2")] },
    Closure { dates: day("2027-10-25") },
  ]

  expect first_mondays(league) == ["2027-10-04", "2027-10-18", "2027-11-01"]
}

test "a game that runs past midnight needs the next day, and one that ends at midnight doesn't" {
  (game_minutes, is_met) = each((6 * 60, false), (6 * 60 + 1, true))
  var league = League {
    ..mondays(),
    game_minutes,
    closures: [Closure { dates: day("2027-10-05") }],
  }

  league.teams[0].away = [day("2027-10-05")]
  (start, begins) = (league.starts[0], day_of(date("2027-10-04")) * minutes_per_day + 18 * 60)
  expect check_open(league, start, begins, "a") == not is_met
  expect check_away(league, start, begins, league.teams[0]) == is_met
  expect check_open(
    League { ..league, closures: [], last_day: date("2027-10-04") },
    start,
    begins,
    "a",
  )
}

test "it's a start's own length that decides whether its week is played" {
  (of_league, of_start, first) =
    each((24 * 60, 6 * 60, "2027-10-04"), (1, 6 * 60 + 1, "2027-10-11"))
  var league = League { ..mondays(), closures: [Closure { dates: day("2027-10-05") }] }
  (league.game_minutes, league.starts[0].game_minutes) = (of_league, of_start)
  expect first_mondays(league)[0] == first
}

test "a season's length is in playing weeks" {
  league = League { ..mondays(), closures: [Closure { dates: day("2027-10-11") }] }
  expect fixed_weeks(league) is none
  expect fixed_weeks(League { ..league, weeks: 5 }) == 5
  expect fixed_weeks(League { ..league, last_day: date("2027-10-25") }) == 3
  expect fixed_weeks(League { ..league, weeks: 2, last_day: date("2027-10-25") }) == 2
  expect fixed_weeks(League { ..league, weeks: 5, last_day: date("2027-10-03") }) == 0
}

test "a league with no start has no playing weeks, but keeps its weeks if it has no dates" {
  league = League { ..mondays(), starts: [], weeks: 5 }
  expect fixed_weeks(league) == 0
  expect fixed_weeks(League { ..league, first_day: none }) == 5
}
