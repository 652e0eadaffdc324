// How long the seasons that have no set length turn out to be.
import time { Date }
import ./club { Closure, Day, League, SeasonWeeks }
import ./clubs
import ./draw { Draw }
import ./model
import ./quick
import ./samples
import ./scheduler { Options }

// A season by itself.

test "a season with no length is as short as its teams and its ice allow" {
  (teams, sheets, weeks) = each((8, 4, 7), (9, 6, 9), (8, 3, 10), (5, 1, 10))
  expect quick.build([samples.league("Open", teams, sheets)]).weeks(0) == weeks
}

test "a season with no length waits for a team that's away, and skips the weeks that are closed" {
  var league = samples.league("Open", 4, sheets: 2, from: "2027-10-04")
  league.closures = [Closure { dates: samples.dates("2027-12-20", "2028-01-02") }]
  league.teams[0].away = [samples.dates("2027-01-01", "2027-12-13")]
  built = quick.build([league])
  theirs = built.games.filter(game => game.has_team(0, 0)).filter_map(game => built.date(game))
  expect theirs.map(date => "{date}") == ["2028-01-03", "2028-01-10", "2028-01-17"]
  expect built.weeks(0) == 14
}

test "before any search, a season is as long as the team that's away needs" {
  (last_day_away, games_per_week, weeks) =
    each(("2027-10-18", 1, 5), ("2027-10-21", 1, 6), ("2027-10-18", 2, 4), ("2027-10-18", 3, 4))
  var league = samples.league("Open", 4, sheets: 2, days: [:monday, :thursday], from: "2027-10-04")
  league.games_per_week = games_per_week
  league.teams[3].away = [samples.dates("2027-10-04", last_day_away)]
  var board = Board([league], [1])
  wait_for_every_team(edit board, league: 0)
  expect board.timetable.seasons[0].weeks.size == weeks
}

// Rivals.

test "seasons grow until a shared player has a week for each game" {
  var leagues = ["Open", "Mixed"].map(name => samples.league(name, 4, 4))
  samples.share_player(edit leagues, "Ann", 0)
  built = quick.build(leagues)
  expect max(built.weeks(0), built.weeks(1)) == 6
}

test "a season with no length makes way for one that has a length" {
  leagues = [
    samples.league("Open", 6, sheets: 3),
    samples.league("Mixed", 6, sheets: 3, starts: 1, weeks: 5),
  ]
  built = quick.build(leagues)
  expect (built.weeks(0), built.weeks(1)) == (10, 5)
}

test "seasons with no length that fill their ice between them don't take a week too many" {
  seed = each(1..=6)
  leagues = ["Open", "Mixed", "Night"].map(name => samples.league(name, 4, 3))
  built = quick.build(leagues, seed)
  expect [0, 1, 2].map(league => built.weeks(league)).max() == 6
}

test "of two rivals, it's the one that ends last that's shortened, and not the longest" {
  var leagues = [
    samples.league("Open", 4, sheets: 2, from: "2027-10-04"),
    samples.league("Mixed", 4, sheets: 2, from: "2027-10-18"),
  ]
  leagues[0].teams[0].away = [samples.day("2027-10-04")]
  built = quick.build(leagues, seed: each(1..=6))
  expect built.date(built.games[11]) == samples.date("2027-11-15")
}

test "a short season isn't stretched for a rival unless the two then end in an earlier week" {
  leagues = [
    samples.league("Short", 2, sheets: 1, days: [:tuesday]),
    samples.league("Long", 4, sheets: 1, days: [:tuesday, :wednesday]),
  ]
  var board = Board(leagues, [1, 4]), rng = random.new(1)
  expect placing.place(edit board, board.club.all_games(), 1000, edit rng).is_empty()
  cut_weeks(edit board, floors_of(Board(leagues, [1, 3])), 1000, edit rng)
  expect board.timetable.seasons.map(season => season.weeks.size) == [1, 4]
}

test "rivals end on the earliest day, and a season by itself avoids late games first" {
  var open = samples.league("Open", 2, sheets: 2, starts: 2, from: "2027-10-04")
  open.starts[0].day = :thursday
  seed = each(1..=6)
  expect quick.build([open], seed).games.map(game => game.start) == [0]
  expect quick.build([open, League { ..open, name: "Mixed" }], seed).games.map(game => game.start)
    == [1, 1]
}

test "rivals end on the earliest day, even if that lengthens a season that ends sooner" {
  nights: List<Day> = [:tuesday, :wednesday, :friday]
  var leagues = [
    samples.league("Open", 2, sheets: 1, days: nights, from: "2027-10-18"),
    samples.league("Mixed", 2, sheets: 1, days: nights, from: "2027-10-18"),
    samples.league("Early", 2, sheets: 1, days: [:monday], from: "2027-10-04"),
    samples.league("Either", 2, sheets: 1, days: [:monday, :tuesday], from: "2027-10-04"),
  ]

  // Either has a Monday that Early wants, and a Tuesday that the rivals want.
  leagues[3].closures = [Closure { dates: samples.dates("2027-10-05", "2027-10-18") }]
  leagues[3].last_day = samples.date("2027-10-19")
  built = quick.build(leagues, seed: each(1..=6))
  expect built.games.filter_map(game => built.date(game)).map(date => "{date}")
    == ["2027-10-04", "2027-10-11", "2027-10-19", "2027-10-20"]
}

// Leagues that aren't rivals.

test "a season isn't lengthened for leagues that aren't its rivals" {
  seed = each(1..=6)
  var leagues = ["Open", "Mixed", "Night"].map(name => samples.league(name, 4, 3))
  leagues.push(samples.league("Friday", 4, sheets: 3, days: [:friday]))
  expect quick.build(leagues, seed).weeks(3) == 3
}

test "a longer season on another night doesn't leave these a week too many" {
  seed = each(1..=6)
  var leagues = ["Open", "Mixed", "Night"].map(name => samples.league(name, 4, 3))
  leagues.push(samples.league("Friday", 5, sheets: 1, days: [:friday]))
  built = quick.build(leagues, seed)
  expect [0, 1, 2].map(league => built.weeks(league)).max() == 6 and built.weeks(3) == 10
}

test "a later season on the same ice doesn't leave these a week too many" {
  var leagues =
    ["Open", "Mixed", "Night"].map(name => samples.league(name, 4, 3, from: "2027-10-04"))
  leagues.push(samples.league("Spring", 4, sheets: 3, from: "2028-03-06"))
  built = quick.build(leagues, seed: each(1..=6))
  expect [0, 1, 2].map(league => built.weeks(league)).max() == 6 and built.weeks(3) == 3
}

test "seasons that can end before another begins don't run on into it" {
  var leagues =
    ["Open", "Mixed"].map(name => samples.league(name, 4, 3, days: [:tuesday], from: "2027-10-05"))
  leagues.push(samples.league("Winter", 4, 3, days: [:tuesday, :thursday], from: "2027-11-02"))
  leagues[2].starts[0].is_late = true
  built = quick.build(leagues, seed: each(1..=6))
  expect max(built.weeks(0), built.weeks(1)) == 4 and built.late_games(2, 0) == 0
}

// Leagues that are only linked through a third.

test "a league that shares ice with both doesn't make rivals of Winter and Fall" {
  var leagues = [
    samples.league("Open", 2, sheets: 2, days: [:tuesday], from: "2027-10-05"),
    samples.league("Winter", 4, sheets: 2, days: [:tuesday, :thursday], from: "2028-01-04"),
    samples.league("Fall", 2, sheets: 2, days: [:tuesday], from: "2027-10-05"),
  ]
  leagues[0].last_day = samples.date("2028-03-28")
  leagues[1].starts[0].is_late = true
  built = quick.build(leagues, seed: each(1..=6))
  expect built.weeks(1) == 3 and built.games.all(game => game.league != 1 or game.start == 1)
}

test "a league that plays on both nights doesn't make Tuesday's wait for Friday's" {
  weeks_of_e = each<SeasonWeeks?>(1, none)
  leagues = ["A", "B", "C"].map(name => samples.league(name, 4, sheets: 3, days: [:tuesday])) + [
    samples.league("D", 8, sheets: 3, days: [:friday]),
    samples.league("E", 2, sheets: 3, weeks: weeks_of_e, days: [:tuesday, :friday]),
  ]
  built = scheduler.build(leagues, Options { seed: each(1..=12) })
  expect [0, 1, 2].map(league => built.weeks(league)).max() == 6 and built.weeks(3) == 10
}

test "a game that has to lengthen one of two seasons spares the one that ends last" {
  (teams, weeks) = each(((3, 4), (4, 6)), ((4, 3), (6, 4)), ((3, 3), (4, 3)))
  leagues = [
    samples.league("Tuesday", teams.0, sheets: 1, days: [:tuesday]),
    samples.league("Friday", teams.1, sheets: 1, days: [:friday]),
    samples.league("Either", 2, sheets: 1, weeks: 1, days: [:tuesday, :friday]),
  ]
  built = quick.build(leagues, seed: each(1..=6))
  expect (built.weeks(0), built.weeks(1)) == weeks
}

// The third league has Sundays to itself, so it needn't be in anyone's way.
test "the leagues of one night end when they would without those of another" {
  set_time_limit(120s)
  for seed in 0..40 {
    var rng = random.new(seed)
    sheets = rng.between(2, 4)
    nights = [Day.tuesday, Day.friday].map(day => {
      List.filled_by(
        rng.between(1, 4),
        _ => samples.league(day.title, rng.between(3, 6), sheets, days: [day]),
      )
    })

    weeks: SeasonWeeks = rng.between(3, 6)
    days: List<Day> = [:tuesday, :friday, :sunday]
    third = samples.league("Third", rng.between(2, 4), sheets, starts: 1, weeks, days)
    built = quick.build(nights[0] + nights[1] + [third], seed)
    for night in nights {
      alone = quick.build(night, seed)
      expect (seed, last_week(built, night[0].name)) == (seed, last_week(alone, night[0].name))
    }
  }
}

fn last_week(built: Draw, name: Str) -> u32? {
  built.games.filter(game => built.leagues[game.league].name == name).map(game => game.week).max()
}

// Drawn clubs, against the model that tries every draw.

// Half of these clubs are on the hour. The first league has no `weeks`, and the last may have none.
fn flexible_club(seed: Int, is_all_flexible: Bool) -> List<League> {
  var leagues = if seed % 2 == 0 { clubs.on_the_hour(seed) } else { clubs.to_the_minute(seed) }
  leagues[0].weeks = none
  if is_all_flexible { leagues[leagues.size - 1].weeks = none }
  leagues
}

test "no draw ends its seasons without a length sooner than the one that's found" {
  set_time_limit(120s)
  (is_all_flexible, has_lengths) = (each(false, true), each(false, true))
  var beyond_the_teams_need = 0
  for seed in 0..200 {
    var leagues = flexible_club(seed, is_all_flexible)
    if has_lengths { leagues = clubs.with_lengths(leagues, seed) }
    built = quick.build(leagues) catch _ {
      // A season that may grow can wait for the others to end, so some league has no draw by
      // itself.
      alone = leagues.map(league => League { ..league, weeks: league.weeks else 12 })
      expect (seed, alone.all(league => model.has_a_draw([league]))) == (seed, false)
      continue
    }

    longest = max(built.weeks(0), if is_all_flexible { built.weeks(leagues.size - 1) } else { 0 })
    if longest == 1 { continue }
    shorter = leagues.map(league => League { ..league, weeks: league.weeks else (longest - 1) })
    expect (seed, model.has_a_draw(shorter)) == (seed, false)
    if longest > 3 { beyond_the_teams_need += 1 }
  }

  // Three weeks are enough for the teams, so it's the ice or a shared player that lengthens these.
  expect beyond_the_teams_need >= 20
}

test "seasons without a length get the fairest draw of the lengths that they come to" {
  set_time_limit(120s)
  (is_all_flexible, has_dates) = each((false, false), (true, false), (false, true))
  var with_late_games = 0
  for seed in 0..200 {
    var leagues = flexible_club(seed, is_all_flexible)
    if has_dates { leagues = clubs.dated(leagues, seed) }
    built = quick.build(leagues) catch _ { continue }
    fixed =
      List.filled_by(leagues.size, index => League { ..leagues[index], weeks: built.weeks(index) })
    expect (seed, model.fairest(fixed)) == (seed, some(scheduler.reported_unfairness(built)))
    if built.late_games(0, 0) > 0 { with_late_games += 1 }
  }

  expect with_late_games >= 40
}

fn last_date(built: Draw) -> Date {
  games = built.games.filter(game => built.leagues[game.league].is_flexible())
  dates = games.map(game => {
    league = built.leagues[game.league]
    model.date(league, game.week, league.starts[game.start])
  })

  dates.max() else panic("tiny clubs have games")
}

test "no draw ends its dated seasons without a length in an earlier week" {
  set_time_limit(120s)
  (is_all_flexible, has_lengths) = (each(false, true), each(false, true))
  var lengthened = 0
  for seed in 0..200 {
    var leagues = clubs.dated(flexible_club(seed, is_all_flexible), seed)
    if has_lengths { leagues = clubs.with_lengths(leagues, seed) }
    built = quick.build(leagues) catch _ {
      alone = leagues.map(league => if league.is_flexible() {
        League { ..league, weeks: 20 }
      } else {
        league
      })

      expect (seed, alone.all(league => model.has_a_draw([league]))) == (seed, false)
      continue
    }

    last_day = model.plus(last_date(built).monday(), -1)
    sooner = leagues.map(league => if league.is_flexible() {
      League { ..league, last_day }
    } else {
      league
    })

    expect (seed, model.has_a_draw(sooner)) == (seed, false)
    if built.weeks(0) > 3 { lengthened += 1 }
  }

  expect lengthened >= 20
}

test "no draw ends two dated seasons that want the same ice on an earlier day" {
  set_time_limit(120s)
  has_lengths = each(false, true)
  var with_a_night_to_spare = 0
  for seed in 0..200 {
    var leagues = clubs.dated(flexible_club(seed, is_all_flexible: true), seed)
    if leagues.size < 2 { continue }
    if has_lengths { leagues = clubs.with_lengths(leagues, seed) }
    leagues[1] = League { ..leagues[0], name: "Mixed", teams: leagues[1].teams }
    built = quick.build(leagues) catch _ { continue }
    sooner = leagues.map(league => League { ..league, last_day: model.plus(last_date(built), -1) })
    expect (seed, model.has_a_draw(sooner)) == (seed, false)
    if leagues[0].starts.any(start => Int(start.day) >= last_date(built).weekday()) {
      with_a_night_to_spare += 1
    }
  }

  expect with_a_night_to_spare >= 10
}

// Returns the draw's leagues, each with a last day that ends its last week. Without dates, they get
// the first day that `model.mondays` takes.
fn as_drawn(built: Draw) -> List<League> {
  List.filled_by(built.leagues.size, index => {
    league = built.leagues[index]
    weeks = model.mondays(league, built.weeks(index))
    first_day = league.first_day else weeks[0]
    last_day = league.last_day else model.plus(weeks[weeks.size - 1], 6)
    League { ..league, weeks: none, first_day, last_day }
  })
}

// Returns the league, and its rivals that have no length.
fn with_rivals(built: Draw, league: Int) -> List<Int> {
  drawn = as_drawn(built)
  flexible(built).filter(other => other == league or model.are_rivals(drawn[league], drawn[other]))
}

fn flexible(built: Draw) -> List<Int> {
  List
    .filled_by(built.leagues.size, index => index)
    .filter(index => built.leagues[index].is_flexible())
}

fn last_game(built: Draw, index: Int) -> Date {
  (league, games) = (built.leagues[index], built.games.filter(game => game.league == index))
  games.map(game => model.date(league, game.week, league.starts[game.start])).max()
    else panic("tiny clubs have games")
}

test "the last of some rivals could end a week sooner only if another league ended later" {
  set_time_limit(120s)
  var compared = 0
  for seed in 0..400 {
    leagues = clubs.around_a_fixed_league(seed, most_teams: 3)
    built = quick.build(leagues) catch _ { continue }
    for league in flexible(built) {
      sunday = model.plus(last_game(built, league).monday(), -1)
      rivals = with_rivals(built, league)
      if rivals.any(rival => model.plus(sunday, 7) < last_game(built, rival)) { continue }

      // A league that ends in an earlier week isn't spared, so it may run until that Sunday too.
      var sooner = as_drawn(built)
      for other in flexible(built) {
        sooner[other].last_day = if rivals.has(other) {
          sunday
        } else {
          max(sunday, last_game(built, other))
        }
      }

      expect (seed, league, model.has_a_draw(sooner)) == (seed, league, false)
      compared += 1
    }
  }

  expect compared >= 500
}

test "seasons without a length or a rival get the fairest draw of their weeks" {
  set_time_limit(120s)
  var compared = 0
  for seed in 0..600 {
    leagues = clubs.around_a_fixed_league(seed, most_teams: 2)
    built = quick.build(leagues) catch _ { continue }
    if flexible(built).any(league => with_rivals(built, league).size > 1) { continue }
    drawn = as_drawn(built)
    expect (seed, model.fairest(drawn)) == (seed, some(scheduler.reported_unfairness(built)))
    compared += 1
  }

  expect compared >= 100
}
