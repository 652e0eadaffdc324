// How long the seasons that have no set length turn out to be.
import ./club { Closure, Day, League, SeasonWeeks }
import ./club_file
import ./draw { Draw }
import ./quick
import ./samples
import ./scheduler { Options }

// A season by itself.

test "a season with no length is as short as its teams and its ice allow" {
  (teams, sheets, weeks) = each((8, 4, 7), (9, 6, 9), (8, 3, 10), (5, 1, 10))
  expect quick.build([samples.league("Open", teams, sheets)]).weeks(0) == weeks
}

test "a season with no length waits for a team that's away, and skips the weeks that are closed" {
  var league = samples.league("Open", 4, sheets: 2, from: "2027-10-04")
  league.closures = [Closure { dates: samples.dates("2027-12-20", "2028-01-02") }]
  league.teams[0].away = [samples.dates("2027-01-01", "2027-12-13")]
  built = quick.build([league])
  theirs = built.games.filter(game => game.has_team(0, 0)).filter_map(game => built.date(game))
  expect theirs.map(date => "{date}") == ["2028-01-03", "2028-01-10", "2028-01-17"]
  expect built.weeks(0) == 14
}

test "before any search, a season is as long as the team that's away needs" {
  (last_day_away, games_per_week, weeks) =
    each(("2027-10-18", 1, 5), ("2027-10-21", 1, 6), ("2027-10-18", 2, 4), ("2027-10-18", 3, 4))
  var league = samples.league("Open", 4, sheets: 2, days: [:monday, :thursday], from: "2027-10-04")
  league.games_per_week = games_per_week
  league.teams[3].away = [samples.dates("2027-10-04", last_day_away)]
  var board = Board([league], [1])
  wait_for_every_team(edit board)
  expect board.leagues[0].weeks.size == weeks
}

// Rivals.

test "leagues are grouped if they overlap with a sheet or a player in common, even through a third" {
  leagues = club_file.parse(
    [
      "sheets: A, B, C",
      "league: Early\ngame length: 2:00\nstart: Mon 16:00 on A",
      "league: Late\ngame length: 2:00\nstart: Mon 19:00 on B\nteam: Owls: Ann",
      "league: Beside\ngame length: 2:00\nstart: Mon 17:30 on C",
      "league: Friday\ngame length: 2:00\nstart: Fri 17:30\nteam: Fish: Ann",
      "league: Middle\ngame length: 2:00\nstart: Mon 17:30 on A\nteam: Rocks: Ann",
    ].join("\n")
  )

  expect competing_groups(Board(leagues, [1, 1, 1, 1, 1])) == [[2], [3], [0, 1, 4]]
}

test "leagues with dates are grouped only if their seasons meet" {
  (first_day, groups) = each(("2027-10-18", 1), ("2027-10-19", 2))
  leagues = [
    samples.league("Open", 4, sheets: 2, from: "2027-10-04"),
    samples.league("Mixed", 4, sheets: 2, from: first_day),
  ]
  expect competing_groups(Board(leagues, [3, 3])).size == groups
}

test "seasons grow until a shared player has a week for each game" {
  var leagues = ["Open", "Mixed"].map(name => samples.league(name, 4, 4))
  samples.share_player(edit leagues, "Ann", 0)
  built = quick.build(leagues)
  expect max(built.weeks(0), built.weeks(1)) == 6
}

test "a season with no length makes way for one that has a length" {
  leagues = [
    samples.league("Open", 6, sheets: 3),
    samples.league("Mixed", 6, sheets: 3, starts: 1, weeks: 5),
  ]
  built = quick.build(leagues)
  expect (built.weeks(0), built.weeks(1)) == (10, 5)
}

test "seasons with no length that fill their ice between them don't take a week too many" {
  seed = each(1..=6)
  leagues = ["Open", "Mixed", "Night"].map(name => samples.league(name, 4, 3))
  built = quick.build(leagues, seed)
  expect [0, 1, 2].map(league => built.weeks(league)).max() == 6
}

test "of two rivals, it's the one that ends last that's shortened, and not the longest" {
  var leagues = [
    samples.league("Open", 4, sheets: 2, from: "2027-10-04"),
    samples.league("Mixed", 4, sheets: 2, from: "2027-10-18"),
  ]
  leagues[0].teams[0].away = [samples.day("2027-10-04")]
  built = quick.build(leagues, seed: each(1..=6))
  expect built.date(built.games[11]) == samples.date("2027-11-15")
}

test "a short season isn't stretched for a rival unless the two then end in an earlier week" {
  leagues = [
    samples.league("Short", 2, sheets: 1, days: [:tuesday]),
    samples.league("Long", 4, sheets: 1, days: [:tuesday, :wednesday]),
  ]
  var board = Board(leagues, [1, 4]), rng = random.new(1)
  expect placing.place(edit board, board.all_games(), 1000, edit rng).is_empty()
  shorten(edit board, Board(leagues, [1, 3]), 1000, edit rng)
  expect board.leagues.map(league => league.weeks.size) == [1, 4]
}

test "rivals end on the earliest day, and a season by itself avoids late games first" {
  var open = samples.league("Open", 2, sheets: 2, starts: 2, from: "2027-10-04")
  open.starts[0].day = :thursday
  seed = each(1..=6)
  expect quick.build([open], seed).games.map(game => game.start) == [0]
  expect quick.build([open, League { ..open, name: "Mixed" }], seed).games.map(game => game.start)
    == [1, 1]
}

test "rivals end on the earliest day, even if that lengthens a season that ends sooner" {
  nights: List<Day> = [:tuesday, :wednesday, :friday]
  var leagues = [
    samples.league("Open", 2, sheets: 1, days: nights, from: "2027-10-18"),
    samples.league("Mixed", 2, sheets: 1, days: nights, from: "2027-10-18"),
    samples.league("Early", 2, sheets: 1, days: [:monday], from: "2027-10-04"),
    samples.league("Either", 2, sheets: 1, days: [:monday, :tuesday], from: "2027-10-04"),
  ]

  // Either has a Monday that Early wants, and a Tuesday that the rivals want.
  leagues[3].closures = [Closure { dates: samples.dates("2027-10-05", "2027-10-18") }]
  leagues[3].last_day = samples.date("2027-10-19")
  built = quick.build(leagues, seed: each(1..=6))
  expect built.games.filter_map(game => built.date(game)).map(date => "{date}")
    == ["2027-10-04", "2027-10-11", "2027-10-19", "2027-10-20"]
}

// Leagues that aren't rivals.

test "a season isn't lengthened for leagues that aren't its rivals" {
  seed = each(1..=6)
  var leagues = ["Open", "Mixed", "Night"].map(name => samples.league(name, 4, 3))
  leagues.push(samples.league("Friday", 4, sheets: 3, days: [:friday]))
  expect quick.build(leagues, seed).weeks(3) == 3
}

test "a longer season on another night doesn't leave these a week too many" {
  seed = each(1..=6)
  var leagues = ["Open", "Mixed", "Night"].map(name => samples.league(name, 4, 3))
  leagues.push(samples.league("Friday", 5, sheets: 1, days: [:friday]))
  built = quick.build(leagues, seed)
  expect [0, 1, 2].map(league => built.weeks(league)).max() == 6 and built.weeks(3) == 10
}

test "a later season on the same ice doesn't leave these a week too many" {
  var leagues =
    ["Open", "Mixed", "Night"].map(name => samples.league(name, 4, 3, from: "2027-10-04"))
  leagues.push(samples.league("Spring", 4, sheets: 3, from: "2028-03-06"))
  built = quick.build(leagues, seed: each(1..=6))
  expect [0, 1, 2].map(league => built.weeks(league)).max() == 6 and built.weeks(3) == 3
}

test "seasons that can end before another begins don't run on into it" {
  var leagues =
    ["Open", "Mixed"].map(name => samples.league(name, 4, 3, days: [:tuesday], from: "2027-10-05"))
  leagues.push(samples.league("Winter", 4, 3, days: [:tuesday, :thursday], from: "2027-11-02"))
  leagues[2].starts[0].is_late = true
  built = quick.build(leagues, seed: each(1..=6))
  expect max(built.weeks(0), built.weeks(1)) == 4 and built.late_games(2, 0) == 0
}

// Leagues that are only linked through a third.

test "a league that shares ice with both doesn't make rivals of Winter and Fall" {
  var leagues = [
    samples.league("Open", 2, sheets: 2, days: [:tuesday], from: "2027-10-05"),
    samples.league("Winter", 4, sheets: 2, days: [:tuesday, :thursday], from: "2028-01-04"),
    samples.league("Fall", 2, sheets: 2, days: [:tuesday], from: "2027-10-05"),
  ]
  leagues[0].last_day = samples.date("2028-03-28")
  leagues[1].starts[0].is_late = true
  built = quick.build(leagues, seed: each(1..=6))
  expect built.weeks(1) == 3 and built.games.all(game => game.league != 1 or game.start == 1)
}

test "a league that plays on both nights doesn't make Tuesday's wait for Friday's" {
  weeks_of_e = each<SeasonWeeks?>(1, none)
  leagues = ["A", "B", "C"].map(name => samples.league(name, 4, sheets: 3, days: [:tuesday])) + [
    samples.league("D", 8, sheets: 3, days: [:friday]),
    samples.league("E", 2, sheets: 3, weeks: weeks_of_e, days: [:tuesday, :friday]),
  ]
  built = scheduler.build(leagues, Options { seed: each(1..=12) })
  expect [0, 1, 2].map(league => built.weeks(league)).max() == 6 and built.weeks(3) == 10
}

test "a game that has to lengthen one of two seasons spares the one that ends last" {
  (teams, weeks) = each(((3, 4), (4, 6)), ((4, 3), (6, 4)), ((3, 3), (4, 3)))
  leagues = [
    samples.league("Tuesday", teams.0, sheets: 1, days: [:tuesday]),
    samples.league("Friday", teams.1, sheets: 1, days: [:friday]),
    samples.league("Either", 2, sheets: 1, weeks: 1, days: [:tuesday, :friday]),
  ]
  built = quick.build(leagues, seed: each(1..=6))
  expect (built.weeks(0), built.weeks(1)) == weeks
}

// The third league has Sundays to itself, so it needn't be in anyone's way.
test "the leagues of one night end when they would without those of another" {
  set_time_limit(120s)
  for seed in 0..40 {
    var rng = random.new(seed)
    sheets = rng.between(2, 4)
    nights = [Day.tuesday, Day.friday].map(day => {
      List.filled_by(
        rng.between(1, 4),
        _ => samples.league(day.title, rng.between(3, 6), sheets, days: [day]),
      )
    })

    weeks: SeasonWeeks = rng.between(3, 6)
    days: List<Day> = [:tuesday, :friday, :sunday]
    third = samples.league("Third", rng.between(2, 4), sheets, starts: 1, weeks, days)
    built = quick.build(nights[0] + nights[1] + [third], seed)
    for night in nights {
      alone = quick.build(night, seed)
      expect (seed, last_week(built, night[0].name)) == (seed, last_week(alone, night[0].name))
    }
  }
}

fn last_week(built: Draw, name: Str) -> u32? {
  built.games.filter(game => built.leagues[game.league].name == name).map(game => game.week).max()
}
