import ./club { Closure, Day, League, SeasonWeeks, Start }
import ./club_file
import ./draw { Draw }
import ./quick
import ./samples
import ./scheduler { Options, build }

test "leagues are grouped if they overlap with a sheet or a player in common, even through a third" {
  leagues = club_file.parse(
    [
      "sheets: A, B, C",
      "league: Early\ngame length: 2:00\nstart: Mon 16:00 on A",
      "league: Late\ngame length: 2:00\nstart: Mon 19:00 on B\nteam: Owls: Ann",
      "league: Beside\ngame length: 2:00\nstart: Mon 17:30 on C",
      "league: Friday\ngame length: 2:00\nstart: Fri 17:30\nteam: Fish: Ann",
      "league: Middle\ngame length: 2:00\nstart: Mon 17:30 on A\nteam: Rocks: Ann",
    ].join("\n")
  )

  expect competing_groups(Board(leagues, [1, 1, 1, 1, 1])) == [[2], [3], [0, 1, 4]]
}

test "leagues with dates are grouped only if their seasons meet" {
  (first_day, groups) = each(("2027-10-18", 1), ("2027-10-19", 2))
  var leagues = ["Open", "Mixed"].map(name => samples.league(name, 4, 2, 1, weeks: none))
  leagues[0].first_day = samples.date("2027-10-04")
  leagues[1].first_day = samples.date(first_day)
  expect competing_groups(Board(leagues, [3, 3])).size == groups
}

fn league_on(name: Str, teams: Size, sheets: Size, days: [Day], weeks: SeasonWeeks?) -> League {
  league = samples.league(name, teams, sheets, 1, weeks)
  League { ..league, starts: days.map(day => Start { ..league.starts[0], day }) }
}

fn from(first_day: Str, league: League) -> League {
  League { ..league, first_day: samples.date(first_day) }
}

test "a league that shares ice with both doesn't make Winter compete with Fall" {
  var leagues = [
    from("2027-10-05", league_on("Open", 2, sheets: 2, [:tuesday], weeks: none)),
    from("2028-01-04", league_on("Winter", 4, sheets: 2, [:tuesday, :thursday], weeks: none)),
    from("2027-10-05", league_on("Fall", 2, sheets: 2, [:tuesday], weeks: none)),
  ]
  leagues[0].last_day = samples.date("2028-03-28")
  leagues[1].starts[0].is_late = true
  built = quick.build(leagues, seed: each(1..=6))
  expect built.weeks(1) == 3 and built.games.all(game => game.league != 1 or game.start == 1)
}

test "a league that plays on both nights doesn't make Tuesday's wait for Friday's" {
  leagues = ["A", "B", "C"].map(name => league_on(name, 4, sheets: 3, [:tuesday], weeks: none)) + [
    league_on("D", 8, sheets: 3, [:friday], weeks: none),
    league_on("E", 2, sheets: 3, [:tuesday, :friday], weeks: each<SeasonWeeks?>(1, none)),
  ]
  built = build(leagues, Options { seed: each(1..=12) })
  expect [0, 1, 2].map(league => built.weeks(league)).max() == 6 and built.weeks(3) == 10
}

test "a game that has to lengthen one of two seasons spares the one that ends last" {
  (teams, weeks) = each(((3, 4), (4, 6)), ((4, 3), (6, 4)), ((3, 3), (4, 3)))
  leagues = [
    league_on("Tuesday", teams.0, sheets: 1, [:tuesday], weeks: none),
    league_on("Friday", teams.1, sheets: 1, [:friday], weeks: none),
    league_on("Either", 2, sheets: 1, [:tuesday, :friday], weeks: 1),
  ]
  built = quick.build(leagues, seed: each(1..=6))
  expect (built.weeks(0), built.weeks(1)) == weeks
}

// The third league has Sundays to itself, so it needn't be in anyone's way.
test "the leagues of one night end when they would without those of another" {
  set_time_limit(120s)
  for seed in 0..40 {
    var rng = random.new(seed)
    sheets = rng.between(2, 4)
    nights = [Day.tuesday, Day.friday].map(day => {
      List.filled_by(
        rng.between(1, 4),
        _ => league_on(day.title, rng.between(3, 6), sheets, [day], none),
      )
    })

    weeks: SeasonWeeks = rng.between(3, 6)
    third = league_on("Third", rng.between(2, 4), sheets, [:tuesday, :friday, :sunday], weeks)
    built = quick.build(nights[0] + nights[1] + [third], seed)
    for night in nights {
      alone = quick.build(night, seed)
      expect (seed, last_week(built, night[0].name)) == (seed, last_week(alone, night[0].name))
    }
  }
}

fn last_week(built: Draw, name: Str) -> u32? {
  built.games.filter(game => built.leagues[game.league].name == name).map(game => game.week).max()
}

test "rivals end on the earliest day, even if that lengthens a season that ends sooner" {
  var leagues = [
    from("2027-10-18", league_on("Open", 2, sheets: 1, [:tuesday, :wednesday, :friday], none)),
    from("2027-10-18", league_on("Mixed", 2, sheets: 1, [:tuesday, :wednesday, :friday], none)),
    from("2027-10-04", league_on("Early", 2, sheets: 1, [:monday], weeks: none)),
    from("2027-10-04", league_on("Either", 2, sheets: 1, [:monday, :tuesday], weeks: none)),
  ]

  // Either has a Monday that Early wants, and a Tuesday that the rivals want.
  leagues[3].closures = [Closure { dates: samples.dates("2027-10-05", "2027-10-18") }]
  leagues[3].last_day = samples.date("2027-10-19")
  built = quick.build(leagues, seed: each(1..=6))
  expect built.games.filter_map(game => built.date(game)).map(date => "{date}")
    == ["2027-10-04", "2027-10-11", "2027-10-19", "2027-10-20"]
}

test "seasons that can end before another begins don't run on into it" {
  var leagues =
    ["Open", "Mixed"].map(name => from("2027-10-05", league_on(name, 4, 3, [:tuesday], none)))
  leagues.push(from("2027-11-02", league_on("Winter", 4, 3, [:tuesday, :thursday], none)))
  leagues[2].starts[0].is_late = true
  built = quick.build(leagues, seed: each(1..=6))
  expect max(built.weeks(0), built.weeks(1)) == 4 and built.late_games(2, 0) == 0
}

test "before any search, a season is as long as the team that's away needs" {
  (last_day_away, games_per_week, weeks) =
    each(("2027-10-18", 1, 5), ("2027-10-21", 1, 6), ("2027-10-18", 2, 4), ("2027-10-18", 3, 4))
  var league = from("2027-10-04", league_on("Open", 4, sheets: 2, [:monday, :thursday], none))
  league.games_per_week = games_per_week
  league.teams[3].away = [samples.dates("2027-10-04", last_day_away)]
  var board = Board([league], [1])
  wait_for_every_team(edit board)
  expect board.leagues[0].weeks.size == weeks
}

test "a short season isn't stretched for a rival unless the two then end in an earlier week" {
  leagues = [
    league_on("Short", 2, sheets: 1, [:tuesday], weeks: none),
    league_on("Long", 4, sheets: 1, [:tuesday, :wednesday], weeks: none),
  ]
  var board = Board(leagues, [1, 4]), rng = random.new(1)
  expect placing.place(edit board, board.all_games(), 1000, edit rng).is_empty()
  shorten(edit board, Board(leagues, [1, 3]), 1000, edit rng)
  expect board.leagues.map(league => league.weeks.size) == [1, 4]
}
