import ./club { Closure, Sheet }
import ./clubs
import ./leftovers { Block, Reason }
import ./quick
import ./reasons
import ./report
import ./samples

test "a draw has every game, in order of time" {
  leagues = [samples.league("Open", 7, sheets: 2, starts: 2, weeks: 7)]
  games = quick.build(leagues).games
  expect games.size == 21 and games.map(game => game.begins(leagues)).is_sorted()
}

test "the seed decides which draw is found" {
  leagues = [samples.league("Open", 6, sheets: 3, starts: 1, weeks: 5)]
  expect quick.build(leagues).games == quick.build(leagues).games
  expect quick.build(leagues).games != quick.build(leagues, seed: 2).games
}

test "with nobody to play, there are no games" {
  expect build([]).games == []
  expect build([samples.league("Open", each(0, 1), sheets: 0, starts: 0, weeks: none)]).games == []
}

test "opponents who share a player are refused without a search" {
  var leagues = [samples.league("Open", 3, sheets: 1, starts: 1, weeks: 9)]
  for team in [0, 2] { samples.share_player(edit leagues, "Ann", team) }
  expect build(leagues) fails :impossible([
    :opponents_share_player("Open", "Open 1", "Open 3", "Ann"),
  ])
}

test "a player who has more games than there are times is named" {
  var leagues = [
    samples.league("Open", 2, sheets: 2, starts: 1, weeks: 1),
    samples.league("Mixed", 2, sheets: 2, starts: 1, weeks: 1),
  ]
  samples.share_player(edit leagues, "Ann", 1)
  [left] = quick.leftovers_of(leagues) else panic("one of the two games fits")
  other = if left.league == "Open" { "Mixed" } else { "Open" }
  expect left == Leftover {
    league: left.league,
    first: "{left.league} 1",
    second: "{left.league} 2",
    slots: 1,
    blocks: [Block { reason: :player_is_busy("Ann", "{other} 2", other), slots: 1 }],
  }
}

test "leagues that need more ice than they have between them are told so" {
  left = quick.leftovers_of(["Open", "Mixed"].map(name => samples.league(name, 4, 3, 1, weeks: 3)))
  expect left.size == 3
  for game in left {
    expect game.blocks.has(Block { reason: :sheets_are_taken(["Mixed", "Open"]), slots: 3 })
    expect game.blocks.any(block => block.reason == :team_is_busy(game.first))
  }
}

test "two spellings of a sheet hold one game between them" {
  var open = samples.league("Open", 4, sheets: 0, starts: 1, weeks: none)
  open.starts[0].sheets = [Sheet("A"), Sheet("a")]
  expect quick.build([open]).weeks(0) == 6
  expect quick.build([League { ..open, weeks: 5 }]) fails :impossible(_)

  var leagues = ["Open", "Mixed"].map(name => samples.league(name, 2, 0, 1, weeks: 1))
  leagues[0].starts[0].sheets = [Sheet("Far Wall")]
  leagues[1].starts[0].sheets = [Sheet("far  wall")]
  expect quick.leftovers_of(leagues).size == 1
}

test "a season with no length is as short as its teams and its ice allow" {
  (teams, sheets, weeks) = each((8, 4, 7), (9, 6, 9), (8, 3, 10), (5, 1, 10))
  expect quick.build([samples.league("Open", teams, sheets, 1, weeks: none)]).weeks(0) == weeks
}

test "seasons grow until a shared player has a week for each game" {
  var leagues = ["Open", "Mixed"].map(name => samples.league(name, 4, 4, 1, weeks: none))
  samples.share_player(edit leagues, "Ann", 0)
  built = quick.build(leagues)
  expect max(built.weeks(0), built.weeks(1)) == 6
}

test "a season with no length makes way for one that has a length" {
  leagues = [
    samples.league("Open", 6, sheets: 3, starts: 1, weeks: none),
    samples.league("Mixed", 6, sheets: 3, starts: 1, weeks: 5),
  ]
  built = quick.build(leagues)
  expect (built.weeks(0), built.weeks(1)) == (10, 5)
}

test "seasons with no length that fill their ice between them don't take a week too many" {
  seed = each(1..=6)
  leagues = ["Open", "Mixed", "Night"].map(name => samples.league(name, 4, 3, 1, weeks: none))
  built = quick.build(leagues, seed)
  expect [0, 1, 2].map(league => built.weeks(league)).max() == 6
}

test "a season isn't lengthened for leagues that it doesn't compete with" {
  seed = each(1..=6)
  var leagues =
    ["Open", "Mixed", "Night", "Friday"].map(name => samples.league(name, 4, 3, 1, weeks: none))
  leagues[3].starts[0].day = :friday
  expect quick.build(leagues, seed).weeks(3) == 3
}

test "when no draw is found, each reason and its count are true of the best attempt" {
  set_time_limit(120s)
  (has_dates, has_lengths) = each((false, false), (true, false), (true, true))
  var seen = List<Reason>()
  for seed in 0..150 {
    var leagues = clubs.crowded(seed)
    if has_dates { leagues = clubs.dated(leagues, seed) }
    if has_lengths { leagues = clubs.with_lengths(leagues, seed) }
    left = quick.leftovers_of(leagues) catch :impossible(_) { continue }

    // A NoDraw doesn't hold the attempt, so this makes the same one again.
    var work = shortest_seasons(leagues), rng = random.new(default_seed)
    _ = place_fixed_seasons(edit work, leagues, placing_steps_per_effort, edit rng) catch _ {}
    reasons.expect_true(leagues, work.games(), left)
    seen.extend(left.flat_map(game => game.blocks.map(block => block.reason)))
  }

  expect seen.count(reason => reason is :player_is_busy(_, _, _)) >= 20
  expect seen.count(reason => reason is :sheets_are_taken([_, _, ..])) >= 20
  expect seen.count(reason => reason is :team_is_busy(_)) >= 20
  expect seen.count(reason => reason is :team_is_playing(_)) >= 20
  if has_dates {
    expect seen.count(reason => reason is :team_is_away(_)) >= 20
  }
}

// The file refuses these, but a caller of the library can give them.
test "leagues, teams, starts and players that are repeated get a draw or a reason" (seed: u32) {
  set_time_limit(120s)
  var leagues = clubs.to_the_minute(seed)
  leagues.push(leagues[0])
  for edit league in leagues {
    league.starts.push(club.Start { ..league.starts[0], is_late: not league.starts[0].is_late })
    league.teams[1].name = league.teams[0].name
    league.teams[0].players.extend(copy league.teams[0].players)
    if seed % 2 == 0 { league.weeks = none }
  }

  built = quick.build(leagues) catch failure {
    expect failure is :impossible([_, ..]) | :not_found([_, ..])
    return
  }

  expect built.games.size == leagues.sum(league => league.game_count())
}

test "a longer season on another night doesn't leave these a week too many" {
  seed = each(1..=6)
  var leagues = ["Open", "Mixed", "Night"].map(name => samples.league(name, 4, 3, 1, weeks: none))
  leagues.push(samples.league("Friday", 5, sheets: 1, starts: 1, weeks: none))
  leagues[3].starts[0].day = :friday
  built = quick.build(leagues, seed)
  expect [0, 1, 2].map(league => built.weeks(league)).max() == 6 and built.weeks(3) == 10
}

test "a player isn't due in two games because of how the name was typed" {
  (first, second) = each(
    ("Ann McKay", "Ann Mc Kay"),
    ("J.P. Roy", "J. P. Roy"),
    ("Ann Lee", "Ann Lee\u{200e}"),
    ("Pat O'Neil", "Pat O\u{2019}Neil"),
    ("Eve Roy-Orr", "Eve Roy\u{2011}Orr"),
    ("I\u{15f}\u{131}k", "I\u{15e}IK"),
  )

  var leagues = ["Open", "Mixed"].map(name => samples.league(name, 2, 2, 1, weeks: 1))
  leagues[0].teams[0].players.push(club.Player(first))
  leagues[1].teams[0].players.push(club.Player(second))
  expect quick.leftovers_of(leagues).size == 1
}

test "a season with no length waits for a team that's away, and skips the weeks that are closed" {
  var league = samples.league("Open", 4, sheets: 2, starts: 1, weeks: none)
  league.first_day = samples.date("2027-10-04")
  league.closures = [Closure { dates: samples.dates("2027-12-20", "2028-01-02") }]
  league.teams[0].away = [samples.dates("2027-01-01", "2027-12-13")]
  built = quick.build([league])
  theirs = built.games.filter(game => game.has_team(0, 0)).filter_map(game => built.date(game))
  expect theirs.map(date => "{date}") == ["2028-01-03", "2028-01-10", "2028-01-17"]
  expect built.weeks(0) == 14
}

test "a first day on a Monday changes nothing in the draw of fixed seasons" (seed: u32) {
  leagues = clubs.to_the_minute(seed)
  built = quick.build(leagues) catch _ { return }
  dated = leagues.map(league => League { ..league, first_day: samples.date("2099-12-28") })
  expect quick.build(dated).games == built.games
}

test "a start that's closed isn't counted, and one at which a team is away is blamed on that alone" {
  var leagues = ["Open", "Mixed"].map(name => samples.league(name, 2, 1, 1, weeks: 1))
  for edit league in leagues { league.first_day = samples.date("2027-10-04") }
  leagues[0].weeks = 2
  leagues[0].closures = [Closure { dates: samples.day("2027-10-11") }]
  leagues[0].teams[0].away = [samples.day("2027-10-04")]
  leagues[0].teams[1].away = [samples.dates("2027-10-04", "2027-10-18")]
  [left] = quick.leftovers_of(leagues) else panic("only Mixed can play")
  expect left.slots == 2
  expect left.blocks == [
    Block { reason: :team_is_away("Open 2"), slots: 2 },
    Block { reason: :team_is_away("Open 1"), slots: 1 },
  ]
}

test "of competing seasons, it's the one that ends last that's shortened, and not the longest" {
  var leagues = ["Open", "Mixed"].map(name => samples.league(name, 4, 2, 1, weeks: none))
  leagues[0].first_day = samples.date("2027-10-04")
  leagues[1].first_day = samples.date("2027-10-18")
  leagues[0].teams[0].away = [samples.day("2027-10-04")]
  built = quick.build(leagues, seed: each(1..=6))
  expect built.date(built.games[11]) == samples.date("2027-11-15")
}

test "a later season on the same ice doesn't leave these a week too many" {
  var leagues = ["Open", "Mixed", "Night", "Spring"].map(name => {
    League { ..samples.league(name, 4, 3, 1, weeks: none), first_day: samples.date("2027-10-04") }
  })

  leagues[3].first_day = samples.date("2028-03-06")
  built = quick.build(leagues, seed: each(1..=6))
  expect [0, 1, 2].map(league => built.weeks(league)).max() == 6 and built.weeks(3) == 3
}

test "competing seasons end on the earliest day, and a season by itself avoids late games first" {
  var open = samples.league("Open", 2, sheets: 2, starts: 2, weeks: none)
  open.first_day = samples.date("2027-10-04")
  open.starts[0].day = :thursday
  seed = each(1..=6)
  expect quick.build([open], seed).games.map(game => game.start) == [0]
  expect quick.build([open, League { ..open, name: "Mixed" }], seed).games.map(game => game.start)
    == [1, 1]
}

test "two short games take the place of a long one that starts before them" {
  var league = samples.league("Open", 4, sheets: 1, starts: 3, weeks: none)
  league.starts[0].game_minutes = 6 * 60
  built = quick.build([League { ..league, weeks: each<Int?>(none, 3) }])
  expect built.weeks(0) == 3 and built.games.all(game => game.start > 0)

  limit = capacity.WeeklyLimit { games: 1, cause: :ice }
  (league.weeks, league.starts[1].game_minutes) = (3, 2 * 60 + 1)
  expect obstacles.find([league]) == [
    :season_too_short("Open", obstacles.Shortfall { games: 6, weeks: 3, fewest_weeks: 6, limit }),
  ]
}

test "it makes no difference whether a length is the league's or each start's" (seed: u32) {
  leagues = if each(false, true) { clubs.with_dates(seed) } else { clubs.to_the_minute(seed) }
  moved = leagues.map(league => League {
    ..league,
    starts: league.starts.map(start => club.Start { ..start, game_minutes: league.game_minutes }),
    game_minutes: if seed % 4 < 2 { 1 } else { 24 * 60 },
  })

  expect printed(moved) == printed(leagues)
}

fn printed(leagues: [League]) -> Text {
  report.describe(quick.build(leagues) catch failure { return report.explain(failure) })
}
