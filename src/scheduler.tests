import ./capacity
import ./club { Sheet, Start }
import ./clubs
import ./model
import ./quick
import ./report
import ./samples

// Returns the games of the attempt that `quick.build` explains when it gives up. A NoDraw doesn't
// hold them, so this makes the same attempt again.
pub fn best_quick_attempt(leagues: [League]) -> List<Game> {
  var work = seasons.empty_board(leagues), rng = random.new(default_seed)
  _ = place_fixed_games(edit work, placing_steps_per_effort, edit rng) catch _ {}
  work.games()
}

test "a draw has every game, in order of time" {
  leagues = [samples.league("Open", 7, sheets: 2, starts: 2, weeks: 7)]
  games = quick.build(leagues).games
  expect games.size == 21 and games.map(game => game.begins(leagues)).is_sorted()
}

test "the seed decides which draw is found" {
  leagues = [samples.league("Open", 6, sheets: 3, starts: 1, weeks: 5)]
  expect quick.build(leagues).games == quick.build(leagues).games
  expect quick.build(leagues).games != quick.build(leagues, seed: 2).games
}

test "with nobody to play, there are no games" {
  expect build([]).games == []
  expect build([samples.league("Open", each(0, 1), sheets: 0, starts: 0, weeks: none)]).games == []
}

test "opponents who share a player are refused without a search" {
  var leagues = [samples.league("Open", 3, sheets: 1, starts: 1, weeks: 9)]
  for team in [0, 2] { samples.share_player(edit leagues, "Ann", team) }
  expect build(leagues) fails :impossible([
    :opponents_share_player("Open", "Open 1", "Open 3", "Ann"),
  ])
}

test "two spellings of a sheet hold one game between them" {
  var open = samples.league("Open", 4, sheets: 0, starts: 1, weeks: none)
  open.starts[0].sheets = [Sheet("A"), Sheet("a")]
  expect quick.build([open]).weeks(0) == 6
  expect quick.build([League { ..open, weeks: 5 }]) fails :impossible(_)

  var leagues = ["Open", "Mixed"].map(name => samples.league(name, 2, 0, 1, weeks: 1))
  leagues[0].starts[0].sheets = [Sheet("Far Wall")]
  leagues[1].starts[0].sheets = [Sheet("far  wall")]
  expect quick.leftovers_of(leagues).size == 1
}

// The file refuses these, but a caller of the library can give them.
test "leagues, teams, starts and players that are repeated get a draw or a reason" (seed: u32) {
  set_time_limit(120s)
  var leagues = clubs.to_the_minute(seed)
  leagues.push(leagues[0])
  for edit league in leagues {
    league.starts.push(Start { ..league.starts[0], is_late: not league.starts[0].is_late })
    league.teams[1].name = league.teams[0].name
    league.teams[0].players.extend(copy league.teams[0].players)
    if seed % 2 == 0 { league.weeks = none }
  }

  built = quick.build(leagues) catch failure {
    expect failure is :impossible([_, ..]) | :not_found([_, ..])
    return
  }

  expect built.games.size == leagues.sum(league => league.game_count())
}

test "a first day on a Monday changes nothing in the draw of fixed seasons" (seed: u32) {
  leagues = clubs.to_the_minute(seed)
  built = quick.build(leagues) catch _ { return }
  dated = leagues.map(league => League { ..league, first_day: samples.date("2099-12-28") })
  expect quick.build(dated).games == built.games
}

test "two short games take the place of a long one that starts before them" {
  var league = samples.league("Open", 4, sheets: 1, starts: 3, weeks: none)
  league.starts[0].game_minutes = 6 * 60
  built = quick.build([League { ..league, weeks: each<Int?>(none, 3) }])
  expect built.weeks(0) == 3 and built.games.all(game => game.start > 0)

  limit = capacity.WeeklyLimit { games: 1, cause: :ice }
  (league.weeks, league.starts[1].game_minutes) = (3, 2 * 60 + 1)
  expect obstacles.find([league]) == [
    :season_too_short("Open", obstacles.Shortfall { games: 6, weeks: 3, fewest_weeks: 6, limit }),
  ]
}

test "it makes no difference whether a length is the league's or each start's" (seed: u32) {
  leagues = if each(false, true) { clubs.with_dates(seed) } else { clubs.to_the_minute(seed) }
  moved = leagues.map(league => League {
    ..league,
    starts: league.starts.map(start => Start { ..start, game_minutes: league.game_minutes }),
    game_minutes: if seed % 4 < 2 { 1 } else { 24 * 60 },
  })

  expect printed(moved) == printed(leagues)
}

fn printed(leagues: [League]) -> Text {
  report.describe(quick.build(leagues) catch failure { return report.explain(failure) })
}

// Drawn clubs, against the model that tries every draw.

pub fn reported_unfairness(built: Draw) -> (Int, Int) {
  var counts = List<List<Int>>()
  for index, league in built.leagues {
    counts.push(List.filled_by(league.teams.size, team => built.late_games(index, team)))
    counts.push(List.filled_by(league.teams.size, team => built.bye_weeks(index, team).size))
  }

  model.unfairness_of(counts)
}

fn quick_unfairness(leagues: [League]) -> (Int, Int)? {
  reported_unfairness(quick.build(leagues) catch _ { return none })
}

// Expects each seed's club to get the model's fairest draw, or no draw if the model has none.
// Returns the model's answers.
fn expect_fairest(drawn: [List<League>]) -> List<(Int, Int)?> {
  List.filled_by(drawn.size, seed => {
    best = model.fairest(drawn[seed])
    expect (seed, quick_unfairness(drawn[seed])) == (seed, best)
    best
  })
}

test "a tiny club gets a draw whenever it has one, and the fairest" {
  set_time_limit(120s)
  is_on_the_hour = each(true, false)
  drawn = List.filled_by(150, seed => {
    if is_on_the_hour { clubs.on_the_hour(seed) } else { clubs.to_the_minute(seed) }
  })

  // Both outcomes have to be common, or this would show little.
  expect 40 <= expect_fairest(drawn).count(best => best is not none) <= 110
}

test "a tiny club with dates gets a draw whenever it has one, and the fairest" {
  set_time_limit(120s)
  drawn = List.filled_by(300, clubs.with_dates)
  expect 80 <= expect_fairest(drawn).count(best => best is not none) <= 220
}

test "a tiny club whose starts have lengths gets a draw whenever it has one, and the fairest" {
  set_time_limit(120s)
  has_dates = each(false, true)
  drawn = List.filled_by(200, seed => {
    leagues = clubs.with_lengths(clubs.on_one_sheet(seed), seed)
    if has_dates { clubs.dated(leagues, seed) } else { leagues }
  })

  answers = expect_fairest(drawn)
  var changed = 0
  for seed, leagues in drawn {
    without = leagues.map(league => League {
      ..league,
      starts: league.starts.map(start => Start { ..start, game_minutes: none }),
    })

    if quick_unfairness(without) != answers[seed] { changed += 1 }
  }

  // The lengths have to matter often, or this would show little.
  expect 50 <= answers.count(best => best is not none) <= 150 and changed >= 15
}

test "a tiny club always gets a draw if its seasons may grow" (seed: u32, is_on_the_hour: Bool) {
  drawn = if is_on_the_hour { clubs.on_the_hour(seed) } else { clubs.to_the_minute(seed) }
  leagues = drawn.map(league => League { ..league, weeks: none })
  expect (quick_unfairness(leagues) is not none) == model.has_a_booking_for_each_game(drawn)
}
