// Compares the library with a model that tries every possible draw of a tiny club. The model
// follows SPEC.md and NOTES.md, and calls none of the library's logic.
import time { Date }
import ./club { Dates, League, Sheet, Start, Team }
import ./clubs
import ./draw { Draw }
import ./quick

// `minutes` has the first and last minutes that the game takes. Teams count as people too.
pub data Booking {
  teams: List<Text>,
  people: List<Text>,
  week: Int,
  minutes: (Int, Int),
  sheet: Text,
  is_late: Bool,
}

fn plus(date: Date, days: Int) -> Date { date.plus_days(days) else panic("it's near the present") }

fn length(league: League, start: Start) -> Int {
  match start.game_minutes {
    some(its_own) => its_own
    none => league.game_minutes
  }
}

// A game is at most a day long, so it's only on the days of its first and last minutes.
fn is_during(league: League, date: Date, start: Start, dates: Dates) -> Bool {
  days = [date, plus(date, (start.minute + length(league, start) - 1) / (24 * 60))]
  days.any(day => dates.first <= day and day <= dates.last)
}

fn open_on(league: League, date: Date, start: Start) -> List<Sheet> {
  if league.first_day is some(first) and date < first { return [] }
  if league.last_day is some(last) and last < date { return [] }
  closures = league.closures.filter(closure => is_during(league, date, start, closure.dates))
  closed = closures.flat_map(closure => closure.sheets else start.sheets)
  start.sheets.filter(sheet => not closed.any(other => other.name.equals_no_case_ascii(sheet.name)))
}

// Returns the Mondays of the first playing weeks. Without dates, any week will do for the first.
pub fn mondays(league: League, count: Int) -> List<Date> {
  first = league.first_day
    else return List.filled_by(count, week => Date.from_day_number(10_959 + 7 * week))
  var found = List<Date>(), monday = first.monday()
  while found.size < count and league.starts.any(start => not start.sheets.is_empty()) {
    if league.last_day is some(last) and last < monday { break }
    if league.starts.any(
      start => not open_on(league, plus(monday, Int(start.day)), start).is_empty()
    ) {
      found.push(monday)
    }

    monday = plus(monday, 7)
  }

  found
}

pub fn season(league: League) -> Int {
  require league.weeks is not none or league.last_day is not none

  mondays(league, league.weeks else 1000).size
}

pub fn date(league: League, week: Int, start: Start) -> Date {
  plus(mondays(league, week + 1)[week], Int(start.day))
}

pub fn open_sheets(league: League, week: Int, start: Start) -> List<Sheet> {
  open_on(league, date(league, week, start), start)
}

pub fn is_away(league: League, team: Team, week: Int, start: Start) -> Bool {
  team.away.any(dates => is_during(league, date(league, week, start), start, dates))
}

pub fn roster(team: Team) -> List<Text> { team.players.map(player => player.name.lower_ascii()) }

pub fn booking(league: League, a: Team, b: Team, week: Int, start: Start, sheet: Sheet) -> Booking {
  first = date(league, week, start).day_number() * 24 * 60 + start.minute
  Booking {
    teams: [a.name, b.name],
    people: roster(a) + roster(b) + [a.name, b.name],
    week,
    minutes: (first, first + length(league, start) - 1),
    sheet: sheet.name.lower_ascii(),
    is_late: start.is_late,
  }
}

// A game, with its league's weekly limit and every booking that it could have.
data Choice { games_per_week: Int, bookings: List<Booking> }

fn choices_of(leagues: [League]) -> List<Choice> {
  var choices = List<Choice>()
  for league in leagues {
    for index, a in league.teams {
      for b in league.teams[index + 1..] {
        var bookings = List<Booking>()
        for week in 0..season(league) {
          for start in league.starts {
            if is_away(league, a, week, start) or is_away(league, b, week, start) { continue }
            for sheet in open_sheets(league, week, start) {
              bookings.push(booking(league, a, b, week, start, sheet))
            }
          }
        }

        if roster(a).any(player => roster(b).has(player)) { bookings.clear() }
        choices.push(Choice { games_per_week: league.games_per_week, bookings })
      }
    }
  }

  choices
}

// Of two games that overlap, one is on the ice in the other's first minute.
pub fn overlap(a: Booking, b: Booking) -> Bool {
  a.minutes.0 <= b.minutes.0 <= a.minutes.1 or b.minutes.0 <= a.minutes.0 <= b.minutes.1
}

pub fn fits(booked: [Booking], next: Booking, games_per_week: Int) -> Bool {
  for other in booked {
    if not overlap(other, next) { continue }
    if other.sheet == next.sheet or other.people.any(name => next.people.has(name)) { return false }
  }

  next.teams.all(team => {
    booked.count(other => other.week == next.week and other.teams.has(team)) < games_per_week
  })
}

// The gaps between a league's teams come first, and then the size of their counts. Each list has
// one count for each team of a league.
fn unfairness_of(counts: [List<Int>]) -> (Int, Int) {
  gaps =
    counts.sum(each => each.sum(a => each.sum(b => if a - b > 1 { (a - b - 1).pow(2) } else { 0 })))
  (gaps, counts.sum(each => each.sum(count => count * count)))
}

pub fn unfairness(leagues: [League], booked: [Booking]) -> (Int, Int) {
  var counts = List<List<Int>>()
  for league in leagues {
    weeks = season(league)
    games = league.teams.map(team => booked.filter(game => game.teams.has(team.name)))
    counts.push(games.map(theirs => theirs.count(game => game.is_late)))
    counts.push(games.map(theirs => weeks - Set.of(theirs.map(game => game.week)).size))
  }

  unfairness_of(counts)
}

// Returns the lowest unfairness of any way to finish the draw, or none if there's no way.
fn fairest(leagues: [League], choices: [Choice], edit booked: List<Booking>) -> (Int, Int)? {
  choice = choices.first() else return unfairness(leagues, booked)
  var scores = List<(Int, Int)>()
  for next in choice.bookings {
    if not fits(booked, next, choice.games_per_week) { continue }
    booked.push(next)
    if fairest(leagues, choices[1..], edit booked) is some(score) { scores.push(score) }
    _ = booked.pop()
  }

  scores.min()
}

fn reported_unfairness(built: Draw) -> (Int, Int) {
  var counts = List<List<Int>>()
  for index, league in built.leagues {
    counts.push(List.filled_by(league.teams.size, team => built.late_games(index, team)))
    counts.push(List.filled_by(league.teams.size, team => built.bye_weeks(index, team).size))
  }

  unfairness_of(counts)
}

fn library_result(leagues: [League]) -> (Int, Int)? {
  reported_unfairness(quick.build(leagues) catch _ { return none })
}

test "a tiny club gets a draw whenever it has one, and the fairest" {
  set_time_limit(120s)
  is_on_the_hour = each(true, false)
  var with_a_draw = 0
  for seed in 0..150 {
    leagues = if is_on_the_hour { clubs.on_the_hour(seed) } else { clubs.to_the_minute(seed) }
    var booked = List<Booking>()
    best = fairest(leagues, choices_of(leagues), edit booked)
    expect (seed, library_result(leagues)) == (seed, best)
    if best is not none { with_a_draw += 1 }
  }

  // Both outcomes have to be common, or this would show little.
  expect 40 <= with_a_draw <= 110
}

test "a tiny club with dates gets a draw whenever it has one, and the fairest" {
  set_time_limit(120s)
  var with_a_draw = 0
  for seed in 0..300 {
    leagues = clubs.with_dates(seed)
    var booked = List<Booking>()
    best = fairest(leagues, choices_of(leagues), edit booked)
    expect (seed, library_result(leagues)) == (seed, best)
    if best is not none { with_a_draw += 1 }
  }

  expect 80 <= with_a_draw <= 220
}

test "a tiny club whose starts have lengths gets a draw whenever it has one, and the fairest" {
  set_time_limit(120s)
  has_dates = each(false, true)
  var with_a_draw = 0, changed = 0
  for seed in 0..200 {
    var leagues = clubs.with_lengths(clubs.on_one_sheet(seed), seed)
    if has_dates { leagues = clubs.dated(leagues, seed) }
    var booked = List<Booking>()
    best = fairest(leagues, choices_of(leagues), edit booked)
    expect (seed, library_result(leagues)) == (seed, best)
    if best is not none { with_a_draw += 1 }

    without = leagues.map(league => League {
      ..league,
      starts: league.starts.map(start => Start { ..start, game_minutes: none }),
    })

    if library_result(without) != best { changed += 1 }
  }

  // The lengths have to matter often, or this would show little.
  expect 50 <= with_a_draw <= 150 and changed >= 15
}

test "a tiny club always gets a draw if its seasons may grow" (seed: u32, is_on_the_hour: Bool) {
  club = if is_on_the_hour { clubs.on_the_hour(seed) } else { clubs.to_the_minute(seed) }
  leagues = club.map(league => League { ..league, weeks: none })
  is_playable = choices_of(club).all(choice => not choice.bookings.is_empty())
  expect (library_result(leagues) is not none) == is_playable
}

// Says whether there's any way to finish the draw.
fn can_finish(choices: [Choice], edit booked: List<Booking>) -> Bool {
  choice = choices.first() else return true
  for next in choice.bookings {
    if not fits(booked, next, choice.games_per_week) { continue }
    booked.push(next)
    is_finished = can_finish(choices[1..], edit booked)
    _ = booked.pop()
    if is_finished { return true }
  }

  false
}

fn has_a_draw(leagues: [League]) -> Bool {
  var booked = List<Booking>()
  choices = choices_of(leagues)
  choices.all(choice => not choice.bookings.is_empty()) and can_finish(choices, edit booked)
}

// Half of these clubs are on the hour. The first league has no `weeks`, and the last may have none.
fn flexible_club(seed: Int, is_all_flexible: Bool) -> List<League> {
  var leagues = if seed % 2 == 0 { clubs.on_the_hour(seed) } else { clubs.to_the_minute(seed) }
  leagues[0].weeks = none
  if is_all_flexible { leagues[leagues.size - 1].weeks = none }
  leagues
}

test "no draw ends its seasons without a length sooner than the one that's found" {
  set_time_limit(120s)
  (is_all_flexible, has_lengths) = (each(false, true), each(false, true))
  var beyond_the_teams_need = 0
  for seed in 0..200 {
    var leagues = flexible_club(seed, is_all_flexible)
    if has_lengths { leagues = clubs.with_lengths(leagues, seed) }
    built = quick.build(leagues) catch _ {
      // A season that may grow can wait for the others to end, so some league has no draw by
      // itself.
      alone = leagues.map(league => League { ..league, weeks: league.weeks else 12 })
      expect (seed, alone.all(league => has_a_draw([league]))) == (seed, false)
      continue
    }

    longest = max(built.weeks(0), if is_all_flexible { built.weeks(leagues.size - 1) } else { 0 })
    if longest == 1 { continue }
    shorter = leagues.map(league => League { ..league, weeks: league.weeks else (longest - 1) })
    expect (seed, has_a_draw(shorter)) == (seed, false)
    if longest > 3 { beyond_the_teams_need += 1 }
  }

  // Three weeks are enough for the teams, so it's the ice or a shared player that lengthens these.
  expect beyond_the_teams_need >= 20
}

test "seasons without a length get the fairest draw of the lengths that they come to" {
  set_time_limit(120s)
  (is_all_flexible, has_dates) = each((false, false), (true, false), (false, true))
  var with_late_games = 0
  for seed in 0..200 {
    var leagues = flexible_club(seed, is_all_flexible)
    if has_dates { leagues = clubs.dated(leagues, seed) }
    built = quick.build(leagues) catch _ { continue }
    fixed =
      List.filled_by(leagues.size, index => League { ..leagues[index], weeks: built.weeks(index) })
    var booked = List<Booking>()
    best = fairest(fixed, choices_of(fixed), edit booked) else panic("there's a draw")
    expect (seed, reported_unfairness(built)) == (seed, best)
    if built.late_games(0, 0) > 0 { with_late_games += 1 }
  }

  expect with_late_games >= 40
}

fn last_date(built: Draw) -> Date {
  games = built.games.filter(game => built.leagues[game.league].is_flexible())
  dates = games.map(game => {
    league = built.leagues[game.league]
    date(league, game.week, league.starts[game.start])
  })

  dates.max() else panic("tiny clubs have games")
}

test "no draw ends its dated seasons without a length in an earlier week" {
  set_time_limit(120s)
  (is_all_flexible, has_lengths) = (each(false, true), each(false, true))
  var lengthened = 0
  for seed in 0..200 {
    var leagues = clubs.dated(flexible_club(seed, is_all_flexible), seed)
    if has_lengths { leagues = clubs.with_lengths(leagues, seed) }
    built = quick.build(leagues) catch _ {
      alone = leagues.map(league => if league.is_flexible() {
        League { ..league, weeks: 20 }
      } else {
        league
      })

      expect (seed, alone.all(league => has_a_draw([league]))) == (seed, false)
      continue
    }

    last_day = plus(last_date(built).monday(), -1)
    sooner = leagues.map(league => if league.is_flexible() {
      League { ..league, last_day }
    } else {
      league
    })

    expect (seed, has_a_draw(sooner)) == (seed, false)
    if built.weeks(0) > 3 { lengthened += 1 }
  }

  expect lengthened >= 20
}

test "no draw ends two dated seasons that want the same ice on an earlier day" {
  set_time_limit(120s)
  has_lengths = each(false, true)
  var with_a_night_to_spare = 0
  for seed in 0..200 {
    var leagues = clubs.dated(flexible_club(seed, is_all_flexible: true), seed)
    if leagues.size < 2 { continue }
    if has_lengths { leagues = clubs.with_lengths(leagues, seed) }
    leagues[1] = League { ..leagues[0], name: "Mixed", teams: leagues[1].teams }
    built = quick.build(leagues) catch _ { continue }
    sooner = leagues.map(league => League { ..league, last_day: plus(last_date(built), -1) })
    expect (seed, has_a_draw(sooner)) == (seed, false)
    if leagues[0].starts.any(start => Int(start.day) >= last_date(built).weekday()) {
      with_a_night_to_spare += 1
    }
  }

  expect with_a_night_to_spare >= 10
}

// Returns the draw's leagues, each with a last day that ends its last week. Without dates, they get
// the first day that `mondays` takes.
fn as_drawn(built: Draw) -> List<League> {
  List.filled_by(built.leagues.size, index => {
    league = built.leagues[index]
    weeks = mondays(league, built.weeks(index))
    first_day = league.first_day else weeks[0]
    last_day = league.last_day else plus(weeks[weeks.size - 1], 6)
    League { ..league, weeks: none, first_day, last_day }
  })
}

// Some game of one league could be on the ice with one of the other's, with the same sheet or
// player, if nobody were away.
fn meet(a: League, b: League) -> Bool {
  [ours, theirs] = [a, b].map(league => {
    at_home = League { ..league, teams: league.teams.map(team => Team { ..team, away: [] }) }
    choices_of([at_home]).flat_map(choice => choice.bookings)
  }) else panic("there are two")

  ours.any(game => theirs.any(other => not fits([game], other, games_per_week: 1)))
}

// Returns the league, and the others without a length that it meets.
fn with_rivals(built: Draw, league: Int) -> List<Int> {
  drawn = as_drawn(built)
  flexible(built).filter(other => other == league or meet(drawn[league], drawn[other]))
}

fn flexible(built: Draw) -> List<Int> {
  List
    .filled_by(built.leagues.size, index => index)
    .filter(index => built.leagues[index].is_flexible())
}

fn last_game(built: Draw, index: Int) -> Date {
  (league, games) = (built.leagues[index], built.games.filter(game => game.league == index))
  games.map(game => date(league, game.week, league.starts[game.start])).max()
    else panic("tiny clubs have games")
}

test "the last of some rivals could end a week sooner only if another league ended later" {
  set_time_limit(120s)
  var compared = 0
  for seed in 0..400 {
    leagues = clubs.around_a_fixed_league(seed, most_teams: 3)
    built = quick.build(leagues) catch _ { continue }
    for league in flexible(built) {
      sunday = plus(last_game(built, league).monday(), -1)
      rivals = with_rivals(built, league)
      if rivals.any(rival => plus(sunday, 7) < last_game(built, rival)) { continue }

      // A league that ends in an earlier week isn't spared, so it may run until that Sunday too.
      var sooner = as_drawn(built)
      for other in flexible(built) {
        sooner[other].last_day = if rivals.has(other) {
          sunday
        } else {
          max(sunday, last_game(built, other))
        }
      }

      expect (seed, league, has_a_draw(sooner)) == (seed, league, false)
      compared += 1
    }
  }

  expect compared >= 500
}

test "seasons without a length that never meet get the fairest draw of their weeks" {
  set_time_limit(120s)
  var compared = 0
  for seed in 0..600 {
    leagues = clubs.around_a_fixed_league(seed, most_teams: 2)
    built = quick.build(leagues) catch _ { continue }
    if flexible(built).any(league => with_rivals(built, league).size > 1) { continue }
    var booked = List<Booking>()
    drawn = as_drawn(built)
    best = fairest(drawn, choices_of(drawn), edit booked) else panic("there's a draw")
    expect (seed, reported_unfairness(built)) == (seed, best)
    compared += 1
  }

  expect compared >= 100
}
