// A model that tries every possible draw of a tiny club, for other tests to compare the library
// with. It follows SPEC.md and NOTES.md, and calls none of the library's logic.
import time { Date }
import ./club { Dates, League, Sheet, Start, Team }

// `minutes` has the first and last minutes that the game takes. Teams count as people too.
pub data Booking {
  teams: List<Text>,
  people: List<Text>,
  week: Int,
  minutes: (Int, Int),
  sheet: Text,
  is_late: Bool,
}

pub fn plus(date: Date, days: Int) -> Date {
  date.plus_days(days) else panic("it's near the present")
}

fn length(league: League, start: Start) -> Int {
  match start.game_minutes {
    some(its_own) => its_own
    none => league.game_minutes
  }
}

// A game is at most a day long, so it's only on the days of its first and last minutes.
fn is_during(league: League, date: Date, start: Start, dates: Dates) -> Bool {
  days = [date, plus(date, (start.minute + length(league, start) - 1) / (24 * 60))]
  days.any(day => dates.first <= day and day <= dates.last)
}

fn open_on(league: League, date: Date, start: Start) -> List<Sheet> {
  if league.first_day is some(first) and date < first { return [] }
  if league.last_day is some(last) and last < date { return [] }
  closures = league.closures.filter(closure => is_during(league, date, start, closure.dates))
  closed = closures.flat_map(closure => closure.sheets else start.sheets)
  start.sheets.filter(sheet => not closed.any(other => other.name.equals_no_case_ascii(sheet.name)))
}

// Returns the Mondays of the first playing weeks. Without dates, any week will do for the first.
pub fn mondays(league: League, count: Int) -> List<Date> {
  first = league.first_day
    else return List.filled_by(count, week => Date.from_day_number(10_959 + 7 * week))
  var found = List<Date>(), monday = first.monday()
  while found.size < count and league.starts.any(start => not start.sheets.is_empty()) {
    if league.last_day is some(last) and last < monday { break }
    if league.starts.any(
      start => not open_on(league, plus(monday, Int(start.day)), start).is_empty()
    ) {
      found.push(monday)
    }

    monday = plus(monday, 7)
  }

  found
}

pub fn season(league: League) -> Int {
  require league.weeks is not none or league.last_day is not none

  mondays(league, league.weeks else 1000).size
}

pub fn date(league: League, week: Int, start: Start) -> Date {
  plus(mondays(league, week + 1)[week], Int(start.day))
}

pub fn open_sheets(league: League, week: Int, start: Start) -> List<Sheet> {
  open_on(league, date(league, week, start), start)
}

pub fn is_away(league: League, team: Team, week: Int, start: Start) -> Bool {
  team.away.any(dates => is_during(league, date(league, week, start), start, dates))
}

pub fn roster(team: Team) -> List<Text> { team.players.map(player => player.name.lower_ascii()) }

pub fn booking(league: League, a: Team, b: Team, week: Int, start: Start, sheet: Sheet) -> Booking {
  first = date(league, week, start).day_number() * 24 * 60 + start.minute
  Booking {
    teams: [a.name, b.name],
    people: roster(a) + roster(b) + [a.name, b.name],
    week,
    minutes: (first, first + length(league, start) - 1),
    sheet: sheet.name.lower_ascii(),
    is_late: start.is_late,
  }
}

// A game, with its league's weekly limit and every booking that it could have.
data Choice { games_per_week: Int, bookings: List<Booking> }

fn choices_of(leagues: [League]) -> List<Choice> {
  var choices = List<Choice>()
  for league in leagues {
    for index, a in league.teams {
      for b in league.teams[index + 1..] {
        var bookings = List<Booking>()
        for week in 0..season(league) {
          for start in league.starts {
            if is_away(league, a, week, start) or is_away(league, b, week, start) { continue }
            for sheet in open_sheets(league, week, start) {
              bookings.push(booking(league, a, b, week, start, sheet))
            }
          }
        }

        if roster(a).any(player => roster(b).has(player)) { bookings.clear() }
        choices.push(Choice { games_per_week: league.games_per_week, bookings })
      }
    }
  }

  choices
}

// Of two games that overlap, one is on the ice in the other's first minute.
pub fn overlap(a: Booking, b: Booking) -> Bool {
  a.minutes.0 <= b.minutes.0 <= a.minutes.1 or b.minutes.0 <= a.minutes.0 <= b.minutes.1
}

pub fn fits(booked: [Booking], next: Booking, games_per_week: Int) -> Bool {
  for other in booked {
    if not overlap(other, next) { continue }
    if other.sheet == next.sheet or other.people.any(name => next.people.has(name)) { return false }
  }

  next.teams.all(team => {
    booked.count(other => other.week == next.week and other.teams.has(team)) < games_per_week
  })
}

// The gaps between a league's teams come first, and then the size of their counts. Each list has
// one count for each team of a league.
pub fn unfairness_of(counts: [List<Int>]) -> (Int, Int) {
  gaps =
    counts.sum(each => each.sum(a => each.sum(b => if a - b > 1 { (a - b - 1).pow(2) } else { 0 })))
  (gaps, counts.sum(each => each.sum(count => count * count)))
}

pub fn unfairness(leagues: [League], booked: [Booking]) -> (Int, Int) {
  var counts = List<List<Int>>()
  for league in leagues {
    weeks = season(league)
    games = league.teams.map(team => booked.filter(game => game.teams.has(team.name)))
    counts.push(games.map(theirs => theirs.count(game => game.is_late)))
    counts.push(games.map(theirs => weeks - Set.of(theirs.map(game => game.week)).size))
  }

  unfairness_of(counts)
}

// Returns the lowest unfairness of any way to finish the draw, or none if there's no way.
fn fairest_ending(leagues: [League], choices: [Choice], edit booked: List<Booking>) -> (Int, Int)? {
  choice = choices.first() else return unfairness(leagues, booked)
  var scores = List<(Int, Int)>()
  for next in choice.bookings {
    if not fits(booked, next, choice.games_per_week) { continue }
    booked.push(next)
    if fairest_ending(leagues, choices[1..], edit booked) is some(score) { scores.push(score) }
    _ = booked.pop()
  }

  scores.min()
}

// Returns the lowest unfairness of any draw, or none if there's no draw.
pub fn fairest(leagues: [League]) -> (Int, Int)? {
  var booked = List<Booking>()
  fairest_ending(leagues, choices_of(leagues), edit booked)
}

pub fn has_a_booking_for_each_game(leagues: [League]) -> Bool {
  choices_of(leagues).all(choice => not choice.bookings.is_empty())
}

// Says whether there's any way to finish the draw.
fn can_finish(choices: [Choice], edit booked: List<Booking>) -> Bool {
  choice = choices.first() else return true
  for next in choice.bookings {
    if not fits(booked, next, choice.games_per_week) { continue }
    booked.push(next)
    is_finished = can_finish(choices[1..], edit booked)
    _ = booked.pop()
    if is_finished { return true }
  }

  false
}

pub fn has_a_draw(leagues: [League]) -> Bool {
  var booked = List<Booking>()
  choices = choices_of(leagues)
  choices.all(choice => not choice.bookings.is_empty()) and can_finish(choices, edit booked)
}

// Some game of one league could be on the ice with one of the other's, with the same sheet or
// player, if nobody were away.
pub fn are_rivals(a: League, b: League) -> Bool {
  [ours, theirs] = [a, b].map(league => {
    at_home = League { ..league, teams: league.teams.map(team => Team { ..team, away: [] }) }
    choices_of([at_home]).flat_map(choice => choice.bookings)
  }) else panic("there are two")

  ours.any(game => theirs.any(other => not fits([game], other, games_per_week: 1)))
}
