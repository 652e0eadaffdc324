// How many games a league can play in a week.
part proofs/capacity

import ./calendar
import ./club { League, Start }
import ./validity { Game }

// The most games that a league can play in a week, and what holds it to that.
pub data WeeklyLimit { games: Int, cause: Cause }

pub type Cause = ice | teams

// A sheet's key, and the minute of the week that's the last of a game on it.
data Booking { sheet: Text, last_minute: Int }

// This leaves out other leagues, the calendar, and games that run into the next week, so it's never
// too low.
pub fn weekly_limit(league: League) -> WeeklyLimit {
  claim is_limit_of(league, result)
  claim if league.teams.size >= 2 { (result.games > 0) == has_ice(league) }

  by_teams = league.teams.size * league.games_per_week / 2
  by_ice = fill_a_week(league).size
  if by_ice < by_teams {
    WeeklyLimit { games: by_ice, cause: :ice }
  } else {
    WeeklyLimit { games: by_teams, cause: :teams }
  }
}

// A sheet holds the most games if each is the one that leaves it free soonest.
fn fill_a_week(league: League) -> List<Booking> {
  claim is_full(league, result)
  claim (result.size > 0) == has_ice(league)

  var bookings = List<Booking>()
  in_order = league.starts.sorted_by(each => each.minute_of_week() + league.minutes_at(each))
  for done, start in in_order {
    invariant every earlier in in_order[..done] {
      every sheet in earlier.sheets { is_taken(league, bookings, earlier, sheet.key) }
    }

    begins = start.minute_of_week()
    last_minute = begins + league.minutes_at(start) - 1
    for sheet in start.sheets {
      is_booked = bookings.any(booking => {
        booking.sheet == sheet.key and begins <= booking.last_minute <= last_minute
      })

      if not is_booked { bookings.push(Booking { sheet: sheet.key, last_minute }) }
    }
  }

  prove every start in league.starts {
    if start.sheets.size > 0 { is_taken(league, bookings, start, start.sheets[0].key) }
  }

  bookings
}

pub spec fn has_ice(league: League) -> Bool {
  any start in league.starts { start.sheets.size > 0 }
}

// The limit is right for the cause that it gives.
pub spec fn is_limit_of(league: League, limit: WeeklyLimit) -> Bool {
  opaque
  match limit.cause {
    :teams => limit.games == league.teams.size * league.games_per_week / 2
    :ice => any bookings: List<Booking> {
      bookings.size == limit.games and is_full(league, bookings)
    }
  }
}

// Any game that the league could play would be on a booking's sheet in its last minute.
spec fn is_full(league: League, bookings: [Booking]) -> Bool {
  every start in league.starts {
    every sheet in start.sheets { is_taken(league, bookings, start, sheet.key) }
  }
}

spec fn is_taken(league: League, bookings: [Booking], start: Start, sheet: Text) -> Bool {
  any booking in bookings { takes(league, booking, start, sheet) }
}

spec fn takes(league: League, booking: Booking, start: Start, sheet: Text) -> Bool {
  minute = Int(start.day) * 24 * 60 + start.minute
  booking.sheet == sheet
    and minute <= booking.last_minute < minute + calendar.game_length(league, start)
}

// The games break no rule, except that some pairings may be missing or repeated.
pub spec fn can_be_played(leagues: [League], games: [Game]) -> Bool {
  (every game in games { validity.is_offered(leagues, game) })
    and (every game in games { validity.is_within_weekly_limit(leagues, games, game) })
    and (every i in 0..games.size {
      every j in 0..i { validity.can_both_be_played(leagues, games[i], games[j]) }
    })
}

pub spec fn week_size(games: [Game], league: Int, week: Int) -> Int {
  games.count(game => game.league == league and game.week == week)
}

// However its games are arranged, a league can't play more of them in a week than its limit.
pub proof fn no_week_exceeds_the_limit(
  leagues: [League],
  games: [Game],
  league: Int,
  week: Int,
  limit: WeeklyLimit,
) {
  require 0 <= league < leagues.size, is_limit_of(leagues[league], limit)
  require can_be_played(leagues, games)
  claim week_size(games, league, week) <= limit.games

  teams_limit_a_week(leagues, games, league, week)
  prove every bookings: List<Booking> {
    if is_full(leagues[league], bookings) { week_size(games, league, week) <= bookings.size }
  } by {
    ice_limits_a_week(leagues, games, league, week, bookings)
  }
}
