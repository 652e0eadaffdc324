// The counting arguments behind a league's weekly limit.
part of capacity

// Each game takes two teams, and each team has only so many games in a week.
proof fn teams_limit_a_week(leagues: [League], games: [Game], league: Int, week: Int) {
  require 0 <= league < leagues.size, can_be_played(leagues, games)
  claim 2 * week_size(games, league, week)
    <= leagues[league].teams.size * leagues[league].games_per_week

  teams = leagues[league].teams.size
  sides_are_limited(games, league, week, teams, leagues[league].games_per_week)

  // Adding up every team's games counts each game twice.
  prove sides_below(games, league, week, teams) == 2 * week_size(games, league, week)
}

// Counts the week's appearances by the teams whose positions are below `teams`.
spec fn sides_below(games: [Game], league: Int, week: Int, teams: Int) -> Int {
  games.count(game => game.league == league and game.week == week and game.first < teams)
    + games.count(game => game.league == league and game.week == week and game.second < teams)
}

proof fn sides_are_limited(games: [Game], league: Int, week: Int, teams: Int, each: Int) {
  require teams >= 0,
    every game in games {
      if game.league == league { game.first != game.second }
    }

  require every team in 0..teams { validity.games_in_week(games, league, team, week) <= each }
  decreases teams
  claim sides_below(games, league, week, teams) <= teams * each

  if teams > 0 {
    sides_are_limited(games, league, week, teams - 1, each)
    prove sides_below(games, league, week, teams)
      == sides_below(games, league, week, teams - 1)
        + validity.games_in_week(games, league, teams - 1, week)
  }
}

// Every game runs into one of the bookings, and no two run into the same one.
proof fn ice_limits_a_week(
  leagues: [League],
  games: [Game],
  league: Int,
  week: Int,
  bookings: [Booking],
) {
  require 0 <= league < leagues.size,
    can_be_played(leagues, games),
    is_full(leagues[league], bookings)
  claim week_size(games, league, week) <= bookings.size

  bookings_hold_a_game_each(leagues, games, league, week, bookings)
  prove every game in games {
    if game.league == league and game.week == week {
      runs_into_any(leagues, league, week, bookings, game)
    }
  }
}

spec fn runs_into(leagues: [League], index: Int, week: Int, booking: Booking, game: Game) -> Bool {
  league = leagues.get(index) else return false
  start = league.starts.get(game.start) else return false
  game.league == index and game.week == week and takes(league, booking, start, game.sheet.key)
}

spec fn runs_into_any(
  leagues: [League],
  league: Int,
  week: Int,
  bookings: [Booking],
  game: Game,
) -> Bool {
  any booking in bookings { runs_into(leagues, league, week, booking, game) }
}

proof fn bookings_hold_a_game_each(
  leagues: [League],
  games: [Game],
  league: Int,
  week: Int,
  bookings: [Booking],
) {
  require 0 <= league < leagues.size, can_be_played(leagues, games)
  decreases bookings.size
  claim games.count(game => runs_into_any(leagues, league, week, bookings, game)) <= bookings.size

  if bookings.size > 0 {
    rest = bookings[1..]
    bookings_hold_a_game_each(leagues, games, league, week, rest)
    a_booking_holds_one_game(leagues, games, league, week, bookings[0])
    prove every game in games {
      if runs_into_any(leagues, league, week, bookings, game) {
        runs_into(leagues, league, week, bookings[0], game)
          or runs_into_any(leagues, league, week, rest, game)
      }
    }
  }
}

// Any two games that run into a booking would both be on its sheet in its last minute.
proof fn a_booking_holds_one_game(
  leagues: [League],
  games: [Game],
  league: Int,
  week: Int,
  booking: Booking,
) {
  require 0 <= league < leagues.size, can_be_played(leagues, games)
  claim games.count(game => runs_into(leagues, league, week, booking, game)) <= 1

  on_calendar = if leagues[league].first_day is none {
    week
  } else {
    calendar.playing_weeks(leagues[league]).get(week) else 0
  }

  last_minute = on_calendar * 7 * 24 * 60 + booking.last_minute
  prove every game in games {
    if runs_into(leagues, league, week, booking, game) {
      validity.is_on_ice(leagues, game, last_minute)
    }
  }

  prove every i in 0..games.size {
    every j in 0..i {
      not (runs_into(leagues, league, week, booking, games[i])
        and runs_into(leagues, league, week, booking, games[j]))
    }
  }
}
