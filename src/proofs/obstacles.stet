// What any valid draw shows about its leagues. Each obstacle contradicts one of these.
part of obstacles

proof fn a_draw_needs_separate_rosters(leagues: [League], games: [Game], league: Int) {
  require 0 <= league < leagues.size, validity.is_valid(leagues, games)
  claim has_separate_rosters(leagues[league])

  teams = leagues[league].teams
  prove every a in 0..teams.size {
    every b in a + 1..teams.size {
      every player in teams[a].players { not validity.is_on_roster(leagues, league, b, player.key) }
    }
  }
}

proof fn a_draw_needs_ice(leagues: [League], games: [Game], league: Int) {
  require 0 <= league < leagues.size, validity.is_valid(leagues, games)
  claim leagues[league].teams.size < 2 or capacity.has_ice(leagues[league])
}

proof fn a_draw_needs_weeks(
  leagues: [League],
  games: [Game],
  league: Int,
  weeks: Int,
  limit: WeeklyLimit,
) {
  require 0 <= league < leagues.size, validity.is_valid(leagues, games)
  require calendar.season_length(leagues[league]) is some(given) and given == weeks
  require capacity.is_limit_of(leagues[league], limit)
  claim leagues[league].teams.size * (leagues[league].teams.size - 1) <= 2 * weeks * limit.games

  teams = leagues[league].teams.size
  every_pairing_takes_a_game(games, league, teams)
  prove every week in 0..weeks { capacity.week_size(games, league, week) <= limit.games } by {
    capacity.no_week_exceeds_the_limit(leagues, games, league, week, limit)
  }

  weeks_add_up(games, league, weeks, limit.games)

  // The two counts meet here, since all of the league's games are within its season.
  prove games_among(games, league, teams) <= games_before(games, league, weeks)
}

// Counts the games between the teams whose positions are below `teams`.
spec fn games_among(games: [Game], league: Int, teams: Int) -> Int {
  games.count(game => game.league == league and game.first < teams and game.second < teams)
}

// Counts the games between `second` and the teams whose positions are below `teams`.
spec fn games_against(games: [Game], league: Int, second: Int, teams: Int) -> Int {
  games.count(
    game => validity.involves(game, league, second) and min(game.first, game.second) < teams
  )
}

spec fn games_before(games: [Game], league: Int, week: Int) -> Int {
  games.count(game => game.league == league and game.week < week)
}

proof fn every_pairing_takes_a_game(games: [Game], league: Int, teams: Int) {
  require teams >= 0
  require every second in 0..teams {
    every first in 0..second { validity.meetings(games, league, first, second) == 1 }
  }

  decreases teams
  claim 2 * games_among(games, league, teams) >= teams * (teams - 1)

  if teams > 0 {
    last = teams - 1
    every_pairing_takes_a_game(games, league, last)
    every_opponent_takes_a_game(games, league, last, last)
  }
}

proof fn every_opponent_takes_a_game(games: [Game], league: Int, second: Int, teams: Int) {
  require 0 <= teams <= second,
    every first in 0..teams { validity.meetings(games, league, first, second) == 1 }
  decreases teams
  claim games_against(games, league, second, teams) >= teams

  if teams > 0 {
    every_opponent_takes_a_game(games, league, second, teams - 1)
  }
}

proof fn weeks_add_up(games: [Game], league: Int, weeks: Int, limit: Int) {
  require weeks >= 0, every week in 0..weeks { capacity.week_size(games, league, week) <= limit }
  decreases weeks
  claim games_before(games, league, weeks) <= weeks * limit

  if weeks > 0 { weeks_add_up(games, league, weeks - 1, limit) }
}
