// Reasons that no draw exists, which can be seen without a search.
part proofs/obstacles

import ./calendar
import ./capacity { WeeklyLimit, weekly_limit }
import ./club { League, Team }
import ./validity { Game }

pub type Obstacle =
  | opponents_share_player(league: Text, first: Text, second: Text, player: Text)
  | no_ice(league: Text)
  | season_too_short(league: Text, Shortfall)
  | no_first_day(league: Text)  // The file refuses this, so only a caller of the library gets it.

pub data Shortfall { games: Int, weeks: Int, fewest_weeks: Int, limit: WeeklyLimit }

// Says whether the league has no start with open ice within its first and last days, so that its
// weekly limit isn't to blame. Nothing else leaves a season with no weeks, as `weeks` is at
// least 1.
pub fn Shortfall.has_no_open_ice(self) -> Bool { @weeks == 0 }

// Returns every such obstacle. If there's none, a draw may still be impossible.
pub fn find(leagues: [League]) -> List<Obstacle> {
  claim every obstacle in result {
    any league in leagues { is_true_of(leagues, league, obstacle) }
  }

  claim if result.is_empty() {
    every league in leagues { is_playable(league) }
  }

  var found = List<Obstacle>()
  has_dates = leagues.any(league => league.has_dates())
  for league in leagues {
    found.append(shared_by_opponents(league))
    if has_dates and league.first_day is none {
      found.push(:no_first_day(league.name))
    } else if lack_of_room(league) is some(obstacle) {
      found.push(obstacle)
    }
  }

  found
}

fn shared_by_opponents(league: League) -> List<Obstacle> {
  claim every obstacle in result { is_true_alone(league, obstacle) }
  claim if result.is_empty() { has_separate_rosters(league) }

  var found = List<Obstacle>()
  for index, first in league.teams {
    for later in index + 1..league.teams.size {
      second = league.teams[later]
      for player in first.players {
        if not second.has_player(player.key) { continue }
        found.push(:opponents_share_player(league.name, first.name, second.name, player.name))
      }
    }
  }

  found
}

fn lack_of_room(league: League) -> Obstacle? {
  claim if result is some(obstacle) { is_true_alone(league, obstacle) }
  claim if result is none { league.teams.size < 2 or capacity.has_ice(league) }
  claim if result is none and calendar.season_length(league) is some(weeks) {
    league.game_count() == 0 or league.game_count() <= weeks * weekly_limit(league).games
  }

  needed = fewest_weeks(league) else return :no_ice(league.name)
  weeks = try calendar.fixed_weeks(league)
  if weeks >= needed { return none }
  games = league.game_count()
  limit = weekly_limit(league)
  :season_too_short(league.name, Shortfall { games, weeks, fewest_weeks: needed, limit })
}

// Returns a length that the league's season can't be shorter than, or none if no length will do.
pub fn fewest_weeks(league: League) -> Int? {
  if league.game_count() == 0 { return 0 }
  limit = weekly_limit(league)
  if limit.games == 0 { none } else { league.game_count().ceil_div(limit.games) }
}

// Every name and number in the obstacle is right for this league.
pub spec fn is_true_of(leagues: [League], league: League, obstacle: Obstacle) -> Bool {
  is_true_alone(league, obstacle)
    or (obstacle is :no_first_day(name)
      and name == league.name
      and validity.lacks_first_day(leagues, league))
}

// The obstacle is true of this league, whatever the others are.
spec fn is_true_alone(league: League, obstacle: Obstacle) -> Bool {
  match obstacle {
    :opponents_share_player(name, first, second, player) => name == league.name
      and any b in 0..league.teams.size {
        any a in 0..b {
          league.teams[a].name == first
            and league.teams[b].name == second
            and is_on_both(league.teams[a], league.teams[b], player)
        }
      }
    :no_ice(name) => name == league.name and league.teams.size >= 2 and not capacity.has_ice(league)
    :season_too_short(name, shortfall) => name == league.name and falls_short(league, shortfall)
    :no_first_day(_) => false
  }
}

spec fn is_on_both(first: Team, second: Team, name: Text) -> Bool {
  any player in first.players {
    player.name == name and any other in second.players { other.key == player.key }
  }
}

spec fn falls_short(league: League, shortfall: Shortfall) -> Bool {
  limit = shortfall.limit
  (calendar.season_length(league) is some(weeks) and weeks == shortfall.weeks)
    and shortfall.games == league.teams.size * (league.teams.size - 1) / 2
    and capacity.is_limit_of(league, limit)
    and limit.games > 0
    and (shortfall.fewest_weeks - 1) * limit.games
      < shortfall.games
      <= shortfall.fewest_weeks * limit.games
    and shortfall.weeks < shortfall.fewest_weeks
}

// Each of the league's games could be played, if it had a week to itself.
pub spec fn is_playable(league: League) -> Bool {
  has_separate_rosters(league) and (league.teams.size < 2 or capacity.has_ice(league))
}

spec fn has_separate_rosters(league: League) -> Bool {
  every a in 0..league.teams.size {
    every b in a + 1..league.teams.size {
      every player in league.teams[a].players {
        every other in league.teams[b].players { other.key != player.key }
      }
    }
  }
}

// Any one obstacle rules out every draw, so it's right to give up without a search.
pub proof fn an_obstacle_rules_out_a_draw(
  leagues: [League],
  games: [Game],
  league: Int,
  obstacle: Obstacle,
) {
  require 0 <= league < leagues.size, is_true_of(leagues, leagues[league], obstacle)
  claim not validity.is_valid(leagues, games)

  if validity.is_valid(leagues, games) {
    match obstacle {
      :opponents_share_player(_, _, _, _) => a_draw_needs_separate_rosters(leagues, games, league)
      :no_ice(_) => a_draw_needs_ice(leagues, games, league)
      :season_too_short(_, shortfall) => {
        a_draw_needs_weeks(leagues, games, league, shortfall.weeks, shortfall.limit)
      }
      :no_first_day(_) => {}
    }
  }
}

// `has_no_open_ice` means what it says.
pub proof fn a_season_of_no_weeks_has_no_open_ice(league: League, shortfall: Shortfall, week: Int) {
  require falls_short(league, shortfall),
    shortfall.has_no_open_ice(),
    0 <= week <= calendar.last_week
  claim not calendar.is_playing_week(league, week)
}
