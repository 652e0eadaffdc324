// Reasons that no draw exists, which can be seen without a search.
import ./capacity { WeeklyLimit, weekly_limit }
import ./club { League }
import ./validity { Game }

pub type Obstacle =
  | opponents_share_player(league: Text, first: Text, second: Text, player: Text)
  | no_ice(league: Text)
  | season_too_short(league: Text, Shortfall)

pub data Shortfall { games: Int, weeks: Int, fewest_weeks: Int, limit: WeeklyLimit }

// Returns every such obstacle. If there's none, a draw may still be impossible.
pub fn find(leagues: [League]) -> List<Obstacle> {
  var found = List<Obstacle>()
  for league in leagues {
    found.append(shared_by_opponents(league))
    if lack_of_room(league) is some(obstacle) { found.push(obstacle) }
  }

  found
}

fn shared_by_opponents(league: League) -> List<Obstacle> {
  var found = List<Obstacle>()
  for index, first in league.teams {
    for second in league.teams[index + 1..] {
      for player in first.players {
        if not second.has_player(player.key) { continue }
        found.push(:opponents_share_player(league.name, first.name, second.name, player.name))
      }
    }
  }

  found
}

fn lack_of_room(league: League) -> Obstacle? {
  needed = fewest_weeks(league) else return :no_ice(league.name)
  weeks = try league.weeks
  if weeks >= needed { return none }
  games = league.game_count()
  limit = weekly_limit(league)
  :season_too_short(league.name, Shortfall { games, weeks, fewest_weeks: needed, limit })
}

// Returns a length that the league's season can't be shorter than, or none if no length will do.
pub fn fewest_weeks(league: League) -> Int? {
  if league.game_count() == 0 { return 0 }
  limit = weekly_limit(league)
  if limit.games == 0 { none } else { league.game_count().ceil_div(limit.games) }
}

// Opponents who share a player rule out every draw, so it's right to give up without a search.
pub proof fn shared_player_rules_out_a_draw(
  leagues: [League],
  games: [Game],
  league: Size,
  first: Size,
  second: Size,
  key: Text,
) {
  require first < second
  require validity.is_on_roster(leagues, league, first, key)
  require validity.is_on_roster(leagues, league, second, key)
  claim not validity.is_valid(leagues, games)

  prove if validity.is_valid(leagues, games) {
    validity.meetings(games, league, first, second) == 1
  }
}
