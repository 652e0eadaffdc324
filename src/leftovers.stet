// Explains why a game that the search couldn't place has nowhere to go.
import ./board { Board }

// `slots` is the number of start times in the league's whole season, without those that are closed.
pub data Leftover { league: Text, first: Text, second: Text, slots: Int, blocks: List<Block> }

// A slot can be blocked for several reasons, and then it counts under each. But one at which a
// team is away counts only under that.
pub data Block { reason: Reason, slots: Int }

pub type Reason =
  | player_is_busy(player: Text, team: Text, league: Text)
  | sheets_are_taken(leagues: List<Text>)
  | team_is_busy(team: Text)     // It has all its games for that week.
  | team_is_playing(team: Text)  // It has room in that week, but is on the ice then.
  | team_is_away(team: Text)

pub fn explain(board: Board, game: Int) -> Leftover {
  pairing = board.club.pairings[game]
  var counts = Map<Reason, Int>(), open_slots = 0
  for week in board.season_of(game).weeks {
    for start in board.club.league_of(game).starts {
      if not board.timetable.is_open(week, start) { continue }
      open_slots += 1
      for reason in reasons_at(board, game, week, start) { counts.increment(reason) }
    }
  }

  blocks = counts.map((reason, slots) => Block { reason, slots })
  Leftover {
    league: board.club.given[pairing.league].name,
    first: board.club.given_team(pairing.first).name,
    second: board.club.given_team(pairing.second).name,
    slots: open_slots,
    blocks: blocks.sorted_by(block => -block.slots),
  }
}

fn reasons_at(board: Board, game: Int, week: Int, start: Int) -> Set<Reason> {
  (pairing, slot) = (board.club.pairings[game], board.timetable.slots[start][week])
  away = slot.away.filter(team => team == pairing.first or team == pairing.second)
  if not away.is_empty() {
    return Set.of(away.map(team => Reason.team_is_away(board.club.given_team(team).name)))
  }

  var others = List<Int>()
  board.each_overlapping(week, start, other => others.push(other))
  on_ice =
    others.flat_map(other => [board.club.pairings[other].first, board.club.pairings[other].second])

  var reasons = Set<Reason>()
  for team in [pairing.first, pairing.second] {
    name = board.club.given_team(team).name
    if board.team_games[team][week].size >= board.club.leagues[pairing.league].games_per_week {
      _ = reasons.add(:team_is_busy(name))
    } else if on_ice.has(team) {
      _ = reasons.add(:team_is_playing(name))
    }

    for playing in on_ice {
      if playing != team { reasons.extend(busy_players(board, team, playing)) }
    }
  }

  holders = others.filter(other => slot.sheets.has(board.spot_of(other).sheet))
  if slot.sheets.all(sheet => holders.any(other => board.spot_of(other).sheet == sheet)) {
    names = Set.of(holders.map(other => board.club.given[board.club.pairings[other].league].name))
    _ = reasons.add(:sheets_are_taken(names.keys().sorted()))
  }

  reasons
}

// Returns a reason for each player whom `team` is missing while `playing` is on the ice.
fn busy_players(board: Board, team: Int, playing: Int) -> List<Reason> {
  other = board.club.given_team(playing)
  league = board.club.given[board.club.teams[playing].league]
  shared = board.club.given_team(team).players.filter(player => other.has_player(player.key))
  shared.map(player => Reason.player_is_busy(player.name, other.name, league.name))
}
