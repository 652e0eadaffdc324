// The search's working copy of a draw. Games may be missing from it, but those that are on it never
// clash. Teams, starts and sheets are numbered across all leagues, so that lookups are quick.
import random { Rng }
import ./club { League, Sheet, Team, minutes_per_week }
import ./lowest
import ./validity { Game }

// A game that has to be played. Its position in `Board.pairings` is the game's number.
pub data Pairing { league: Int, first: Int, second: Int }

pub data Spot { week: Int, start: Int, sheet: Int }

// A spot for a game, the games that would have to leave for it, and the sum of their prices.
pub data Opening { spot: Spot, evicted: List<Int>, price: Int }

// `index` is its position in its league's list.
pub data TeamEntry { league: Int, index: Int }

pub data StartEntry {
  index: Int,
  begins: Int,
  ends: Int,
  is_late: Bool,
  sheets: List<Int>,
  overlaps: List<Overlap> = [],
}

// A start whose games are on the ice at the same time as another's, if they're this much later.
pub data Overlap { start: Int, weeks_later: Int }

pub data LeagueEntry {
  teams: List<Int>,
  starts: List<Int>,
  weeks: Int,
  can_grow: Bool,
  games_per_week: Int,
}

pub type Board {
  pub readonly leagues: List<LeagueEntry> = [],
  pub readonly teams: List<TeamEntry> = [],
  pub readonly starts: List<StartEntry> = [],
  pub readonly pairings: List<Pairing> = [],
  pub readonly spots: List<Spot?> = [],                 // One for each game.
  pub readonly team_games: List<List<List<Int>>> = [],  // By team, and then by week.
  start_games: List<List<List<Int>>> = [],              // By start, and then by week.
  sheets: List<Sheet> = [],
  is_linked: List<List<Bool>> = [],  // Two teams are linked if they can't play at the same time.
}

// Returns a board with no game placed. `weeks` has the length of each league's season.
pub fn Board.new(leagues: [League], weeks: [Int]) -> Board {
  var board = Board {}
  for index, league in leagues { board.add_league(league, weeks[index]) }
  for start in 0..board.starts.size {
    board.starts[start].overlaps = overlaps_of(board.starts[start], board.starts)
  }

  board.is_linked = links_between(leagues.flat_map(league => league.teams))
  board
}

fn Board.add_league(edit self, league: League, weeks: Int) {
  first_team = @teams.size
  for index in 0..league.teams.size {
    for other in first_team..@teams.size {
      @pairings.push(Pairing { league: @leagues.size, first: other, second: @teams.size })
      @spots.push(none)
    }

    @teams.push(TeamEntry { league: @leagues.size, index })
    @team_games.push(List.filled(weeks, List<Int>()))
  }

  var starts = List<Int>()
  for index, start in league.starts {
    if start.sheets.is_empty() { continue }
    begins = start.minute_of_week()
    ends = begins + league.game_minutes
    sheets = start.sheets.map(sheet => @sheet_number(sheet))
    starts.push(@starts.size)
    @starts.push(StartEntry { index, begins, ends, is_late: start.is_late, sheets })
    @start_games.push(List.filled(weeks, List<Int>()))
  }

  can_grow = league.weeks is none
  teams = List.filled_by(league.teams.size, index => first_team + index)
  @leagues.push(LeagueEntry {
    teams,
    starts,
    weeks,
    can_grow,
    games_per_week: league.games_per_week,
  })
}

// Lifts any games that are in the weeks that it removes.
pub fn Board.set_weeks(edit self, league: Int, weeks: Size) {
  require @leagues[league].can_grow

  for game in 0..@pairings.size {
    if @pairings[game].league == league and @spots[game] is some(spot) and spot.week >= weeks {
      @lift(game)
    }
  }

  @leagues[league].weeks = weeks
  for start in @leagues[league].starts { resize(edit @start_games[start], weeks) }
  for team in @leagues[league].teams { resize(edit @team_games[team], weeks) }
}

fn resize(edit games_by_week: List<List<Int>>, weeks: Size) {
  games_by_week.truncate(weeks)
  games_by_week.grow_to(weeks, [])
}

pub fn Board.all_games(self) -> List<Int> { List.filled_by(@pairings.size, game => game) }

pub fn Board.league_of(self, game: Int) -> read LeagueEntry { @leagues[@pairings[game].league] }

fn Board.sheet_number(edit self, sheet: Sheet) -> Int {
  if @sheets.find_where(known => known.key == sheet.key) is some(number) { return number }
  @sheets.push(sheet)
  @sheets.size - 1
}

// A game is at most a day long, so it can only reach into the next week.
fn overlaps_of(start: StartEntry, starts: [StartEntry]) -> List<Overlap> {
  var overlaps = List<Overlap>()
  for number, other in starts {
    for weeks_later in -1..=1 {
      shift = weeks_later * minutes_per_week
      if start.begins < other.ends + shift and other.begins + shift < start.ends {
        overlaps.push(Overlap { start: number, weeks_later })
      }
    }
  }

  overlaps
}

fn links_between(teams: [Team]) -> List<List<Bool>> {
  List.filled_by(teams.size, a => {
    List.filled_by(teams.size, b => a == b or teams[a].shares_player_with(teams[b]))
  })
}

// A slot is a week and a start. Returns the number of them that the game's league has.
pub fn Board.slot_count(self, game: Int) -> Int {
  league = @league_of(game)
  league.weeks * league.starts.size
}

pub fn Board.spot_of(self, game: Int) -> Spot { @spots[game] else panic("the game is placed") }

// The spot has to come from an opening whose evicted games have been lifted.
pub fn Board.place(edit self, game: Int, spot: Spot) {
  require @spots[game] is none

  pairing = @pairings[game]
  @spots[game] = spot
  @start_games[spot.start][spot.week].push(game)
  for team in [pairing.first, pairing.second] { @team_games[team][spot.week].push(game) }
}

pub fn Board.lift(edit self, game: Int) {
  spot = @spot_of(game)
  pairing = @pairings[game]
  @spots[game] = none
  @start_games[spot.start][spot.week].retain(other => other != game)
  for team in [pairing.first, pairing.second] {
    @team_games[team][spot.week].retain(other => other != game)
  }
}

// Puts every game back where it was when `spots` was copied from this board.
pub fn Board.restore(edit self, spots: [Spot?]) {
  for game, saved in spots {
    if @spots[game] is not none { @lift(game) }
    if saved is some(spot) { @place(game, spot) }
  }
}

// Visits each game that's on the ice at some time during a game with this week and start.
pub fn Board.each_overlapping(self, week: Int, start: Int, visit: fn(Int)) {
  for overlap in @starts[start].overlaps {
    games = @start_games[overlap.start].get(week + overlap.weeks_later) else continue
    for game in games { visit(game) }
  }
}

// Returns the cheapest way to fit a lifted game in at this week and start, where `prices` has the
// price of evicting each game. Ties are broken at random.
pub fn Board.opening(
  self,
  game: Int,
  week: Int,
  start: Int,
  prices: [Int],
  edit rng: Rng,
) -> Opening {
  pairing = @pairings[game]
  var evicted = List<Int>()
  @each_overlapping(week, start, other => {
    if @are_linked(pairing, @pairings[other]) { evicted.push(other) }
  })

  for team in [pairing.first, pairing.second] {
    games = @team_games[team][week]
    if games.count(other => not evicted.has(other)) >= @leagues[pairing.league].games_per_week {
      staying = games.filter(other => not evicted.has(other))
      evicted.push(lowest.pick(staying, other => prices[other], edit rng))
    }
  }

  var sheet_prices = List.filled(@sheets.size, 0)
  @each_overlapping(week, start, other => {
    if not evicted.has(other) { sheet_prices[@spot_of(other).sheet] += prices[other] }
  })

  sheet = lowest.pick(@starts[start].sheets, each => sheet_prices[each], edit rng)
  @each_overlapping(week, start, other => {
    if @spot_of(other).sheet == sheet { evicted.push_unique(other) }
  })

  Opening { spot: Spot { week, start, sheet }, price: evicted.sum(other => prices[other]), evicted }
}

fn Board.are_linked(self, a: Pairing, b: Pairing) -> Bool {
  [a.first, a.second].any(team => @is_linked[team][b.first] or @is_linked[team][b.second])
}

// Says whether the leagues have start times that overlap, with a sheet or a player in common.
pub fn Board.leagues_compete(self, a: Int, b: Int) -> Bool {
  share_player =
    @leagues[a].teams.any(team => @leagues[b].teams.any(other => @is_linked[team][other]))
  @leagues[a].starts.any(start => {
    @starts[start].overlaps.any(overlap => {
      @leagues[b].starts.has(overlap.start)
        and (share_player
          or @starts[start].sheets.any(sheet => @starts[overlap.start].sheets.has(sheet)))
    })
  })
}

// Returns the games that have been placed.
pub fn Board.games(self) -> List<Game> {
  var games = List<Game>()
  for game, pairing in @pairings {
    spot = @spots[game] else continue
    games.push(Game {
      league: pairing.league,
      first: @teams[pairing.first].index,
      second: @teams[pairing.second].index,
      week: u32(spot.week),
      start: @starts[spot.start].index,
      sheet: @sheets[spot.sheet],
    })
  }

  games
}
