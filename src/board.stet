// The search's working copy of a draw. Games may be missing from it, but those that are on it never
// clash. Teams, starts and sheets are numbered across all leagues, so that lookups are quick.
// Weeks and days are the calendar's, counted from the Monday of the earliest first day, so a
// league's own playing weeks only matter for its byes and for the games that come off the board.
import random { Rng }
import ./calendar
import ./club { League, Sheet, Team, minutes_per_day, minutes_per_week }
import ./lowest
import ./validity { Game }

// A game that has to be played. Its position in `Board.pairings` is the game's number.
pub data Pairing { league: Int, first: Int, second: Int }

pub data Spot { week: Int, start: Int, sheet: Int }

// A spot for a game, the games that would have to leave for it, and the sum of their prices.
pub data Opening { spot: Spot, evicted: List<Int>, price: Int }

// `index` is its position in its league's list.
pub data TeamEntry { league: Int, index: Int }

pub data StartEntry {
  index: Int,
  begins: Int,
  ends: Int,
  is_late: Bool,
  sheets: List<Int>,
  overlaps: List<Overlap> = [],
}

fn StartEntry.day(self) -> Int { @begins / minutes_per_day }

// A start whose games are on the ice at the same time as another's, if they're this much later.
pub data Overlap { start: Int, weeks_later: Int }

// A start in one week: the sheets that are open to its league, the teams that are away, and its
// games.
pub data Slot { sheets: List<Int>, away: List<Int>, games: List<Int> = [] }

pub data LeagueEntry {
  teams: List<Int>,
  starts: List<Int>,
  weeks: List<Int> = [],         // Its season's playing weeks.
  weeks_before: List<Int> = [],  // By week, the number of playing weeks that come before it.
  end: Int = 0,                  // Its games start before this day.
  can_grow: Bool,
  games_per_week: Int,
}

pub type Board {
  pub readonly leagues: List<LeagueEntry> = [],
  pub readonly teams: List<TeamEntry> = [],
  pub readonly starts: List<StartEntry> = [],
  pub readonly pairings: List<Pairing> = [],
  pub readonly spots: List<Spot?> = [],  // One for each game.
  pub readonly team_games: List<List<List<Int>>> = [],  // By team, and then by week.
  pub readonly slots: List<List<Slot>> = [],  // By start, and then by week, to the season's end.
  given: List<League>,
  first_week: Int,  // The week of src/calendar.stet that's week 0 here.
  sheets: List<Sheet> = [],
  is_linked: List<List<Bool>> = [],  // Two teams are linked if they can't play at the same time.
}

// Returns a board with no game placed. `weeks` has the length of each league's season.
pub fn Board.new(leagues: [League], weeks: [Int]) -> Board {
  first_day = leagues.filter_map(league => league.first_day).map(calendar.day_of).min() else 0
  var board = Board { given: leagues, first_week: first_day / 7 }
  for index, league in leagues {
    board.add_league(league)
    board.lay_out(index, board.end_after(index, weeks[index]))
  }

  for start in 0..board.starts.size {
    board.starts[start].overlaps = overlaps_of(board.starts[start], board.starts)
  }

  board.is_linked = links_between(leagues.flat_map(league => league.teams))
  board
}

fn Board.add_league(edit self, league: League) {
  first_team = @teams.size
  for index in 0..league.teams.size {
    for other in first_team..@teams.size {
      @pairings.push(Pairing { league: @leagues.size, first: other, second: @teams.size })
      @spots.push(none)
    }

    @teams.push(TeamEntry { league: @leagues.size, index })
    @team_games.push([])
  }

  var starts = List<Int>()
  for index, start in league.starts {
    if start.sheets.is_empty() { continue }
    begins = start.minute_of_week()
    ends = begins + league.minutes_at(start)
    sheets = start.sheets.map(sheet => @sheet_number(sheet))
    starts.push(@starts.size)
    @starts.push(StartEntry { index, begins, ends, is_late: start.is_late, sheets })
    @slots.push([])
  }

  can_grow = league.is_flexible()
  teams = List.filled_by(league.teams.size, index => first_team + index)
  @leagues.push(LeagueEntry { teams, starts, can_grow, games_per_week: league.games_per_week })
}

// Returns the Monday that follows this many of the league's playing weeks.
pub fn Board.end_after(self, league: Int, weeks: Size) -> Int {
  if @given[league].first_day is none { return weeks * 7 }
  last = calendar.first_playing_weeks(@given[league], weeks).last() else return 0
  (last + 1 - @first_week) * 7
}

pub fn Board.set_weeks(edit self, league: Int, weeks: Size) {
  @set_end(league, @end_after(league, weeks))
}

// Ends the season before that day, and lifts any games that it leaves out.
pub fn Board.set_end(edit self, league: Int, end: Int) {
  require @leagues[league].can_grow

  for game in 0..@pairings.size {
    if @pairings[game].league == league
        and @spots[game] is some(spot)
        and spot.week * 7 + @starts[spot.start].day() >= end {
      @lift(game)
    }
  }

  @lay_out(league, end)
}

// Gives the league a slot for each of its starts before that day, and no others.
fn Board.lay_out(edit self, league: Int, end: Int) {
  (starts, weeks) = (@leagues[league].starts, end.ceil_div(7))
  for start in starts {
    count = (end - @starts[start].day()).ceil_div(7)
    @slots[start].truncate(count)
    for week in @slots[start].size..count { @slots[start].push(@new_slot(league, week, start)) }
  }

  for team in @leagues[league].teams {
    @team_games[team].truncate(weeks)
    @team_games[team].grow_to(weeks, [])
  }

  var playing = List<Int>(), weeks_before = List<Int>()
  for week in 0..weeks {
    weeks_before.push(playing.size)
    if starts.any(start => @is_open(week, start)) { playing.push(week) }
  }

  edit entry = @leagues[league]
  (entry.weeks, entry.weeks_before, entry.end) = (playing, weeks_before, end)
}

fn Board.new_slot(self, league: Int, week: Int, start: Int) -> Slot {
  given = @given[league]
  given_start = given.starts[@starts[start].index]
  begins = (@first_week + week) * minutes_per_week + @starts[start].begins
  Slot {
    sheets: @starts[start].sheets.filter(
      sheet => calendar.check_open(given, given_start, begins, @sheets[sheet].key)
    ),
    away: @leagues[league].teams.filter(
      team => calendar.check_away(given, given_start, begins, given.teams[@teams[team].index])
    ),
  }
}

pub fn Board.is_open(self, week: Int, start: Int) -> Bool {
  @slots[start].get(week) is some(slot) and not slot.sheets.is_empty()
}

// Says whether the calendar allows the game then, whatever other games are on the board.
pub fn Board.can_play(self, game: Int, week: Int, start: Int) -> Bool {
  slot = @slots[start].get(week) else return false
  not slot.sheets.is_empty()
    and not slot.away.any(team => team == @pairings[game].first or team == @pairings[game].second)
}

pub fn Board.can_ever_play(self, game: Int) -> Bool {
  league = @league_of(game)
  league.weeks.any(week => league.starts.any(start => @can_play(game, week, start)))
}

pub fn Board.all_games(self) -> List<Int> { List.filled_by(@pairings.size, game => game) }

pub fn Board.league_of(self, game: Int) -> read LeagueEntry { @leagues[@pairings[game].league] }

fn Board.sheet_number(edit self, sheet: Sheet) -> Int {
  if @sheets.find_where(known => known.key == sheet.key) is some(number) { return number }
  @sheets.push(sheet)
  @sheets.size - 1
}

// A game is at most a day long, so it can only reach into the next week.
fn overlaps_of(start: StartEntry, starts: [StartEntry]) -> List<Overlap> {
  var overlaps = List<Overlap>()
  for number, other in starts {
    for weeks_later in -1..=1 {
      shift = weeks_later * minutes_per_week
      if start.begins < other.ends + shift and other.begins + shift < start.ends {
        overlaps.push(Overlap { start: number, weeks_later })
      }
    }
  }

  overlaps
}

fn links_between(teams: [Team]) -> List<List<Bool>> {
  List.filled_by(teams.size, a => {
    List.filled_by(teams.size, b => a == b or teams[a].shares_player_with(teams[b]))
  })
}

pub fn Board.spot_of(self, game: Int) -> Spot { @spots[game] else panic("the game is placed") }

// The spot has to come from an opening whose evicted games have been lifted.
pub fn Board.place(edit self, game: Int, spot: Spot) {
  require @spots[game] is none

  pairing = @pairings[game]
  @spots[game] = spot
  @slots[spot.start][spot.week].games.push(game)
  for team in [pairing.first, pairing.second] { @team_games[team][spot.week].push(game) }
}

pub fn Board.lift(edit self, game: Int) {
  spot = @spot_of(game)
  pairing = @pairings[game]
  @spots[game] = none
  @slots[spot.start][spot.week].games.retain(other => other != game)
  for team in [pairing.first, pairing.second] {
    @team_games[team][spot.week].retain(other => other != game)
  }
}

// Puts every game back where it was when `spots` was copied from this board.
pub fn Board.restore(edit self, spots: [Spot?]) {
  for game, saved in spots {
    if @spots[game] is not none { @lift(game) }
    if saved is some(spot) { @place(game, spot) }
  }
}

// Visits each game that's on the ice at some time during a game with this week and start.
pub fn Board.each_overlapping(self, week: Int, start: Int, visit: fn(Int)) {
  for overlap in @starts[start].overlaps {
    slot = @slots[overlap.start].get(week + overlap.weeks_later) else continue
    for game in slot.games { visit(game) }
  }
}

// Returns the cheapest way to fit a lifted game in at this week and start, where `prices` has the
// price of evicting each game, which is at least 1. Ties are broken at random. The calendar has to
// allow the game then.
pub fn Board.opening(
  self,
  game: Int,
  week: Int,
  start: Int,
  prices: [Int],
  edit rng: Rng,
) -> Opening {
  pairing = @pairings[game]
  var evicted = List<Int>()
  @each_overlapping(week, start, other => {
    if @are_linked(pairing, @pairings[other]) { evicted.push(other) }
  })

  for team in [pairing.first, pairing.second] {
    games = @team_games[team][week]
    if games.count(other => not evicted.has(other)) < @leagues[pairing.league].games_per_week {
      continue
    }

    // There's usually no choice, and then it's much quicker not to make a list.
    if games.size == 1 {
      evicted.push(games[0])
    } else {
      staying = games.filter(other => not evicted.has(other))
      evicted.push(lowest.pick(staying, other => prices[other], edit rng))
    }
  }

  var sheet_prices = List.filled(@sheets.size, 0)
  @each_overlapping(week, start, other => {
    if not evicted.has(other) { sheet_prices[@spot_of(other).sheet] += prices[other] }
  })

  sheet = lowest.pick(@slots[start][week].sheets, each => sheet_prices[each], edit rng)
  if sheet_prices[sheet] > 0 {
    @each_overlapping(week, start, other => {
      if @spot_of(other).sheet == sheet { evicted.push_unique(other) }
    })
  }

  Opening { spot: Spot { week, start, sheet }, price: evicted.sum(other => prices[other]), evicted }
}

// No opening for a lifted game in that week costs less than this, since a team that has all its
// games for the week has to lose one.
pub fn Board.least_price(self, game: Int, week: Int, prices: [Int]) -> Int {
  [@pairings[game].first, @pairings[game].second].sum(team => {
    games = @team_games[team][week]
    if games.size < @league_of(game).games_per_week { return 0 }
    prices[games.min_by(other => prices[other]) else panic("a week allows a game")]
  })
}

fn Board.are_linked(self, a: Pairing, b: Pairing) -> Bool {
  [a.first, a.second].any(team => @is_linked[team][b.first] or @is_linked[team][b.second])
}

pub fn Board.has_dates(self) -> Bool { @given.any(league => league.first_day is not none) }

// Says whether the leagues have start times that overlap, with a sheet or a player in common. With
// dates, that has to happen within their seasons.
pub fn Board.leagues_compete(self, a: Int, b: Int) -> Bool {
  share_player =
    @leagues[a].teams.any(team => @leagues[b].teams.any(other => @is_linked[team][other]))
  @leagues[a].starts.any(start => {
    @starts[start].overlaps.any(overlap => {
      if not @leagues[b].starts.has(overlap.start) { return false }
      if not @has_dates() {
        return compete(@starts[start].sheets, @starts[overlap.start].sheets, share_player)
      }

      @leagues[a].weeks.any(week => {
        @slots[start].get(week) is some(ours)
          and @slots[overlap.start].get(week + overlap.weeks_later) is some(theirs)
          and compete(ours.sheets, theirs.sheets, share_player)
      })
    })
  })
}

fn compete(sheets: [Int], other_sheets: [Int], share_player: Bool) -> Bool {
  sheets.any(sheet => other_sheets.any(other => share_player or other == sheet))
}

// Returns the games that have been placed.
pub fn Board.games(self) -> List<Game> {
  var games = List<Game>()
  for game, pairing in @pairings {
    spot = @spots[game] else continue
    games.push(Game {
      league: pairing.league,
      first: @teams[pairing.first].index,
      second: @teams[pairing.second].index,
      week: u32(@league_of(game).weeks_before[spot.week]),
      start: @starts[spot.start].index,
      sheet: @sheets[spot.sheet],
    })
  }

  games
}
