// The search's working copy of a draw. Games may be missing from it, but those that are on it never
// clash.
// Weeks and days are the calendar's, counted from the Monday of the earliest first day, so a
// league's own playing weeks only matter for its byes and for the games that come off the board.
import ./calendar
import ./club { League, minutes_per_week }
import ./numbered { NumberedClub }
import ./validity { Game }

pub data Spot { week: Int, start: Int, sheet: Int }

// A start in one week: the sheets that are open to its league, the teams that are away, and its
// games.
pub data Slot { sheets: List<Int>, away: List<Int>, games: List<Int> = [] }

pub data Season {
  weeks: List<Int> = [],         // Its playing weeks.
  weeks_before: List<Int> = [],  // By week, the number of playing weeks that come before it.
  end: Int = 0,                  // Its games start before this day.
}

pub type Board {
  pub readonly club: NumberedClub,
  pub readonly seasons: List<Season>,  // By league.
  pub readonly spots: List<Spot?>,  // One for each game.
  pub readonly team_games: List<List<List<Int>>>,  // By team, and then by week.
  pub readonly slots: List<List<Slot>>,  // By start, and then by week, to the season's end.
  first_week: Int,  // The week of src/calendar.stet that's week 0 here.
}

// Returns a board with no game placed. `weeks` has the length of each league's season.
pub fn Board.new(leagues: [League], weeks: [Int]) -> Board {
  first_day = leagues.filter_map(league => league.first_day).map(calendar.day_of).min() else 0
  club = NumberedClub(leagues)
  var board = Board {
    seasons: List.filled(leagues.size, Season {}),
    spots: List.filled(club.pairings.size, none),
    team_games: List.filled(club.teams.size, []),
    slots: List.filled(club.starts.size, []),
    first_week: first_day / 7,
    club,
  }

  for league in 0..leagues.size {
    board.lay_out(league, board.end_after(league, weeks[league]))
  }

  board
}

// Returns the Monday that follows this many of the league's playing weeks.
pub fn Board.end_after(self, league: Int, weeks: Size) -> Int {
  if @club.given[league].first_day is none { return weeks * 7 }
  last = calendar.first_playing_weeks(@club.given[league], weeks).last() else return 0
  (last + 1 - @first_week) * 7
}

pub fn Board.set_weeks(edit self, league: Int, weeks: Size) {
  @set_end(league, @end_after(league, weeks))
}

// Ends the season before that day, and lifts any games that it leaves out.
pub fn Board.set_end(edit self, league: Int, end: Int) {
  require @club.leagues[league].is_flexible

  for game in 0..@club.pairings.size {
    if @club.pairings[game].league == league
        and @spots[game] is some(spot)
        and spot.week * 7 + @club.starts[spot.start].day() >= end {
      @lift(game)
    }
  }

  @lay_out(league, end)
}

// Gives the league a slot for each of its starts before that day, and no others.
fn Board.lay_out(edit self, league: Int, end: Int) {
  (starts, weeks) = (@club.leagues[league].starts, end.ceil_div(7))
  for start in starts {
    count = (end - @club.starts[start].day()).ceil_div(7)
    @slots[start].truncate(count)
    for week in @slots[start].size..count { @slots[start].push(@new_slot(league, week, start)) }
  }

  for team in @club.leagues[league].teams {
    @team_games[team].truncate(weeks)
    @team_games[team].grow_to(weeks, [])
  }

  var playing = List<Int>(), weeks_before = List<Int>()
  for week in 0..weeks {
    weeks_before.push(playing.size)
    if starts.any(start => @is_open(week, start)) { playing.push(week) }
  }

  @seasons[league] = Season { weeks: playing, weeks_before, end }
}

fn Board.new_slot(self, league: Int, week: Int, start: Int) -> Slot {
  given = @club.given[league]
  given_start = given.starts[@club.starts[start].index]
  begins = (@first_week + week) * minutes_per_week + @club.starts[start].begins
  Slot {
    sheets: @club.starts[start].sheets.filter(
      sheet => calendar.check_open(given, given_start, begins, @club.sheets[sheet].key)
    ),
    away: @club.leagues[league].teams.filter(
      team => calendar.check_away(given, given_start, begins, @club.given_team(team))
    ),
  }
}

pub fn Board.is_open(self, week: Int, start: Int) -> Bool {
  @slots[start].get(week) is some(slot) and not slot.sheets.is_empty()
}

// Says whether the calendar allows the game then, whatever other games are on the board.
pub fn Board.can_play(self, game: Int, week: Int, start: Int) -> Bool {
  slot = @slots[start].get(week) else return false
  not slot.sheets.is_empty()
    and not slot.away.any(
      team => team == @club.pairings[game].first or team == @club.pairings[game].second
    )
}

pub fn Board.can_ever_play(self, game: Int) -> Bool {
  starts = @club.league_of(game).starts
  @season_of(game).weeks.any(week => starts.any(start => @can_play(game, week, start)))
}

pub fn Board.season_of(self, game: Int) -> read Season { @seasons[@club.pairings[game].league] }

pub fn Board.spot_of(self, game: Int) -> Spot { @spots[game] else panic("the game is placed") }

// The spot has to come from an opening whose evicted games have been lifted.
pub fn Board.place(edit self, game: Int, spot: Spot) {
  require @spots[game] is none

  pairing = @club.pairings[game]
  @spots[game] = spot
  @slots[spot.start][spot.week].games.push(game)
  for team in [pairing.first, pairing.second] { @team_games[team][spot.week].push(game) }
}

pub fn Board.lift(edit self, game: Int) {
  spot = @spot_of(game)
  pairing = @club.pairings[game]
  @spots[game] = none
  @slots[spot.start][spot.week].games.retain(other => other != game)
  for team in [pairing.first, pairing.second] {
    @team_games[team][spot.week].retain(other => other != game)
  }
}

// Puts every game back where it was when `spots` was copied from this board.
pub fn Board.restore(edit self, spots: [Spot?]) {
  for game, saved in spots {
    if @spots[game] is not none { @lift(game) }
    if saved is some(spot) { @place(game, spot) }
  }
}

// Visits each game that's on the ice at some time during a game with this week and start.
pub fn Board.each_overlapping(self, week: Int, start: Int, visit: fn(Int)) {
  for overlap in @club.starts[start].overlaps {
    slot = @slots[overlap.start].get(week + overlap.weeks_later) else continue
    for game in slot.games { visit(game) }
  }
}

// Returns the games that have been placed.
pub fn Board.games(self) -> List<Game> {
  var games = List<Game>()
  for game, pairing in @club.pairings {
    spot = @spots[game] else continue
    games.push(Game {
      league: pairing.league,
      first: @club.teams[pairing.first].index,
      second: @club.teams[pairing.second].index,
      week: u32(@season_of(game).weeks_before[spot.week]),
      start: @club.starts[spot.start].index,
      sheet: @club.sheets[spot.sheet],
    })
  }

  games
}
