// The search's working copy of a draw. Games may be missing from it, but those that are on it never
// clash. Its games, teams, starts and sheets are numbered by its club, and its weeks by its
// timetable.
import ./club { League }
import ./numbered { NumberedClub }
import ./timetable { End, Season, Timetable }
import ./validity { Game }

pub data Spot { week: Int, start: Int, sheet: Int }

pub type Board {
  pub readonly club: NumberedClub,
  pub readonly timetable: Timetable,
  pub readonly spots: List<Spot?>,                 // One for each game.
  pub readonly team_games: List<List<List<Int>>>,  // By team, and then by week.
  slot_games: List<List<List<Int>>>,               // By start, and then by week.
}

// Returns a board with no game placed. `weeks` has the length of each league's season.
pub fn Board.new(leagues: [League], weeks: [Int]) -> Board {
  club = NumberedClub(leagues)
  var board = Board {
    timetable: Timetable(club, weeks),
    spots: List.filled(club.pairings.size, none),
    team_games: List.filled(club.teams.size, []),
    slot_games: List.filled(club.starts.size, []),
    club,
  }

  for league in 0..leagues.size { board.make_room(league) }
  board
}

// Gives a flexible season this many playing weeks, and lifts any games that it leaves out.
pub fn Board.set_weeks(edit self, league: Int, weeks: Size) {
  @timetable.set_weeks(@club, league, weeks)
  @follow_season(league)
}

// Moves the end of a flexible season, and lifts any games that it leaves out.
pub fn Board.set_end(edit self, league: Int, end: End) {
  @timetable.set_end(@club, league, end)
  @follow_season(league)
}

fn Board.follow_season(edit self, league: Int) {
  for game in 0..@club.pairings.size {
    if @club.pairings[game].league == league
        and @spots[game] is some(spot)
        and spot.week >= @timetable.slots[spot.start].size {
      @lift(game)
    }
  }

  @make_room(league)
}

// Keeps a list of games for each of the league's slots, and for each of its teams' weeks.
fn Board.make_room(edit self, league: Int) {
  for start in @club.leagues[league].starts {
    resize(edit @slot_games[start], @timetable.slots[start].size)
  }

  for team in @club.leagues[league].teams {
    resize(edit @team_games[team], @timetable.seasons[league].end.weeks_begun())
  }
}

fn resize(edit by_week: List<List<Int>>, weeks: Size) {
  by_week.truncate(weeks)
  by_week.grow_to(weeks, [])
}

// Says whether the calendar allows the game then, whatever other games are on the board.
pub fn Board.can_play(self, game: Int, week: Int, start: Int) -> Bool {
  @timetable.slots[start].get(week) is some(slot) and slot.allows(@club.pairings[game])
}

pub fn Board.can_ever_play(self, game: Int) -> Bool {
  starts = @club.league_of(game).starts
  @season_of(game).weeks.any(week => starts.any(start => @can_play(game, week, start)))
}

pub fn Board.season_of(self, game: Int) -> read Season {
  @timetable.seasons[@club.pairings[game].league]
}

pub fn Board.spot_of(self, game: Int) -> Spot { @spots[game] else panic("the game is placed") }

// The spot has to come from an opening whose evicted games have been lifted.
pub fn Board.place(edit self, game: Int, spot: Spot) {
  require @spots[game] is none

  pairing = @club.pairings[game]
  @spots[game] = spot
  @slot_games[spot.start][spot.week].push(game)
  for team in [pairing.first, pairing.second] { @team_games[team][spot.week].push(game) }
}

pub fn Board.lift(edit self, game: Int) {
  spot = @spot_of(game)
  pairing = @club.pairings[game]
  @spots[game] = none
  @slot_games[spot.start][spot.week].retain(other => other != game)
  for team in [pairing.first, pairing.second] {
    @team_games[team][spot.week].retain(other => other != game)
  }
}

// Puts every game back where it was when `spots` was copied from this board.
pub fn Board.restore(edit self, spots: [Spot?]) {
  for game, saved in spots {
    if @spots[game] is not none { @lift(game) }
    if saved is some(spot) { @place(game, spot) }
  }
}

// Visits each game that's on the ice at some time during a game with this week and start.
pub fn Board.each_overlapping(self, week: Int, start: Int, visit: fn(Int)) {
  for overlap in @club.starts[start].overlaps {
    games = @slot_games[overlap.start].get(week + overlap.weeks_later) else continue
    for game in games { visit(game) }
  }
}

// Returns the games that have been placed.
pub fn Board.games(self) -> List<Game> {
  var games = List<Game>()
  for game, pairing in @club.pairings {
    spot = @spots[game] else continue
    games.push(Game {
      league: pairing.league,
      first: @club.teams[pairing.first].index,
      second: @club.teams[pairing.second].index,
      week: u32(@season_of(game).weeks_before[spot.week]),
      start: @club.starts[spot.start].index,
      sheet: @club.sheets[spot.sheet],
    })
  }

  games
}
