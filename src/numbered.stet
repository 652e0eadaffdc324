// The club as the search sees it. Its teams, starts, sheets and games are numbered across all
// leagues, so that lookups are quick. Nothing here changes once it's made.
import ./club { League, Sheet, Team, minutes_per_day, minutes_per_week }

pub type NumberedClub {
  pub readonly given: List<League>,
  pub readonly has_dates: Bool,
  pub readonly leagues: List<LeagueEntry> = [],
  pub readonly teams: List<TeamEntry> = [],
  pub readonly starts: List<StartEntry> = [],
  pub readonly sheets: List<Sheet> = [],
  pub readonly pairings: List<Pairing> = [],
  is_linked: List<List<Bool>> = [],  // Two teams are linked if they can't play at the same time.
}

pub data LeagueEntry { teams: List<Int>, starts: List<Int>, is_flexible: Bool, games_per_week: Int }

// `index` is its position in its league's list.
pub data TeamEntry { league: Int, index: Int }

pub data StartEntry {
  league: Int,
  index: Int,   // Its position in its league's list.
  begins: Int,  // This and `ends` are minutes of the week.
  ends: Int,
  is_late: Bool,
  sheets: List<Int>,
  overlaps: List<Overlap> = [],
}

pub fn StartEntry.day(self) -> Int { @begins / minutes_per_day }

// A start whose games are on the ice at the same time as another's, if they're this much later.
pub data Overlap { start: Int, weeks_later: Int }

// A game that has to be played. Its position in `pairings` is the game's number.
pub data Pairing { league: Int, first: Int, second: Int }

pub fn NumberedClub.new(leagues: [League]) -> NumberedClub {
  has_dates = leagues.any(league => league.first_day is not none)
  var club = NumberedClub { given: leagues, has_dates }
  for league in leagues { club.add_league(league) }
  for start in 0..club.starts.size {
    club.starts[start].overlaps = overlaps_of(club.starts[start], club.starts)
  }

  club.is_linked = links_between(leagues.flat_map(league => league.teams))
  club
}

fn NumberedClub.add_league(edit self, league: League) {
  first_team = @teams.size
  for index in 0..league.teams.size {
    for other in first_team..@teams.size {
      @pairings.push(Pairing { league: @leagues.size, first: other, second: @teams.size })
    }

    @teams.push(TeamEntry { league: @leagues.size, index })
  }

  var starts = List<Int>()
  for index, start in league.starts {
    if start.sheets.is_empty() { continue }
    begins = start.minute_of_week()
    ends = begins + league.minutes_at(start)
    sheets = start.sheets.map(sheet => @sheet_number(sheet))
    starts.push(@starts.size)
    @starts.push(StartEntry {
      league: @leagues.size,
      index,
      begins,
      ends,
      is_late: start.is_late,
      sheets,
    })
  }

  @leagues.push(LeagueEntry {
    teams: List.filled_by(league.teams.size, index => first_team + index),
    starts,
    is_flexible: league.is_flexible(),
    games_per_week: league.games_per_week,
  })
}

fn NumberedClub.sheet_number(edit self, sheet: Sheet) -> Int {
  if @sheets.find_where(known => known.key == sheet.key) is some(number) { return number }
  @sheets.push(sheet)
  @sheets.size - 1
}

// A game is at most a day long, so it can only reach into the next week.
fn overlaps_of(start: StartEntry, starts: [StartEntry]) -> List<Overlap> {
  var overlaps = List<Overlap>()
  for number, other in starts {
    for weeks_later in -1..=1 {
      shift = weeks_later * minutes_per_week
      if start.begins < other.ends + shift and other.begins + shift < start.ends {
        overlaps.push(Overlap { start: number, weeks_later })
      }
    }
  }

  overlaps
}

fn links_between(teams: [Team]) -> List<List<Bool>> {
  List.filled_by(teams.size, a => {
    List.filled_by(teams.size, b => a == b or teams[a].shares_player_with(teams[b]))
  })
}

pub fn NumberedClub.all_games(self) -> List<Int> { List.filled_by(@pairings.size, game => game) }

pub fn NumberedClub.flexible_leagues(self) -> List<Int> {
  List.filled_by(@leagues.size, league => league).filter(league => @leagues[league].is_flexible)
}

pub fn NumberedClub.league_of(self, game: Int) -> read LeagueEntry {
  @leagues[@pairings[game].league]
}

pub fn NumberedClub.given_team(self, team: Int) -> read Team {
  @given[@teams[team].league].teams[@teams[team].index]
}

// Says whether the games have a team or a player in common.
pub fn NumberedClub.are_linked(self, a: Pairing, b: Pairing) -> Bool {
  [a.first, a.second].any(team => @is_linked[team][b.first] or @is_linked[team][b.second])
}

pub fn NumberedClub.leagues_share_player(self, a: Int, b: Int) -> Bool {
  @leagues[a].teams.any(team => @leagues[b].teams.any(other => @is_linked[team][other]))
}
