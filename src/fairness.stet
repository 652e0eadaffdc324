// Measures how unfair a full board is, and keeps that up to date as its games move.
import ./board { Board }

// `layoffs` is the sum of the squares of the lengths of the team's runs of byes.
data Load { byes: Int = 0, late: Int = 0, layoffs: Int = 0 }

pub type Score {
  loads: List<Load>,
  gaps: Int = 0,  // Grows when two teams of a league are more than one apart in byes or late games.
  squares: Int = 0,  // Of each team's counts, so it falls as they get smaller or more even.
  layoffs: Int = 0,
}

// The search takes these in order, since guarding a later one would rule out moves that an earlier
// one needs. So late games are first made few, and are then added only where that closes a gap.
pub type Goal = low_counts | even_counts | short_layoffs

pub fn Score.new(board: Board) -> Score {
  var score = Score { loads: List.filled(board.club.teams.size, Load {}) }
  for team in 0..board.club.teams.size { score.recount_team(board, team) }
  score
}

// Lower is better, and an earlier part outweighs any later one.
pub fn Score.unfairness(self, goal: Goal) -> (Int, Int, Int) {
  match goal {
    :low_counts => (0, @squares, 0)
    :even_counts => (@gaps, @squares, 0)
    :short_layoffs => (@gaps, @squares, @layoffs)
  }
}

// Call this for each game that has moved.
pub fn Score.recount(edit self, board: Board, game: Int) {
  @recount_team(board, board.club.pairings[game].first)
  @recount_team(board, board.club.pairings[game].second)
}

fn Score.recount_team(edit self, board: Board, team: Int) {
  before = @loads[team]
  after = load_of(board, team)
  @loads[team] = after
  @layoffs += after.layoffs - before.layoffs
  if after.byes == before.byes and after.late == before.late { return }

  @squares += after.squares() - before.squares()
  for other in board.club.leagues[board.club.teams[team].league].teams {
    if other != team {
      @gaps += after.gap_to(@loads[other]) - before.gap_to(@loads[other])
    }
  }
}

fn Load.squares(self) -> Int { @byes * @byes + @late * @late }

// Counts that differ by one are taken as even, because a total seldom divides exactly.
fn Load.gap_to(self, other: Load) -> Int {
  [@byes - other.byes, @late - other.late].sum(difference => max(difference.abs() - 1, 0).pow(2))
}

fn Load.add_layoff(edit self, byes: Int) {
  @byes += byes
  @layoffs += byes * byes
}

fn load_of(board: Board, team: Int) -> Load {
  season = board.timetable.seasons[board.club.teams[team].league]
  var load = Load {}, counted_weeks = 0
  for week, games in board.team_games[team] {
    if games.is_empty() { continue }
    load.late += games.count(game => board.club.starts[board.spot_of(game).start].is_late)
    load.add_layoff(season.weeks_before[week] - counted_weeks)
    counted_weeks = season.weeks_before[week] + 1
  }

  load.add_layoff(season.weeks.size - counted_weeks)
  load
}
