// Two leagues are rivals if their games could be on the ice at the same time, with a sheet or a
// player in common. With dates, that depends on how long their seasons are on the board.
import ./board { Board }
import ./numbered { NumberedClub, Overlap }

// A weekly start of one league that overlaps one of another's, with a sheet or a player in common.
data Clash { start: Int, overlap: Overlap, has_shared_player: Bool }

pub fn are_rivals(board: Board, a: Int, b: Int) -> Bool {
  weekly_clashes(board.club, a, b).any(clash => comes_up(board, a, clash))
}

// Groups the flexible leagues that are rivals, or that are linked by a chain of flexible rivals.
pub fn flexible_groups(board: Board) -> List<List<Int>> {
  var groups = List<List<Int>>()
  for league in board.club.flexible_leagues() {
    joined = groups.filter(group => group.any(other => are_rivals(board, league, other)))
    groups.retain(group => not joined.has(group))
    groups.push(joined.flat_map(group => group) + [league])
  }

  groups
}

fn weekly_clashes(club: NumberedClub, a: Int, b: Int) -> List<Clash> {
  has_shared_player = club.leagues_share_player(a, b)
  var clashes = List<Clash>()
  for start in club.leagues[a].starts {
    for overlap in club.starts[start].overlaps {
      if not club.leagues[b].starts.has(overlap.start) { continue }
      clash = Clash { start, overlap, has_shared_player }
      if clash.holds_on(club.starts[start].sheets, club.starts[overlap.start].sheets) {
        clashes.push(clash)
      }
    }
  }

  clashes
}

// Says whether games at the two starts could get in each other's way, if they had these sheets.
fn Clash.holds_on(self, ours: [Int], theirs: [Int]) -> Bool {
  ours.any(sheet => theirs.any(other => @has_shared_player or other == sheet))
}

// Says whether the calendar lets one of the league's clashes happen. Only dates can keep it from
// doing so, since without them all seasons begin together and no ice is closed.
fn comes_up(board: Board, league: Int, clash: Clash) -> Bool {
  if not board.club.has_dates() { return true }
  slots = board.timetable.slots
  board.timetable.seasons[league].weeks.any(week => {
    slots[clash.start].get(week) is some(ours)
      and slots[clash.overlap.start].get(week + clash.overlap.weeks_later) is some(theirs)
      and clash.holds_on(ours.sheets, theirs.sheets)
  })
}
