// Two leagues are rivals if their games could be on the ice at the same time, with a sheet or a
// player in common. With dates, that depends on how long their seasons are on the board.
import ./board { Board }
import ./numbered { Overlap }

// A weekly start of one league, and one of another's that overlaps it.
data StartPair { start: Int, overlap: Overlap, has_shared_player: Bool }

// Returns the league's rivals whose seasons are flexible.
pub fn flexible_rivals(board: Board, league: Int) -> Set<Int> {
  club = board.club
  var rivals = Set<Int>()
  for start in club.leagues[league].starts {
    for overlap in club.starts[start].overlaps {
      other = club.starts[overlap.start].league
      if other == league or not club.leagues[other].is_flexible or rivals.has(other) { continue }
      pair = StartPair {
        start,
        overlap,
        has_shared_player: club.leagues_share_player(league, other),
      }

      if pair.can_clash(club.starts[start].sheets, club.starts[overlap.start].sheets)
          and calendar_allows_clash(board, league, pair) {
        _ = rivals.add(other)
      }
    }
  }

  rivals
}

// Groups the flexible leagues that are rivals, or that are linked by a chain of flexible rivals.
pub fn flexible_groups(board: Board) -> List<List<Int>> {
  var groups = List<List<Int>>()
  for league in board.club.flexible_leagues() {
    rivals = flexible_rivals(board, league)
    joined = groups.filter(group => group.any(other => rivals.has(other)))
    groups.retain(group => not joined.has(group))
    groups.push(joined.flat_map(group => group) + [league])
  }

  groups
}

// Says whether games at the two starts could get in each other's way, if they had these sheets.
fn StartPair.can_clash(self, ours: [Int], theirs: [Int]) -> Bool {
  ours.any(sheet => theirs.any(other => @has_shared_player or other == sheet))
}

// Only dates can keep two starts apart, since without them all seasons begin together and no ice is
// closed.
fn calendar_allows_clash(board: Board, league: Int, pair: StartPair) -> Bool {
  slots = board.timetable.slots
  not board.club.has_dates or board.timetable.seasons[league].weeks.any(week => {
    slots[pair.start].get(week) is some(ours)
      and slots[pair.overlap.start].get(week + pair.overlap.weeks_later) is some(theirs)
      and pair.can_clash(ours.sheets, theirs.sheets)
  })
}
