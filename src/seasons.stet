// Shortens the seasons that have no set length. They grow wherever games happen to be left over, so
// one league may have taken weeks that it could have shared with those that it competes with.
import random { Rng }
import ./board { Board }
import ./placing

// The board has to be full, and stays so. No league's season can be shorter than its
// `fewest_weeks`.
pub fn shorten(edit board: Board, fewest_weeks: [Int], patience: Int, edit rng: Rng) {
  for group in competing_groups(board) {
    flexible = group.filter(league => board.leagues[league].can_grow)
    earliest =
      flexible.map(league => board.end_after(league, fewest_weeks[league])).max() else continue
    shorten_group(edit board, flexible, earliest, patience, edit rng)
  }
}

// Groups the leagues that can get in each other's way, even if only through a third.
fn competing_groups(board: Board) -> List<List<Int>> {
  var groups = List<List<Int>>()
  for league in 0..board.leagues.size {
    rivals = groups.filter(group => group.any(other => board.leagues_compete(league, other)))
    groups.retain(group => not rivals.has(group))
    groups.push(rivals.flat_map(group => group) + [league])
  }

  groups
}

fn shorten_group(
  edit board: Board,
  flexible: [Int],
  earliest_end: Int,
  patience: Int,
  edit rng: Rng,
) {
  grown = ends(board)
  for week in reverse earliest_end / 7..last_end(board, flexible) / 7 {
    if not try_end(edit board, flexible, week * 7, patience, edit rng) { break }
  }

  // With dates, rivals end as early in their last week as they can.
  if board.has_dates() and flexible.size > 1 {
    monday = last_end(board, flexible)
    for end in reverse monday - 6..monday {
      if not try_end(edit board, flexible, end, patience, edit rng) { break }
    }
  }

  // That lengthened the shorter seasons, which now give back the weeks that they don't need.
  for league in flexible {
    for week in reverse grown[league] / 7..board.leagues[league].end.ceil_div(7) {
      if not try_end(edit board, [league], week * 7, patience, edit rng) { break }
    }
  }
}

// Ends each of these leagues before that day. If the games don't fit, it puts everything back.
fn try_end(edit board: Board, leagues: [Int], end: Int, patience: Int, edit rng: Rng) -> Bool {
  (old_ends, old_spots) = (ends(board), copy board.spots)
  for league in leagues { board.set_end(league, end) }
  lifted = board.all_games().filter(game => board.spots[game] is none)
  if placing.place(edit board, lifted, patience, edit rng).is_empty() { return true }

  for league in leagues { board.set_end(league, old_ends[league]) }
  board.restore(old_spots)
  false
}

fn ends(board: Board) -> List<Int> { board.leagues.map(league => league.end) }

fn last_end(board: Board, leagues: [Int]) -> Int {
  leagues.map(league => board.leagues[league].end).max() else panic("there's a league")
}
