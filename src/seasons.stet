// Shortens the seasons that have no set length. They grow wherever games happen to be left over, so
// one league may have taken weeks that it could have shared with those that it competes with.
import random { Rng }
import ./board { Board }
import ./placing

// The board has to be full, and stays so. No league's season can be shorter than its
// `fewest_weeks`.
pub fn shorten(edit board: Board, fewest_weeks: [Int], patience: Int, edit rng: Rng) {
  for group in competing_groups(board) {
    flexible = group.filter(league => board.leagues[league].can_grow)
    fewest = flexible.map(league => fewest_weeks[league]).max() else continue
    shorten_group(edit board, flexible, fewest, patience, edit rng)
  }
}

// Groups the leagues that can get in each other's way, even if only through a third.
fn competing_groups(board: Board) -> List<List<Int>> {
  var groups = List<List<Int>>()
  for league in 0..board.leagues.size {
    rivals = groups.filter(group => group.any(other => board.leagues_compete(league, other)))
    groups.retain(group => not rivals.has(group))
    groups.push(rivals.flat_map(group => group) + [league])
  }

  groups
}

fn shorten_group(
  edit board: Board,
  flexible: [Int],
  fewest_weeks: Int,
  patience: Int,
  edit rng: Rng,
) {
  grown = lengths(board)
  longest = flexible.map(league => grown[league]).max() else return
  for weeks in reverse fewest_weeks..longest {
    if not try_length(edit board, flexible, weeks, patience, edit rng) { break }
  }

  // That lengthened the shorter seasons, which now give back the weeks that they don't need.
  for league in flexible {
    for weeks in reverse grown[league]..board.leagues[league].weeks.size {
      if not try_length(edit board, [league], weeks, patience, edit rng) { break }
    }
  }
}

// Gives each of these leagues that many weeks. If the games don't fit, it puts everything back.
fn try_length(edit board: Board, leagues: [Int], weeks: Int, patience: Int, edit rng: Rng) -> Bool {
  (old_lengths, old_spots) = (lengths(board), copy board.spots)
  for league in leagues { board.set_weeks(league, weeks) }
  lifted = board.all_games().filter(game => board.spots[game] is none)
  if placing.place(edit board, lifted, patience, edit rng).is_empty() { return true }

  for league in leagues { board.set_weeks(league, old_lengths[league]) }
  board.restore(old_spots)
  false
}

fn lengths(board: Board) -> List<Int> { board.leagues.map(league => Int(league.weeks.size)) }
