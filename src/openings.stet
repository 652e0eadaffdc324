// Prices the ways to fit a game on the board, by the games that would have to leave for it.
import random { Rng }
import ./board { Board, Spot }
import ./lowest

// A spot for a game, the games that would have to leave for it, and the sum of their prices.
pub data Opening { spot: Spot, evicted: List<Int>, price: Int }

// Returns the cheapest way to fit a lifted game in at this week and start, where `prices` has the
// price of evicting each game, which is at least 1. Ties are broken at random. The calendar has to
// allow the game then.
pub fn at(board: Board, game: Int, week: Int, start: Int, prices: [Int], edit rng: Rng) -> Opening {
  pairing = board.club.pairings[game]
  games_per_week = board.club.league_of(game).games_per_week

  // A game with a team or a player in common has to leave. Any other only holds its sheet.
  var evicted = List<Int>(), sheet_prices = List.filled(board.club.sheets.size, 0)
  board.each_overlapping(week, start, other => {
    if board.club.are_linked(pairing, board.club.pairings[other]) {
      evicted.push(other)
    } else {
      sheet_prices[board.spot_of(other).sheet] += prices[other]
    }
  })

  // A team whose week is still full loses a game at another time.
  for team in [pairing.first, pairing.second] {
    games = board.team_games[team][week]
    if games.count(other => not evicted.has(other)) < games_per_week { continue }

    // There's usually no choice, and then it's much quicker not to make a list.
    if games.size == 1 {
      evicted.push(games[0])
    } else {
      staying = games.filter(other => not evicted.has(other))
      evicted.push(lowest.pick(staying, other => prices[other], edit rng))
    }
  }

  sheet =
    lowest.pick(board.timetable.slots[start][week].sheets, each => sheet_prices[each], edit rng)
  if sheet_prices[sheet] > 0 {
    board.each_overlapping(week, start, other => {
      if board.spot_of(other).sheet == sheet { evicted.push_unique(other) }
    })
  }

  Opening { spot: Spot { week, start, sheet }, price: evicted.sum(other => prices[other]), evicted }
}

// No opening for a lifted game in that week costs less than this, since a team that has all its
// games for the week has to lose one.
pub fn least_price(board: Board, game: Int, week: Int, prices: [Int]) -> Int {
  [board.club.pairings[game].first, board.club.pairings[game].second].sum(team => {
    games = board.team_games[team][week]
    if games.size < board.club.league_of(game).games_per_week { return 0 }
    prices[games.min_by(other => prices[other]) else panic("a week allows a game")]
  })
}
