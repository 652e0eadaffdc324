import ./board { sample_board }
import ./clubs
import ./placing

fn opening_for(board: Board, game: Int, week: Int, start: Int) -> Opening {
  var rng = random.new(1)
  at(board, game, week, start, [10, 20, 30, 40], edit rng)
}

test "a game evicts one that shares a player with it, on any sheet" {
  var board = sample_board()
  board.place(0, Spot { week: 0, start: 0, sheet: 0 })
  expect opening_for(board, 3, week: 0, start: 2).evicted == [0]
  expect opening_for(board, 3, week: 1, start: 2).evicted == []
}

test "a game evicts its team's other game of the week" {
  var board = sample_board()
  board.place(0, Spot { week: 0, start: 0, sheet: 0 })
  expect opening_for(board, 2, week: 0, start: 1).price == 10
  board.lift(0)
  expect opening_for(board, 2, week: 0, start: 1).price == 0
}

test "a game takes a free sheet, or else evicts the game on it, even in the next week" {
  var board = sample_board()
  board.place(2, Spot { week: 1, start: 0, sheet: 0 })
  expect opening_for(board, 3, week: 1, start: 2)
    == Opening { spot: Spot { week: 1, start: 2, sheet: 1 }, evicted: [], price: 0 }
  expect opening_for(board, 3, week: 0, start: 3)
    == Opening { spot: Spot { week: 0, start: 3, sheet: 0 }, evicted: [2], price: 30 }
}

test "no opening in a week costs less than its least price" (seed: u32) {
  var rng = random.new(seed)
  leagues = clubs.with_lengths(clubs.crowded(seed), seed)
  var board = Board(leagues, [3, 3, 3])
  _ = placing.place(edit board, board.club.all_games(), 100, edit rng)
  prices = board.club.pairings.map(_ => rng.between(1, 9))
  game = rng.below(board.club.pairings.size)
  if board.spots[game] is not none { board.lift(game) }
  for week in board.season_of(game).weeks {
    for start in board.club.league_of(game).starts {
      opening = at(board, game, week, start, prices, edit rng)
      expect least_price(board, game, week, prices) <= opening.price
    }
  }
}
