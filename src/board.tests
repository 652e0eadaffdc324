import ./club_file
import ./clubs
import ./placing

// Games 0, 1 and 2 are Rocks v Brooms, Rocks v Hacks and Brooms v Hacks. Game 3 is Bats v Owls.
fn sample_board() -> Board {
  leagues = club_file.parse("""
    sheets: A, B
    league: Open
      game length: 2:00
      start: Mon 0:30
      start: Tue 18:00
      team: Rocks: Ann
      team: Brooms
      team: Hacks
    league: Night
      game length: 2:00
      start: Mon 1:00
      start: Sun 23:00 on A
      team: Bats
      team: Owls: Ann
    """)
  Board(leagues, [3, 2])
}

fn opening_for(board: Board, game: Int, week: Int, start: Int) -> Opening {
  var rng = random.new(1)
  board.opening(game, week, start, [10, 20, 30, 40], edit rng)
}

test "a game evicts one that shares a player with it, on any sheet" {
  var board = sample_board()
  board.place(0, Spot { week: 0, start: 0, sheet: 0 })
  expect opening_for(board, 3, week: 0, start: 2).evicted == [0]
  expect opening_for(board, 3, week: 1, start: 2).evicted == []
}

test "a game evicts its team's other game of the week" {
  var board = sample_board()
  board.place(0, Spot { week: 0, start: 0, sheet: 0 })
  expect opening_for(board, 2, week: 0, start: 1).price == 10
  board.lift(0)
  expect opening_for(board, 2, week: 0, start: 1).price == 0
}

test "a game takes a free sheet, or else evicts the game on it, even in the next week" {
  var board = sample_board()
  board.place(2, Spot { week: 1, start: 0, sheet: 0 })
  expect opening_for(board, 3, week: 1, start: 2)
    == Opening { spot: Spot { week: 1, start: 2, sheet: 1 }, evicted: [], price: 0 }
  expect opening_for(board, 3, week: 0, start: 3)
    == Opening { spot: Spot { week: 0, start: 3, sheet: 0 }, evicted: [2], price: 30 }
}

test "placed games are given in their own league's terms" {
  var board = sample_board()
  board.place(3, Spot { week: 1, start: 3, sheet: 0 })
  expect board.games()
    == [Game { league: 1, first: 0, second: 1, week: 1, start: 1, sheet: club.Sheet("A") }]
}

test "a season that's cut short loses only the games in its last weeks" {
  var board = sample_board()
  for game in 0..3 { board.place(game, Spot { week: game, start: 1, sheet: 0 }) }
  board.place(3, Spot { week: 1, start: 2, sheet: 0 })
  board.set_weeks(0, 1)
  board.set_weeks(0, 3)
  expect board.spots.map(spot => spot is not none) == [true, false, false, true]
  expect opening_for(board, 1, week: 2, start: 1).evicted == []
}

test "no opening in a week costs less than its least price" (seed: u32) {
  var rng = random.new(seed)
  leagues = clubs.with_lengths(clubs.crowded(seed), seed)
  var board = Board(leagues, [3, 3, 3])
  _ = placing.place(edit board, board.club.all_games(), 100, edit rng)
  prices = board.club.pairings.map(_ => rng.between(1, 9))
  game = rng.below(board.club.pairings.size)
  if board.spots[game] is not none { board.lift(game) }
  for week in board.season_of(game).weeks {
    for start in board.club.league_of(game).starts {
      opening = board.opening(game, week, start, prices, edit rng)
      expect board.least_price(game, week, prices) <= opening.price
    }
  }
}
