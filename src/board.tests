import random
import ./club { Sheet }
import ./club_file
import ./openings

// Games 0, 1 and 2 are Rocks v Brooms, Rocks v Hacks and Brooms v Hacks. Game 3 is Bats v Owls.
pub fn sample_board() -> Board {
  leagues = club_file.parse("""
    sheets: A, B
    league: Open
      game length: 2:00
      start: Mon 0:30
      start: Tue 18:00
      team: Rocks: Ann
      team: Brooms
      team: Hacks
    league: Night
      game length: 2:00
      start: Mon 1:00
      start: Sun 23:00 on A
      team: Bats
      team: Owls: Ann
    """)
  Board(leagues, [3, 2])
}

test "placed games are given in their own league's terms" {
  var board = sample_board()
  board.place(3, Spot { week: 1, start: 3, sheet: 0 })
  expect board.games()
    == [Game { league: 1, first: 0, second: 1, week: 1, start: 1, sheet: club.Sheet("A") }]
}

test "a season that's cut short loses only the games in its last weeks" {
  var board = sample_board()
  for game in 0..3 { board.place(game, Spot { week: game, start: 1, sheet: 0 }) }
  board.place(3, Spot { week: 1, start: 2, sheet: 0 })
  board.set_weeks(0, 1)
  board.set_weeks(0, 3)
  expect board.spots.map(spot => spot is not none) == [true, false, false, true]

  var rng = random.new(1)
  expect openings.at(board, 1, week: 2, start: 1, prices: [1, 1, 1, 1], edit rng).evicted == []
}
