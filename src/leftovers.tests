import ./board { Spot }
import ./club_file

test "a team whose next game is just after Sunday midnight isn't said to be playing that week" {
  leagues = club_file.parse("""
    sheets: A, B
    league: Open
      game length: 2:00
      start: Mon 0:30
      start: Sun 23:00
      team: Rocks
      team: Brooms
      team: Hacks
    """)

  // Rocks play Brooms on the second Monday, which blocks the first Sunday for Rocks v Hacks.
  var board = Board(leagues, [2])
  board.place(0, Spot { week: 1, start: 0, sheet: 0 })
  expect explain(leagues, board, 1).blocks == [
    Block { reason: :team_is_busy("Rocks"), slots: 2 },
    Block { reason: :team_is_playing("Rocks"), slots: 1 },
  ]
}
