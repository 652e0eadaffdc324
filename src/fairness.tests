import random
import ./clubs
import ./club { League }
import ./model
import ./placing

// Tiny clubs seldom have to choose between even byes and few of them, so this checks the measure.
test "the score is the model's, however the games have moved" (seed: u32) {
  var rng = random.new(seed)
  var league = League { ..clubs.random_league("Open", 6, edit rng), weeks: 16, games_per_week: 2 }
  for edit team in league.teams { team.players.clear() }
  var board = Board([league], [16])
  expect placing.place(edit board, board.club.all_games(), 1000, edit rng).is_empty()

  var score = Score(board)
  for _ in 0..10 {
    booked = board.games().map(game => {
      (a, b) = (league.teams[game.first], league.teams[game.second])
      model.booking(league, a, b, game.week, league.starts[game.start], game.sheet)
    })

    (gaps, squares) = model.unfairness([league], booked)
    expect score.unfairness(:even_counts) == (gaps, squares, 0)
    expect score == Score(board)

    game = rng.below(board.club.pairings.size)
    board.lift(game)
    expect placing.place(edit board, [game], 1000, edit rng).is_empty()
    score.recount(board, game)
  }
}
