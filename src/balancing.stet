// Evens out the byes and late games of a full board. Each try moves one game, and then finds spots
// for the games that it displaced. It's kept if they all found one and the draw is no less fair.
import random { Rng }
import ./board { Board, Spot }
import ./fairness { Goal, Score }
import ./lowest { Lowest }
import ./openings { Opening }

// A game that a try has lifted, and where it was.
data Move { game: Int, from: Spot }

// This is the price of a game that a try has already moved. No other set of games costs as much.
const pinned = 1 << 32

// Stops once `patience` tries in a row have gained nothing.
pub fn balance(edit board: Board, patience: Int, edit rng: Rng) {
  if board.club.pairings.is_empty() { return }

  for goal in Goal.all { improve(edit board, goal, patience, edit rng) }
}

fn improve(edit board: Board, goal: Goal, patience: Int, edit rng: Rng) {
  var score = Score(board)
  var prices = List.filled(board.club.pairings.size, 1), moves = List<Move>(), stalled = 0
  while stalled < patience {
    stalled += 1
    moves.clear()
    is_full = try_moves(edit board, edit moves, edit prices, edit rng)
    for move in moves { prices[move.game] = 1 }
    if not is_full {
      undo(edit board, moves)
      continue
    }

    before = score.unfairness(goal)
    for move in moves { score.recount(board, move.game) }
    after = score.unfairness(goal)
    if after < before { stalled = 0 }
    if after > before {
      undo(edit board, moves)
      for move in moves { score.recount(board, move.game) }
    }
  }
}

// Sends a random game to a random slot. The games that it displaces move within the week that it
// left and the week that it went to, and each moves only once. Returns false if one has no spot.
fn try_moves(edit board: Board, edit moves: List<Move>, edit prices: [Int], edit rng: Rng) -> Bool {
  game = rng.below(board.club.pairings.size)
  from = board.spot_of(game)
  season = board.season_of(game)
  week = if rng.chance(0.5) { from.week } else { season.weeks[rng.below(season.weeks.size)] }
  start = rng.choice(board.club.league_of(game).starts) else panic("a placed game has a start")
  if not board.can_play(game, week, start) { return false }

  var weeks: List<Int> = if week == from.week { [week] } else { [from.week, week] }
  moves.push(Move { game, from })
  board.lift(game)

  var opening = openings.at(board, game, week, start, prices, edit rng), done = 0
  loop {
    for other in opening.evicted {
      moves.push(Move { game: other, from: board.spot_of(other) })

      // A game that runs past Sunday midnight displaces games of another week, which joins in.
      weeks.push_unique(board.spot_of(other).week)
      board.lift(other)
    }

    board.place(moves[done].game, opening.spot)
    prices[moves[done].game] = pinned
    done += 1
    if done == moves.size { return true }
    opening = gentlest_opening(board, moves[done], weeks, prices, edit rng) else return false
  }
}

// Displaces the fewest games, and then prefers to keep a late game late or an early one early.
fn gentlest_opening(
  board: Board,
  move: Move,
  weeks: [Int],
  prices: [Int],
  edit rng: Rng,
) -> Opening? {
  league = board.club.league_of(move.game)
  was_late = board.club.starts[move.from.start].is_late
  var lowest = Lowest(), best: Opening? = none
  for week in weeks {
    for start in league.starts {
      if not board.can_play(move.game, week, start) { continue }
      opening = openings.at(board, move.game, week, start, prices, edit rng)
      price = 2 * opening.price + Int(board.club.starts[start].is_late != was_late)
      if opening.price < pinned and lowest.offer(price, edit rng) { best = opening }
    }
  }

  best
}

fn undo(edit board: Board, moves: [Move]) {
  for move in moves {
    if board.spots[move.game] is not none { board.lift(move.game) }
    board.place(move.game, move.from)
  }
}
