// Finds a spot for every game. A waiting game takes the spot where it evicts the least, and the
// games that it evicts wait their turn. A game's price rises each time that it's evicted, which
// steers the search away from going in circles.
import random { Rng }
import ./board { Board, Opening }
import ./lowest { Lowest }

// Now and then a game takes a spot at random, in case its cheap ones all lead back to where it was.
// Doing so more often undoes the progress of a large league.
const steps_per_random_move = 1000

// Games whose season has a fixed length come first, since more weeks can be found for the others.
type Waiting { fixed: List<Int> = [], flexible: List<Int> = [] }

fn Waiting.add(edit self, board: Board, game: Int) {
  if board.league_of(game).can_grow { @flexible.push(game) } else { @fixed.push(game) }
}

fn Waiting.next(edit self, edit rng: Rng) -> Int? {
  edit games = if @fixed.is_empty() { @flexible } else { @fixed }
  if games.is_empty() { none } else { games.swap_remove(rng.below(games.size)) }
}

fn Waiting.sizes(self) -> (Int, Int) { (@fixed.size, @flexible.size) }

// Places the games, and returns those that are left over, none of which has a free spot. It gives
// up after `patience` steps without progress, and goes back to the fullest board that it saw. If
// none of `games` has a fixed season, then none of those that are left over has.
pub fn place(edit board: Board, games: [Int], patience: Int, edit rng: Rng) -> List<Int> {
  ruled_out = games.filter(game => not board.can_ever_play(game))
  playable = games.filter(game => board.can_ever_play(game))
  var waiting = Waiting {}
  for game in fill_free_spots(edit board, playable, edit rng) { waiting.add(board, game) }

  var prices = List.filled(board.pairings.size, 1)
  var best_spots = copy board.spots, best_waiting = copy waiting, stalled = 0
  while stalled < patience {
    game = waiting.next(edit rng) else break
    slots = if rng.below(steps_per_random_move) == 0 { 1 } else { board.slot_count(game) }
    opening = cheapest_opening(board, game, slots, prices, edit rng)
    for other in opening.evicted {
      board.lift(other)
      prices[other] += 1
      waiting.add(board, other)
    }

    board.place(game, opening.spot)
    stalled += 1
    if waiting.sizes() < best_waiting.sizes() {
      (best_spots, best_waiting, stalled) = (board.spots, waiting, 0)
    }
  }

  board.restore(best_spots)
  blocked = fill_free_spots(edit board, best_waiting.fixed + best_waiting.flexible, edit rng)
  (blocked + ruled_out).sorted()
}

// Places each game that needn't evict another, and returns the rest.
fn fill_free_spots(edit board: Board, games: [Int], edit rng: Rng) -> List<Int> {
  prices = List.filled(board.pairings.size, 1)
  var shuffled = copy games, rest = List<Int>()
  rng.shuffle(edit shuffled)
  for game in shuffled {
    opening = cheapest_opening(board, game, board.slot_count(game), prices, edit rng)
    if opening.evicted.is_empty() { board.place(game, opening.spot) } else { rest.push(game) }
  }

  rest
}

// Compares up to this many of the slots that the calendar allows the game, beginning with a random
// one.
fn cheapest_opening(board: Board, game: Int, slots: Int, prices: [Int], edit rng: Rng) -> Opening {
  (weeks, starts) = (board.league_of(game).weeks, board.league_of(game).starts)
  slot_count = board.slot_count(game)
  offset = rng.below(slot_count)
  var lowest = Lowest(), best: Opening? = none, compared = 0, step = 0
  while step < slot_count {
    slot = (offset + step) % slot_count
    (week, start) = (weeks[slot / starts.size], starts[slot % starts.size])

    // Most weeks cost too much at any start, and a league may have dozens of starts.
    if not lowest.could_take(board.least_price(game, week, prices)) {
      step += starts.size - slot % starts.size
      continue
    }

    step += 1
    if not board.can_play(game, week, start) { continue }
    opening = board.opening(game, week, start, prices, edit rng)
    if opening.evicted.is_empty() { return opening }
    if lowest.offer(opening.price, edit rng) { best = opening }
    compared += 1
    if compared == slots { break }
  }

  best else panic("a game that's searched has a slot")
}
