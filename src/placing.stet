// Finds a spot for every game. A waiting game takes the spot where it evicts the least, and the
// games that it evicts wait their turn. A game's price rises each time that it's evicted, which
// steers the search away from going in circles.
import random { Rng }
import ./board { Board }
import ./lowest { Lowest }
import ./openings { Opening }

// Now and then a game takes a spot at random, in case its cheap ones all lead back to where it was.
// Doing so more often undoes the progress of a large league.
const steps_per_random_move = 1000

// Games whose season has a fixed length come first, since more weeks can be found for the others.
type Waiting { fixed: List<Int> = [], flexible: List<Int> = [] }

fn Waiting.add(edit self, board: Board, game: Int) {
  if board.club.league_of(game).is_flexible { @flexible.push(game) } else { @fixed.push(game) }
}

fn Waiting.next(edit self, edit rng: Rng) -> Int? {
  edit games = if @fixed.is_empty() { @flexible } else { @fixed }
  if games.is_empty() { none } else { games.swap_remove(rng.below(games.size)) }
}

fn Waiting.sizes(self) -> (Int, Int) { (@fixed.size, @flexible.size) }

// Places the games, and returns those that are left over, none of which has a free spot. It gives
// up after `patience` steps without progress, and goes back to the fullest board that it saw. If
// none of `games` has a fixed season, then none of those that are left over has.
pub fn place(edit board: Board, games: [Int], patience: Int, edit rng: Rng) -> List<Int> {
  ruled_out = games.filter(game => not board.can_ever_play(game))
  playable = games.filter(game => board.can_ever_play(game))
  var waiting = Waiting {}
  for game in fill_free_spots(edit board, playable, edit rng) { waiting.add(board, game) }

  var prices = List.filled(board.club.pairings.size, 1)
  var best_spots = copy board.spots, best_waiting = copy waiting, stalled = 0
  while stalled < patience {
    game = waiting.next(edit rng) else break
    opening = if rng.below(steps_per_random_move) == 0 {
      random_opening(board, game, prices, edit rng)
    } else {
      cheapest_opening(board, game, prices, edit rng)
    }

    for other in opening.evicted {
      board.lift(other)
      prices[other] += 1
      waiting.add(board, other)
    }

    board.place(game, opening.spot)
    stalled += 1
    if waiting.sizes() < best_waiting.sizes() {
      (best_spots, best_waiting, stalled) = (board.spots, waiting, 0)
    }
  }

  board.restore(best_spots)
  blocked = fill_free_spots(edit board, best_waiting.fixed + best_waiting.flexible, edit rng)
  (blocked + ruled_out).sorted()
}

// Places each game that needn't evict another, and returns the rest.
fn fill_free_spots(edit board: Board, games: [Int], edit rng: Rng) -> List<Int> {
  prices = List.filled(board.club.pairings.size, 1)
  var shuffled = copy games, rest = List<Int>()
  rng.shuffle(edit shuffled)
  for game in shuffled {
    opening = cheapest_opening(board, game, prices, edit rng)
    if opening.evicted.is_empty() { board.place(game, opening.spot) } else { rest.push(game) }
  }

  rest
}

// Returns the first free opening that it comes to, or else the one that evicts the least.
fn cheapest_opening(board: Board, game: Int, prices: [Int], edit rng: Rng) -> Opening {
  var lowest = Lowest(), best: Opening? = none
  for (week, starts) in Tour(board, game, edit rng) {
    least_price = openings.least_price(board, game, week, prices)
    for start in starts {
      // Most weeks cost too much at any start, and a league may have dozens of starts.
      if not lowest.could_take(least_price) { break }
      if not board.can_play(game, week, start) { continue }
      opening = openings.at(board, game, week, start, prices, edit rng)
      if opening.evicted.is_empty() { return opening }
      if lowest.offer(opening.price, edit rng) { best = opening }
    }
  }

  best else panic("a game that's searched has a slot")
}

// Returns the first opening that the calendar allows from a random slot on, whatever it costs.
fn random_opening(board: Board, game: Int, prices: [Int], edit rng: Rng) -> Opening {
  for (week, starts) in Tour(board, game, edit rng) {
    start = starts.first_where(each => board.can_play(game, week, each)) else continue
    return openings.at(board, game, week, start, prices, edit rng)
  }

  panic("a game that's searched has a slot")
}

// Goes once around the slots of a game's season, a week at a time, beginning with a random one. So
// it ends in the week where it began, with the starts that it passed over.
type Tour { weeks: [Int], starts: [Int], first_week: Int, first_start: Int, weeks_done: Int = 0 }

fn Tour.new(board: Board, game: Int, edit rng: Rng) -> Tour {
  (weeks, starts) = (board.season_of(game).weeks[..], board.club.league_of(game).starts[..])
  slot = rng.below(weeks.size * starts.size)
  Tour { weeks, starts, first_week: slot / starts.size, first_start: slot % starts.size }
}

Tour is Iterator {
  fn next(edit self) -> (Int, [Int])? {
    if @weeks_done > @weeks.size { return none }
    week = @weeks[(@first_week + @weeks_done) % @weeks.size]
    from = if @weeks_done == 0 { @first_start } else { 0 }
    until = if @weeks_done == @weeks.size { @first_start } else { @starts.size }
    @weeks_done += 1
    (week, @starts[from..until])
  }
}
