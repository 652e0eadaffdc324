import random
import ./club { Sheet }
import ./samples

data Span { begins: Int, length: Int }

// Tries every set of a sheet's games, and returns the size of the largest with no overlap.
fn most_games(games: [Span]) -> Int {
  first = games.first() else return 0
  apart = games[1..].filter(game => {
    game.begins - first.begins >= first.length or first.begins - game.begins >= game.length
  })

  max(most_games(games[1..]), 1 + most_games(apart))
}

// It's proved that the limit isn't too low. One that's too high would hide a season that's too
// short.
test "the ice's limit can be reached, in whatever order the starts are listed" (seed: u32) {
  has_lengths = each(false, true)
  var rng = random.new(seed)
  var league = samples.league("Open", 100, sheets: 0, starts: 0, weeks: none)
  league.game_minutes = rng.between(1, 6)
  league.starts = List.filled_by(rng.below(8), _ => Start {
    day: :friday,
    minute: rng.below(12),
    sheets: rng.sample([Sheet("A"), Sheet("a"), Sheet("B")], rng.below(3)),
    game_minutes: if has_lengths and rng.chance(0.6) { rng.between(1, 9) } else { none },
  })

  games = ["a", "b"].sum(key => {
    starts = league.starts.filter(start => start.sheets.any(sheet => sheet.key == key))
    most_games(starts.map(start => Span {
      begins: start.minute,
      length: start.game_minutes else league.game_minutes,
    }))
  })

  expect weekly_limit(league) == WeeklyLimit { games, cause: :ice }
}
