import random
import ./club { Sheet }
import ./samples

// Tries every set of a sheet's start times, and returns the size of the largest with no overlap.
fn most_games(minutes: [Int], length: Int) -> Int {
  first = minutes.first() else return 0
  apart = minutes[1..].filter(minute => (minute - first).abs() >= length)
  max(most_games(minutes[1..], length), 1 + most_games(apart, length))
}

// It's proved that the limit isn't too low. One that's too high would hide a season that's too
// short.
test "the ice's limit can be reached, in whatever order the starts are listed" (seed: u32) {
  var rng = random.new(seed)
  var league = samples.league("Open", 100, sheets: 0, starts: 0, weeks: none)
  league.game_minutes = rng.between(1, 6)
  league.starts = List.filled_by(rng.below(8), _ => Start {
    day: :friday,
    minute: rng.below(12),
    sheets: rng.sample([Sheet("A"), Sheet("a"), Sheet("B")], rng.below(3)),
  })

  games = ["a", "b"].sum(key => {
    starts = league.starts.filter(start => start.sheets.any(sheet => sheet.key == key))
    most_games(starts.map(start => Int(start.minute)), league.game_minutes)
  })

  expect weekly_limit(league) == WeeklyLimit { games, cause: :ice }
}
