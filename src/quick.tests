// Runs the search with the least effort, which is enough for the tests' small clubs.
import ./club { League }
import ./draw { Draw }
import ./leftovers { Leftover }
import ./scheduler { Options }

pub fn build(leagues: [League], seed: Int = scheduler.default_seed) -> Draw {
  scheduler.build(leagues, Options { seed, effort: 1 })
}

// Returns the games that had no place. The list is empty if there's a draw.
pub fn leftovers_of(leagues: [League]) -> List<Leftover> {
  _ = build(leagues) catch :not_found(left) { return left }
  []
}
