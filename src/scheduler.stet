// The library's entry point, which turns leagues into a draw.
import random { Rng }
import ./balancing
import ./board { Board }
import ./club { League }
import ./draw { Draw }
import ./leftovers { Leftover }
import ./obstacles { Obstacle }
import ./placing
import ./seasons
import ./validity { Game }

// How long the search goes on without progress. Twice the effort is about twice as long.
pub type Effort = Int where 1 <= it <= 1_000_000

pub const default_seed = 1
pub const default_effort = 10

// The same leagues and options always give the same draw.
pub data Options { seed: Int = default_seed, effort: Effort = default_effort }

pub type NoDraw =
  | impossible(List<Obstacle>)
  | not_found(List<Leftover>)  // These games had no place in the fullest draw that was tried.

const placing_steps_per_effort = 10_000
const cutting_steps_per_effort = 1_000  // A season's last cut usually fails, and so takes them all.
const balancing_tries_per_effort = 5_000

pub fn build(leagues: [League], options: Options = Options {}) -> Draw fails NoDraw {
  claim if succeeds { result.leagues == leagues }

  // A draw is never called impossible when there is one, and no reason that's given is false.
  claim if fails :impossible(_) {
    every games: List<Game> { not validity.is_valid(leagues, games) }
  }

  claim if fails :impossible(reasons) {
    reasons.size > 0 and every reason in reasons {
      any league in leagues { obstacles.is_true_of(leagues, league, reason) }
    }
  }

  // A shared player or a lack of ice is never left for the search to give up on.
  claim if leagues.any(league => not obstacles.is_playable(league)) { fails :impossible(_) }

  found = obstacles.find(leagues)
  if not found.is_empty() {
    prove every games: List<Game> { not validity.is_valid(leagues, games) } by {
      index = leagues.find_where(league => obstacles.is_true_of(leagues, league, found[0])) else 0
      obstacles.an_obstacle_rules_out_a_draw(leagues, games, index, found[0])
    }

    fail :impossible(found)
  }

  var work = seasons.empty_board(leagues), rng = random.new(options.seed)
  patience = options.effort * placing_steps_per_effort
  place_fixed_games(edit work, patience, edit rng)
  cutting_patience = options.effort * cutting_steps_per_effort
  seasons.place_flexible_games(edit work, patience, cutting_patience, edit rng)
  balancing.balance(edit work, options.effort * balancing_tries_per_effort, edit rng)

  games = work.games()
  minutes = validity.beginnings(leagues, games) else panic("the search keeps to playing weeks")
  in_order = work.club.all_games().sorted_by(game => minutes[game]).map(game => games[game])
  Draw.of(leagues, in_order) else panic("the search placed games that break a rule")
}

fn place_fixed_games(edit work: Board, patience: Int, edit rng: Rng) {
  games = work.club.all_games().filter(game => not work.club.league_of(game).is_flexible)
  left = placing.place(edit work, games, patience, edit rng)
  if not left.is_empty() {
    fail NoDraw.not_found(left.map(game => leftovers.explain(work, game)))
  }
}
