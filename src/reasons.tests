// A model of what blocks a game that was left over. It follows the words that the organizer reads,
// and works from the games of the best attempt, without the search's board.
import ./club { League }
import ./leftovers { Block, Leftover, Reason }
import ./model { Booking }
import ./validity { Game }

// A game of the best attempt.
data Played { league: League, sides: List<Int>, booking: Booking }

fn played(leagues: [League], game: Game) -> Played {
  league = leagues[game.league]
  (a, b) = (league.teams[game.first], league.teams[game.second])
  booking = model.booking(league, a, b, game.week, league.starts[game.start], game.sheet)
  Played { league, sides: [game.first, game.second], booking }
}

// `wanted` has a booking for each of the sheets at one start time.
fn reasons_against(
  league: League,
  sides: [Int],
  wanted: [Booking],
  attempt: [Played],
) -> Set<Reason> {
  var reasons = Set<Reason>()
  on_ice = attempt.filter(game => model.overlap(game.booking, wanted[0]))
  for team in sides.map(side => league.teams[side]) {
    that_week = attempt.count(
      game => game.booking.week == wanted[0].week and game.booking.teams.has(team.name)
    )
    if that_week >= league.games_per_week {
      _ = reasons.add(:team_is_busy(team.name))
    } else if on_ice.any(game => game.booking.teams.has(team.name)) {
      _ = reasons.add(:team_is_playing(team.name))
    }

    for game in on_ice {
      for other in game.sides.map(side => game.league.teams[side]) {
        for player in team.players {
          if other.name != team.name and model.roster(other).has(player.name.lower_ascii()) {
            _ = reasons.add(:player_is_busy(player.name, other.name, game.league.name))
          }
        }
      }
    }
  }

  holders = on_ice.filter(game => wanted.any(booking => booking.sheet == game.booking.sheet))
  if wanted.all(booking => holders.any(game => game.booking.sheet == booking.sheet)) {
    _ = reasons.add(
      :sheets_are_taken(Set.of(holders.map(game => game.league.name)).keys().sorted())
    )
  }

  reasons
}

fn expect_blocked(league: League, first: Int, second: Int, attempt: [Played], told: Leftover) {
  (a, b) = (league.teams[first], league.teams[second])
  booked = attempt.map(game => game.booking)
  var slots = 0, counts = Map<Reason, Int>()
  for week in 0..model.season(league) {
    for start in league.starts {
      wanted = model.open_sheets(league, week, start)
        .map(sheet => model.booking(league, a, b, week, start, sheet))
      if wanted.is_empty() { continue }
      slots += 1
      away = [a, b].filter(team => model.is_away(league, team, week, start))
      for team in away { counts.increment(:team_is_away(team.name)) }
      if not away.is_empty() { continue }

      // The game really is blocked all season, and no start time goes unexplained.
      expect not wanted.any(booking => model.fits(booked, booking, league.games_per_week))
      reasons = reasons_against(league, [first, second], wanted, attempt)
      expect not reasons.is_empty()
      for reason in reasons { counts.increment(reason) }
    }
  }

  expect (told.league, told.first, told.second, told.slots) == (league.name, a.name, b.name, slots)
  expect Map.of(told.blocks, block => (block.reason, block.slots)) == counts
  expect told.blocks.size == counts.size
  expect told.blocks.map(block => -block.slots).is_sorted()
}

// Expects `left` to have each game that a season with a length is missing, with the true reasons.
pub fn expect_true(leagues: [League], games: [Game], left: [Leftover]) {
  var attempt = List<Played>()
  for game in games {
    next = played(leagues, game)
    expect model.fits(attempt.map(each => each.booking), next.booking, next.league.games_per_week)
    attempt.push(next)
  }

  var missing = 0
  for league in leagues.filter(each => each.weeks is not none or each.last_day is not none) {
    for second, b in league.teams {
      for first, a in league.teams[..second] {
        if attempt.any(game => game.booking.teams == [a.name, b.name]) { continue }
        expect missing < left.size
        expect_blocked(league, first, second, attempt, left[missing])
        missing += 1
      }
    }
  }

  expect missing == left.size
}
