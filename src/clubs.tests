// Draws tiny clubs at random, for the tests that compare the library with src/model.tests.
import random { Rng }
import time { Date }
import ./club { Closure, Dates, Day, League, Player, SeasonWeeks, Sheet, Start, Team }
import ./obstacles

// Some of these overlap, some just touch, and the last runs into the next week.
const times: List<(Day, Int)> = [(:monday, 0), (:monday, 1), (:monday, 2), (:sunday, 23)]

pub fn random_league(name: Str, team_count: Size, edit rng: Rng) -> League {
  var teams = List.filled_by(team_count, team => Team { name: "{name} {team}" })
  for player in ["Ann", "Bo"] {
    if rng.chance(0.7) { teams[rng.below(team_count)].players.push(Player(player)) }
  }

  if rng.chance(0.05) { teams[0].players.push(Player("Bo")) }
  starts = rng.sample(times, rng.between(1, 2)).map(((day, hour)) => Start {
    day,
    minute: hour * 60,
    sheets: rng.sample<Text>(["A", "B"], rng.between(1, 2)).map(sheet => Sheet(sheet)),
    is_late: rng.chance(0.5),
  })

  League {
    name,
    teams,
    starts,
    game_minutes: 60 * rng.between(1, 2),
    weeks: min(3, rng.between(1, 6)),
    games_per_week: rng.between(1, 2),
  }
}

// Its games start on the hour and last whole hours, so that many of them just touch.
pub fn on_the_hour(seed: Int) -> List<League> {
  var rng = random.new(seed)
  if rng.chance(0.3) { return [random_league("Open", 4, edit rng)] }
  [random_league("Open", 3, edit rng), random_league("Mixed", rng.between(2, 3), edit rng)]
}

// Moves times by a minute, so that games which touched now just overlap or just miss. It also adds
// what else a caller may give: a game that lasts all day, a start with no sheet, another spelling.
pub fn roughened(take leagues: List<League>, seed: Int) -> List<League> {
  var rng = random.stream(seed, 1)
  for edit league in leagues {
    league.game_minutes += rng.between(-1, 1)
    if rng.chance(0.05) { league.game_minutes = 24 * 60 }
    for edit start in league.starts {
      start.minute = max(0, start.minute + rng.between(-1, 1))
      if rng.chance(0.05) { start.sheets.clear() }
      if rng.chance(0.1) { start.sheets.push(Sheet("a")) }
      if rng.chance(0.5) {
        start.sheets = start.sheets.map(sheet => Sheet(sheet.name.lower_ascii()))
      }
    }

    for edit team in league.teams {
      if rng.chance(0.5) {
        team.players = team.players.map(player => Player(player.name.upper_ascii()))
      }
    }
  }

  leagues
}

pub fn to_the_minute(seed: Int) -> List<League> { roughened(on_the_hour(seed), seed) }

// Three leagues are rivals for the ice, and each season is only just long enough by itself.
pub fn crowded(seed: Int) -> List<League> {
  var rng = random.new(seed)
  drawn = ["Open", "Mixed", "Night"].map(name => random_league(name, rng.between(2, 5), edit rng))
  roughened(drawn, seed).map(league => {
    weeks: SeasonWeeks = (obstacles.fewest_weeks(league) else 1) + rng.below(2)
    League { ..league, weeks: if rng.chance(0.9) { weeks } else { none } }
  })
}

// These are near the end of 2027, when tiny clubs' seasons are. Most are a Sunday or a Monday.
fn random_date(weeks: Int, edit rng: Rng) -> Date {
  monday = Date.of(2027, 12, 13) else panic("it exists")
  monday.plus_days(7 * rng.below(weeks) + [0, 0, -1, -1, 1, 3][rng.below(6)])
    else panic("it exists")
}

fn random_dates(edit rng: Rng) -> Dates {
  first = random_date(5, edit rng)
  Dates { first, last: first.plus_days([0, 0, 1, 6, 8][rng.below(5)]) else panic("it exists") }
}

fn random_closure(edit rng: Rng) -> Closure {
  dates = random_dates(edit rng)
  if rng.chance(0.5) { return Closure { dates } }
  Closure { dates, sheets: [Sheet(if rng.chance(0.5) { "A" } else { "b" })] }
}

// Gives each league its own first day, and adds closures and absences. Some `weeks` become a last
// day.
pub fn dated(take leagues: List<League>, seed: Int) -> List<League> {
  var rng = random.stream(seed, 2)
  for_everyone = List.filled_by(rng.below(3), _ => random_closure(edit rng))
  for edit league in leagues {
    first_day = random_date(3, edit rng)
    league.first_day = first_day
    league.closures = for_everyone + List.filled_by(rng.below(2), _ => random_closure(edit rng))
    for edit team in league.teams {
      if rng.chance(0.3) {
        team.away = List.filled_by(rng.between(1, 2), _ => random_dates(edit rng))
      }
    }

    if league.weeks is some(weeks) and rng.chance(0.4) {
      league.last_day = first_day.plus_days(7 * weeks + rng.between(-1, 1)) else panic("it exists")
      league.weeks = none
    }
  }

  leagues
}

// Half of these are on the hour.
pub fn with_dates(seed: Int) -> List<League> {
  dated(if seed % 2 == 0 { on_the_hour(seed) } else { to_the_minute(seed) }, seed)
}

// Gives most starts a length of their own, so that a long game may outlast one that starts later.
// Some leagues get a third start, which may repeat another's time, as a caller's may.
pub fn with_lengths(take leagues: List<League>, seed: Int) -> List<League> {
  var rng = random.stream(seed, 3)
  for edit league in leagues {
    if league.teams.size < 4 and rng.chance(0.3) {
      (day, hour) = times[rng.below(times.size)]
      league.starts.push(Start { ..league.starts[0], day, minute: hour * 60 })
    }

    for edit start in league.starts {
      if rng.chance(0.7) {
        start.game_minutes = [1, 59, 60, 60, 61, 120, 121, 180, 24 * 60][rng.below(9)]
      }
    }
  }

  leagues
}

// Each league has three starts on the same sheet, so that it's their lengths that decide what fits.
pub fn on_one_sheet(seed: Int) -> List<League> {
  var rng = random.stream(seed, 4), leagues = on_the_hour(seed)
  for edit league in leagues {
    league.starts = rng.sample(times, 3).map(((day, hour)) => {
      Start { day, minute: hour * 60, sheets: [Sheet("A")], is_late: rng.chance(0.5) }
    })
  }

  leagues
}

// Three leagues have no length, and often aren't rivals. A fourth has no week to spare, and may get
// in the way of any of them. Half of these clubs have dates.
pub fn around_a_fixed_league(seed: Int, most_teams: Int) -> List<League> {
  var rng = random.stream(seed, 5)
  var leagues = ["Open", "Mixed", "Night"].map(name => {
    on_nights(name, rng.between(2, most_teams), nights: rng.between(1, 2), edit rng)
  })

  fixed = on_nights("Fixed", rng.between(2, 3), nights: rng.between(2, 4), edit rng)
  leagues.push(League { ..fixed, weeks: fixed.game_count() })
  if seed % 2 == 0 { leagues } else { dated(leagues, seed) }
}

// Its starts are all at one time of day, and mostly on the same sheet.
fn on_nights(name: Str, team_count: Size, nights: Size, edit rng: Rng) -> League {
  starts = rng.sample(Day.all[..4], nights).map(day => Start {
    day,
    minute: 18 * 60,
    sheets: [Sheet(if rng.chance(0.9) { "A" } else { "B" })],
    is_late: rng.chance(0.5),
  })

  var teams = List.filled_by(team_count, team => Team { name: "{name} {team}" })
  if rng.chance(0.5) { teams[0].players.push(Player("Ann")) }
  League { name, teams, starts, game_minutes: 120 }
}
