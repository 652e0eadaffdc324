// A finished draw, and each team's counts in it.
part proofs/draw

import time { Date }
import ./calendar
import ./club { Closure, Dates, League, minutes_per_day }
import ./validity { Game }

// Only `Draw.of` makes one, so no caller can hold a draw that breaks a rule of src/validity.stet.
// src/proofs/draw.stet spells out what that guarantees, in this order: how long a game holds the
// ice, that no sheet or player is in two games at once, and that the calendar is kept.
pub type Draw {
  pub readonly leagues: List<League>,
  pub readonly games: List<Game>,
  minutes: List<Size>,      // When each game begins.
  fixed_weeks: List<Int?>,  // By league. These take long to count if there are many closures.
}
  claim validity.is_valid(@leagues, @games)
  claim validity.are_beginnings(@leagues, @games, @minutes)
  claim @fixed_weeks.size == @leagues.size
    and every index, league in @leagues { @fixed_weeks[index] == calendar.season_length(league) }

// Returns none if the games break a rule. They may come from the search, or from the organizer.
pub fn Draw.of(leagues: [League], games: [Game]) -> Draw? {
  claim (result is not none) == validity.is_valid(leagues, games)
  claim if result is some(draw) { draw.leagues == leagues and draw.games == games }

  if not validity.passes_check(leagues, games) { return none }
  minutes = try validity.beginnings(leagues, games)
  Draw { leagues, games, minutes, fixed_weeks: leagues.map(calendar.fixed_weeks) }
}

// Returns the day on which one of the draw's games starts, or none if the leagues have no dates.
pub fn Draw.date(self, game: Game) -> Date? {
  require @games.has(game)
  claim match result {
    some(date) => validity.beginning(@leagues, game) is some(begins)
      and begins
        == calendar.day_of(date) * 24 * 60 + @leagues[game.league].starts[game.start].minute
    none => @leagues[game.league].first_day is none
  }

  claim if @leagues[game.league].first_day is none { result is none }
  claim if result is some(date) {
    date.weekday() == Int(@leagues[game.league].starts[game.start].day) + 1
  }

  if @leagues[game.league].first_day is none { return none }
  index = @games.find(game) else panic("the game is in the draw")
  calendar.date_of(@minutes[index] / minutes_per_day)
}

// Returns the number of playing weeks in a league's season. A flexible one ends with its last game.
pub fn Draw.weeks(self, league: Size) -> Int {
  require league < @leagues.size
  claim every game in @games {
    if game.league == league { game.week < result }
  }

  claim match calendar.season_length(@leagues[league]) {
    some(weeks) => result == weeks
    none => result == 0 or any game in @games { game.league == league and game.week == result - 1 }
  }

  if @fixed_weeks[league] is some(weeks) { return weeks }
  last = @games.filter(game => game.league == league).max_by(game => game.week) else return 0
  Int(last.week) + 1
}

// Returns the weeks of its league's season in which a team has no game, in order.
pub fn Draw.bye_weeks(self, league: Size, team: Size) -> List<Int> {
  require league < @leagues.size, team < @leagues[league].teams.size
  claim every week: Int {
    result.has(week)
      == (0 <= week < @weeks(league) and validity.games_in_week(@games, league, team, week) == 0)
  }

  claim every i in 1..result.size { result[i - 1] < result[i] }

  var byes = List<Int>()
  for week in 0..@weeks(league) {
    if not @games.any(game => game.week == week and game.has_team(league, team)) { byes.push(week) }
  }

  byes
}

pub fn Draw.late_games(self, league: Size, team: Size) -> Int {
  require league < @leagues.size, team < @leagues[league].teams.size
  claim result == @games.count(game => {
    game.league == league
      and (game.first == team or game.second == team)
      and (@leagues[league].starts.get(game.start) is some(start) and start.is_late)
  })

  @games.count(game => game.has_team(league, team) and @leagues[league].starts[game.start].is_late)
}
