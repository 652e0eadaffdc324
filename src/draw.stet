// A finished draw, and each team's counts in it.
import time { Date }
import ./calendar
import ./club { Closure, Dates, League, minutes_per_day }
import ./validity { Game }

// Only `Draw.of` makes one, so no caller can hold a draw that breaks a rule.
pub type Draw {
  pub readonly leagues: List<League>,
  pub readonly games: List<Game>,
  minutes: List<Size>,      // When each game begins.
  fixed_weeks: List<Int?>,  // By league. These take long to count if there are many closures.
}
  claim validity.is_valid(@leagues, @games)
  claim validity.are_beginnings(@leagues, @games, @minutes)
  claim @fixed_weeks.size == @leagues.size
    and every index, league in @leagues { @fixed_weeks[index] == calendar.season_length(league) }

// Returns none if the games break a rule. They may come from the search, or from the organizer.
pub fn Draw.of(leagues: [League], games: [Game]) -> Draw? {
  claim (result is not none) == validity.is_valid(leagues, games)
  claim if result is some(draw) { draw.leagues == leagues and draw.games == games }

  if not validity.passes_check(leagues, games) { return none }
  minutes = try validity.beginnings(leagues, games)
  Draw { leagues, games, minutes, fixed_weeks: leagues.map(calendar.fixed_weeks) }
}

// Returns the day on which one of the draw's games starts, or none if the leagues have no dates.
pub fn Draw.date(self, game: Game) -> Date? {
  require @games.has(game)
  claim match result {
    some(date) => validity.beginning(@leagues, game) is some(begins)
      and begins
        == calendar.day_of(date) * 24 * 60 + @leagues[game.league].starts[game.start].minute
    none => @leagues[game.league].first_day is none
  }

  claim if @leagues[game.league].first_day is none { result is none }
  claim if result is some(date) {
    date.weekday() == Int(@leagues[game.league].starts[game.start].day) + 1
  }

  if @leagues[game.league].first_day is none { return none }
  index = @games.find(game) else panic("the game is in the draw")
  calendar.date_of(@minutes[index] / minutes_per_day)
}

// Returns the number of playing weeks in a league's season. A flexible one ends with its last game.
pub fn Draw.weeks(self, league: Size) -> Int {
  require league < @leagues.size
  claim every game in @games {
    if game.league == league { game.week < result }
  }

  claim match calendar.season_length(@leagues[league]) {
    some(weeks) => result == weeks
    none => result == 0 or any game in @games { game.league == league and game.week == result - 1 }
  }

  if @fixed_weeks[league] is some(weeks) { return weeks }
  last = @games.filter(game => game.league == league).max_by(game => game.week) else return 0
  Int(last.week) + 1
}

// Returns the weeks of its league's season in which a team has no game, in order.
pub fn Draw.bye_weeks(self, league: Size, team: Size) -> List<Int> {
  require league < @leagues.size, team < @leagues[league].teams.size
  claim every week: Int {
    result.has(week)
      == (0 <= week < @weeks(league) and validity.games_in_week(@games, league, team, week) == 0)
  }

  claim every i in 1..result.size { result[i - 1] < result[i] }

  var byes = List<Int>()
  for week in 0..@weeks(league) {
    if not @games.any(game => game.week == week and game.has_team(league, team)) { byes.push(week) }
  }

  byes
}

pub fn Draw.late_games(self, league: Size, team: Size) -> Int {
  require league < @leagues.size, team < @leagues[league].teams.size
  claim result == @games.count(game => {
    game.league == league
      and (game.first == team or game.second == team)
      and (@leagues[league].starts.get(game.start) is some(start) and start.is_late)
  })

  @games.count(game => game.has_team(league, team) and @leagues[league].starts[game.start].is_late)
}

// A game is on the ice for just the minutes that its start gives, or else that its league does.
pub proof fn a_game_lasts_as_long_as_it_was_given(draw: Draw, game: Game, elapsed: Int) {
  require draw.games.has(game)
  claim validity.beginning(draw.leagues, game) is some(begins)
    and validity.is_on_ice(draw.leagues, game, begins + elapsed)
      == match draw.leagues[game.league].starts[game.start].game_minutes {
        some(minutes) => 0 <= elapsed < minutes
        none => 0 <= elapsed < draw.leagues[game.league].game_minutes
      }
}

// The harms that a draw must never do, whichever two of its games are compared.
pub proof fn nobody_is_due_in_two_games(draw: Draw, key: Text, minute: Int, i: Size, j: Size) {
  require i < draw.games.size, j < draw.games.size
  require every game in [draw.games[i], draw.games[j]] {
    validity.is_on_ice(draw.leagues, game, minute) and validity.plays_in(draw.leagues, game, key)
  }

  claim i == j
}

pub proof fn a_sheet_holds_one_game(draw: Draw, minute: Int, i: Size, j: Size) {
  require i < draw.games.size,
    j < draw.games.size,
    draw.games[i].sheet.key == draw.games[j].sheet.key
  require validity.is_on_ice(draw.leagues, draw.games[i], minute)
  require validity.is_on_ice(draw.leagues, draw.games[j], minute)
  claim i == j
}

// The harms that the calendar rules out, for any minute of any game.
pub proof fn closed_ice_is_never_used(draw: Draw, game: Game, minute: Int, closure: Closure) {
  require draw.games.has(game), validity.is_on_ice(draw.leagues, game, minute)
  require draw.leagues[game.league].closures.has(closure)
  require if closure.sheets is some(sheets) {
    any sheet in sheets { sheet.key == game.sheet.key }
  }

  claim not is_during(minute, closure.dates)
}

pub proof fn no_team_plays_while_away(
  draw: Draw,
  game: Game,
  minute: Int,
  team: Size,
  dates: Dates,
) {
  require draw.games.has(game), validity.is_on_ice(draw.leagues, game, minute)
  require team == game.first or team == game.second
  require draw.leagues[game.league].teams[team].away.has(dates)
  claim not is_during(minute, dates)
}

spec fn is_during(minute: Int, dates: Dates) -> Bool {
  calendar.day_of(dates.first) <= minute / (24 * 60) <= calendar.day_of(dates.last)
}

pub proof fn no_game_starts_out_of_season(draw: Draw, game: Game) {
  require draw.games.has(game)
  claim if draw.leagues[game.league].first_day is some(first) {
    draw.date(game) is some(date) and first.day_number() <= date.day_number()
  }

  claim if draw.leagues[game.league].last_day is some(last) {
    draw.date(game) is some(date) and date.day_number() <= last.day_number()
  }
}

pub proof fn a_week_without_ice_is_no_bye(draw: Draw, league: Size, team: Size, bye: Int) {
  require league < draw.leagues.size, team < draw.leagues[league].teams.size
  require draw.leagues[league].first_day is not none, draw.bye_weeks(league, team).has(bye)
  claim calendar.playing_weeks(draw.leagues[league]).get(bye) is some(week)
    and calendar.is_playing_week(draw.leagues[league], week)
}

// A short game isn't kept off the ice by the length of its league's other games.
pub proof fn the_ice_is_free_after_a_game(draw: Draw, game: Game, next: Game, minutes: Int) {
  require draw.games.has(game)
  require draw.leagues[game.league].starts[game.start].game_minutes is some(own) and own == minutes
  require validity.beginning(draw.leagues, game) is some(begins)
    and validity.beginning(draw.leagues, next) is some(later)
    and begins + minutes <= later
  claim validity.can_both_be_played(draw.leagues, game, next)
}
