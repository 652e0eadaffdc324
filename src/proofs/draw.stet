// What every Draw guarantees. These follow from the rules of src/validity.stet, but each is stated
// afresh, so that a slip in a rule would show.
part of draw

// A game is on the ice for just the minutes that its start gives, or else that its league does.
pub proof fn a_game_lasts_as_long_as_it_was_given(draw: Draw, game: Game, elapsed: Int) {
  require draw.games.has(game)
  claim validity.beginning(draw.leagues, game) is some(begins)
    and validity.is_on_ice(draw.leagues, game, begins + elapsed)
      == match draw.leagues[game.league].starts[game.start].game_minutes {
        some(minutes) => 0 <= elapsed < minutes
        none => 0 <= elapsed < draw.leagues[game.league].game_minutes
      }
}

// So a short game doesn't keep the next one off the ice, however long its league's others are.
pub proof fn the_ice_is_free_after_a_game(draw: Draw, game: Game, next: Game, minutes: Int) {
  require draw.games.has(game)
  require draw.leagues[game.league].starts[game.start].game_minutes is some(own) and own == minutes
  require validity.beginning(draw.leagues, game) is some(begins)
    and validity.beginning(draw.leagues, next) is some(later)
    and begins + minutes <= later
  claim validity.can_both_be_played(draw.leagues, game, next)
}

// No sheet has two games on it in the same minute.
pub proof fn a_sheet_holds_one_game(draw: Draw, minute: Int, i: Size, j: Size) {
  require i < draw.games.size,
    j < draw.games.size,
    draw.games[i].sheet.key == draw.games[j].sheet.key
  require validity.is_on_ice(draw.leagues, draw.games[i], minute)
  require validity.is_on_ice(draw.leagues, draw.games[j], minute)
  claim i == j
}

// No player is in two games in the same minute.
pub proof fn nobody_is_due_in_two_games(draw: Draw, key: Text, minute: Int, i: Size, j: Size) {
  require i < draw.games.size, j < draw.games.size
  require every game in [draw.games[i], draw.games[j]] {
    validity.is_on_ice(draw.leagues, game, minute) and validity.plays_in(draw.leagues, game, key)
  }

  claim i == j
}

// Every game starts within its league's first and last days.
pub proof fn no_game_starts_out_of_season(draw: Draw, game: Game) {
  require draw.games.has(game)
  claim if draw.leagues[game.league].first_day is some(first) {
    draw.date(game) is some(date) and first.day_number() <= date.day_number()
  }

  claim if draw.leagues[game.league].last_day is some(last) {
    draw.date(game) is some(date) and date.day_number() <= last.day_number()
  }
}

// No minute of a game is on a sheet that's closed to its league.
pub proof fn closed_ice_is_never_used(draw: Draw, game: Game, minute: Int, closure: Closure) {
  require draw.games.has(game), validity.is_on_ice(draw.leagues, game, minute)
  require draw.leagues[game.league].closures.has(closure)
  require if closure.sheets is some(sheets) {
    any sheet in sheets { sheet.key == game.sheet.key }
  }

  claim not is_during(minute, closure.dates)
}

// No minute of a game is while either team is away.
pub proof fn no_team_plays_while_away(
  draw: Draw,
  game: Game,
  minute: Int,
  team: Size,
  dates: Dates,
) {
  require draw.games.has(game), validity.is_on_ice(draw.leagues, game, minute)
  require team == game.first or team == game.second
  require draw.leagues[game.league].teams[team].away.has(dates)
  claim not is_during(minute, dates)
}

// A week without ice for a league is nobody's bye.
pub proof fn a_week_without_ice_is_no_bye(draw: Draw, league: Size, team: Size, bye: Int) {
  require league < draw.leagues.size, team < draw.leagues[league].teams.size
  require draw.leagues[league].first_day is not none, draw.bye_weeks(league, team).has(bye)
  claim calendar.playing_weeks(draw.leagues[league]).get(bye) is some(week)
    and calendar.is_playing_week(draw.leagues[league], week)
}

spec fn is_during(minute: Int, dates: Dates) -> Bool {
  calendar.day_of(dates.first) <= minute / (24 * 60) <= calendar.day_of(dates.last)
}
