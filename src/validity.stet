// The rules of a valid draw, and the check that applies them. Nothing here depends on the search.
import ./calendar
import ./club { League, Sheet, Team, minutes_per_week }

// `league` is a position in the list of leagues, and the teams and `start` are positions in that
// league's lists. Either team may be `first`. `week` counts its own league's playing weeks, from 0.
pub data Game { league: Size, first: Size, second: Size, week: u32, start: Size, sheet: Sheet }

pub fn Game.has_team(self, league: Int, team: Int) -> Bool {
  @league == league and (@first == team or @second == team)
}

// Returns the minute of the calendar at which the game begins, or none if its league has no such
// week or start.
pub spec fn beginning(leagues: [League], game: Game) -> Int? {
  league = try leagues.get(game.league)
  start = try league.starts.get(game.start)
  if league.first_day is none { return calendar.minute_in(game.week, start) }
  calendar.minute_in(try calendar.playing_weeks(league).get(game.week), start)
}

// The game is between two teams of a league, at one of its start times, on a sheet that it has
// then, and within its season.
pub spec fn is_offered(leagues: [League], game: Game) -> Bool {
  league = leagues.get(game.league) else return false
  start = league.starts.get(game.start) else return false
  game.first < league.teams.size
    and game.second < league.teams.size
    and game.first != game.second
    and (any sheet in start.sheets { sheet.key == game.sheet.key })
    and (if league.weeks is some(weeks) { game.week < weeks })
    and beginning(leagues, game) is not none
}

pub spec fn keeps_to_the_calendar(leagues: [League], game: Game) -> Bool {
  league = leagues.get(game.league) else return false
  start = league.starts.get(game.start) else return false
  first = league.teams.get(game.first) else return false
  second = league.teams.get(game.second) else return false
  begins = beginning(leagues, game) else return false
  calendar.is_open(league, start, begins, game.sheet.key)
    and not calendar.is_away(league, start, begins, first)
    and not calendar.is_away(league, start, begins, second)
}

// A league without a first day can't be compared with dates, whether they're its own or another's.
pub spec fn lacks_first_day(leagues: [League], league: League) -> Bool {
  league.first_day is none and any other in leagues {
    other.first_day is not none
      or other.last_day is not none
      or other.closures.size > 0
      or any team in other.teams { team.away.size > 0 }
  }
}

pub spec fn involves(game: Game, league: Int, team: Int) -> Bool {
  game.league == league and (game.first == team or game.second == team)
}

pub spec fn meetings(games: [Game], league: Int, first: Int, second: Int) -> Int {
  games.count(game => {
    game.league == league
      and ((game.first == first and game.second == second)
        or (game.first == second and game.second == first))
  })
}

pub spec fn games_in_week(games: [Game], league: Int, team: Int, week: Int) -> Int {
  games.count(game => game.week == week and involves(game, league, team))
}

// Says whether the game is being played in that minute of the calendar.
pub spec fn is_on_ice(leagues: [League], game: Game, minute: Int) -> Bool {
  league = leagues.get(game.league) else return false
  start = league.starts.get(game.start) else return false
  begins = beginning(leagues, game) else return false
  begins <= minute < begins + calendar.game_length(league, start)
}

pub spec fn is_on_roster(leagues: [League], league_index: Int, team_index: Int, key: Text) -> Bool {
  league = leagues.get(league_index) else return false
  team = league.teams.get(team_index) else return false
  any player in team.players { player.key == key }
}

pub spec fn plays_in(leagues: [League], game: Game, key: Text) -> Bool {
  is_on_roster(leagues, game.league, game.first, key)
    or is_on_roster(leagues, game.league, game.second, key)
}

// Two games that are on the ice in the same minute have no sheet, team or player in common.
pub spec fn can_both_be_played(leagues: [League], a: Game, b: Game) -> Bool {
  every minute: Int {
    if is_on_ice(leagues, a, minute) and is_on_ice(leagues, b, minute) {
      a.sheet.key != b.sheet.key
        and not involves(b, a.league, a.first)
        and not involves(b, a.league, a.second)
        and every key: Text {
          not (plays_in(leagues, a, key) and plays_in(leagues, b, key))
        }
    }
  }
}

pub spec fn has_nobody_on_both_sides(leagues: [League], game: Game) -> Bool {
  every key: Text {
    not (is_on_roster(leagues, game.league, game.first, key)
      and is_on_roster(leagues, game.league, game.second, key))
  }
}

pub spec fn is_round_robin(leagues: [League], games: [Game]) -> Bool {
  every index, league in leagues {
    every second in 0..league.teams.size {
      every first in 0..second { meetings(games, index, first, second) == 1 }
    }
  }
}

pub spec fn is_within_weekly_limit(leagues: [League], games: [Game], game: Game) -> Bool {
  league = leagues.get(game.league) else return false
  games_in_week(games, game.league, game.first, game.week) <= league.games_per_week
    and games_in_week(games, game.league, game.second, game.week) <= league.games_per_week
}

pub spec fn is_valid(leagues: [League], games: [Game]) -> Bool {
  (every league in leagues { not lacks_first_day(leagues, league) })
    and (every game in games { is_offered(leagues, game) })
    and (every game in games { keeps_to_the_calendar(leagues, game) })
    and is_round_robin(leagues, games)
    and (every game in games { is_within_weekly_limit(leagues, games, game) })
    and (every game in games { has_nobody_on_both_sides(leagues, game) })
    and (every i in 0..games.size {
      every j in 0..i { can_both_be_played(leagues, games[i], games[j]) }
    })
}

// Says whether the games are a valid draw. Its time grows with the square of their number.
pub fn passes_check(leagues: [League], games: [Game]) -> Bool {
  claim result == is_valid(leagues, games)

  minutes = beginnings(leagues, games) else return false
  (leagues.all(league => league.first_day is not none) or not leagues.any(each => each.has_dates()))
    and games.all(game => check_offered(leagues, game))
    and check_calendar(leagues, games, minutes)
    and check_round_robin(leagues, games)
    and games.all(game => check_weekly_limit(leagues, games, game))
    and games.all(game => check_sides(leagues, game))
    and check_clashes(leagues, games, minutes)
}

pub spec fn are_beginnings(leagues: [League], games: [Game], minutes: [Size]) -> Bool {
  minutes.size == games.size and every i in 0..games.size {
    beginning(leagues, games[i]) is some(begins) and begins == minutes[i]
  }
}

// Returns the minute at which each game begins, or none if one has no such league, week or start.
pub fn beginnings(leagues: [League], games: [Game]) -> List<Size>? {
  claim match result {
    some(minutes) => are_beginnings(leagues, games, minutes)
    none => any game in games { beginning(leagues, game) is none }
  }

  count = Int(games.max_by(game => game.week)?.week else 0) + 1
  weeks = leagues.map(league => {
    calendar.first_playing_weeks(league, if league.first_day is none { 0 } else { count })
  })

  var minutes = List<Size>()
  for game in games {
    league = try leagues.get(game.league)
    start = try league.starts.get(game.start)
    week = if league.first_day is none {
      Int(game.week)
    } else {
      try weeks[game.league].get(game.week)
    }

    minutes.push(week * minutes_per_week + start.minute_of_week())
  }

  minutes
}

fn check_offered(leagues: [League], game: Game) -> Bool {
  proved require beginning(leagues, game) is not none
  claim result == is_offered(leagues, game)

  league = leagues.get(game.league) else return false
  start = league.starts.get(game.start) else return false
  if league.weeks is some(weeks) and game.week >= weeks { return false }
  max(game.first, game.second) < league.teams.size
    and game.first != game.second
    and start.sheets.any(sheet => sheet.key == game.sheet.key)
}

fn check_calendar(leagues: [League], games: [Game], minutes: [Size]) -> Bool {
  proved require every game in games { is_offered(leagues, game) }
  proved require are_beginnings(leagues, games, minutes)
  claim result == every game in games { keeps_to_the_calendar(leagues, game) }

  for index, game in games {
    (league, begins) = (leagues[game.league], minutes[index])
    start = league.starts[game.start]
    if not calendar.check_open(league, start, begins, game.sheet.key)
        or calendar.check_away(league, start, begins, league.teams[game.first])
        or calendar.check_away(league, start, begins, league.teams[game.second]) {
      return false
    }
  }

  true
}

fn check_round_robin(leagues: [League], games: [Game]) -> Bool {
  claim result == is_round_robin(leagues, games)

  for index, league in leagues {
    for second in 0..league.teams.size {
      for first in 0..second {
        if count_meetings(games, index, first, second) != 1 { return false }
      }
    }
  }

  true
}

fn count_meetings(games: [Game], league: Int, first: Int, second: Int) -> Int {
  proved require first != second
  claim result == meetings(games, league, first, second)

  games.count(game => game.has_team(league, first) and game.has_team(league, second))
}

fn check_weekly_limit(leagues: [League], games: [Game], game: Game) -> Bool {
  claim result == is_within_weekly_limit(leagues, games, game)

  league = leagues.get(game.league) else return false
  count_in_week(games, game.league, game.first, game.week) <= league.games_per_week
    and count_in_week(games, game.league, game.second, game.week) <= league.games_per_week
}

fn count_in_week(games: [Game], league: Int, team: Int, week: Int) -> Int {
  claim result == games_in_week(games, league, team, week)

  games.count(game => game.week == week and game.has_team(league, team))
}

fn check_sides(leagues: [League], game: Game) -> Bool {
  proved require is_offered(leagues, game)
  claim result == has_nobody_on_both_sides(leagues, game)

  not share_player(leagues, game.league, game.first, game.league, game.second)
}

fn check_clashes(leagues: [League], games: [Game], minutes: [Size]) -> Bool {
  proved require every game in games { is_offered(leagues, game) }
  proved require are_beginnings(leagues, games, minutes)
  claim result == every i in 0..games.size {
    every j in 0..i { can_both_be_played(leagues, games[i], games[j]) }
  }

  for i in 0..games.size {
    for j in 0..i {
      if clash(leagues, games[i], minutes[i], games[j], minutes[j]) { return false }
    }
  }

  true
}

fn clash(leagues: [League], a: Game, a_begins: Size, b: Game, b_begins: Size) -> Bool {
  proved require is_offered(leagues, a), is_offered(leagues, b)
  proved require beginning(leagues, a) == a_begins, beginning(leagues, b) == b_begins
  claim result == not can_both_be_played(leagues, a, b)

  later = max(a_begins, b_begins)
  if later >= a_begins + length_of(leagues, a) { return false }
  if later >= b_begins + length_of(leagues, b) { return false }

  prove is_on_ice(leagues, a, later) and is_on_ice(leagues, b, later)
  a.sheet.key == b.sheet.key
    or b.has_team(a.league, a.first)
    or b.has_team(a.league, a.second)
    or share_player(leagues, a.league, a.first, b.league, b.first)
    or share_player(leagues, a.league, a.first, b.league, b.second)
    or share_player(leagues, a.league, a.second, b.league, b.first)
    or share_player(leagues, a.league, a.second, b.league, b.second)
}

fn length_of(leagues: [League], game: Game) -> Int {
  league = leagues[game.league]
  league.minutes_at(league.starts[game.start])
}

fn share_player(leagues: [League], league_a: Size, a: Size, league_b: Size, b: Size) -> Bool {
  claim result == any key: Text {
    is_on_roster(leagues, league_a, a, key) and is_on_roster(leagues, league_b, b, key)
  }

  for player in leagues[league_a].teams[a].players {
    prove is_on_roster(leagues, league_a, a, player.key)
    if leagues[league_b].teams[b].has_player(player.key) { return true }
  }

  false
}

// Returns the minute at which the game begins. For many games with dates, `beginnings` is faster.
pub fn Game.begins(self, leagues: [League]) -> Int {
  minutes = beginnings(leagues, [self]) else panic("the game's league has its week and its start")
  minutes[0]
}
