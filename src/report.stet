// Writes a draw, or the reasons that there's none, as text for the organizer.
import printf
import unicode
import ./club { League }
import ./draw { Draw }
import ./leftovers { Leftover, Reason }
import ./obstacles { Obstacle, Shortfall }
import ./scheduler { NoDraw }
import ./validity { Game }

// A league's leftover games tend to have the same causes, so a few of them tell the story.
const leftovers_shown_per_league = 3

pub fn describe(built: Draw) -> Text {
  var sections = List<Text>()
  for index, league in built.leagues {
    size = "{league.teams.size.with_noun("team")}, {built.weeks(index).with_noun("week")}"
    sections.push(lines(["{league.name}: {size}"]))
    sections.push(games_table(built, index))
    sections.push(counts_table(built, index))
  }

  if shared_players_table(built.leagues) is some(shared) { sections.push(shared) }
  sections.join("\n")
}

// The columns of a league's games, in order.
table Column | title: Str {
  week       | "Week"
  date       | "Date"
  day        | "Day"
  start      | "Start"
  sheet      | "Sheet"
  game       | "Game"
}

fn games_table(built: Draw, index: Size) -> Text {
  league = built.leagues[index]
  columns = Column.all.filter(column => column is not :date or league.first_day is not none)
  games = built.games.filter(game => game.league == index)
  in_order = games.sorted_by(game => {
    (game.week, league.starts[game.start].minute_of_week(), sheet_position(league, game))
  })

  var rows: List<List<Text>> = [columns.map(column => "{column.title}")]
  for game in in_order { rows.push(columns.map(column => cell(built, game, column))) }
  unicode.format_table(rows, [:right])
}

fn cell(built: Draw, game: Game, column: Column) -> Text {
  league = built.leagues[game.league]
  start = league.starts[game.start]
  match column {
    :week => "{Int(game.week) + 1}"
    :date => "{built.date(game) else panic("the league has a first day")}"
    :day => start.day.title
    :start => {
      time = "{(start.minute / 60).zero_pad(2)}:{(start.minute % 60).zero_pad(2)}"
      if start.is_late { "{time} late" } else { time }
    }
    :sheet => game.sheet.name
    :game => "{league.teams[game.first].name} v {league.teams[game.second].name}"
  }
}

fn sheet_position(league: League, game: Game) -> Int {
  league.starts[game.start].sheets.find_where(sheet => sheet.key == game.sheet.key)
    else panic("a draw uses its starts' sheets")
}

fn counts_table(built: Draw, league: Size) -> Text {
  var rows: List<List<Text>> = [["Team", "Late games", "Byes", "Bye weeks"]]
  for index, team in built.leagues[league].teams {
    byes = built.bye_weeks(league, index)
    weeks = byes.map(week => "{week + 1}").join(", ")
    rows.push([team.name, "{built.late_games(league, index)}", "{byes.size}", weeks])
  }

  unicode.format_table(rows, [:left, :right, :right])
}

// A misspelled name counts as another person, and this is where the organizer can notice that.
fn shared_players_table(leagues: [League]) -> Text? {
  var names = Map<Text, Text>(), teams = Map<Text, List<Text>>()
  for league in leagues {
    for team in league.teams {
      for player in team.players {
        _ = names.get_or_insert(player.key, player.name)
        teams.get_or_insert(player.key, []).push_unique("{team.name} ({league.name})")
      }
    }
  }

  var rows: List<List<Text>> = [["Shared player", "Teams"]]
  for key, theirs in teams {
    if theirs.size > 1 { rows.push([names[key], theirs.join(", ")]) }
  }

  if rows.size == 1 { none } else { unicode.format_table(rows, []) }
}

pub fn explain(failure: NoDraw) -> Text {
  match failure {
    :impossible(found) =>
      lines(["No draw is possible."] + found.map(each => explain_obstacle(each)))
    :not_found(left) => lines(explain_leftovers(left))
  }
}

fn explain_obstacle(obstacle: Obstacle) -> Text {
  match obstacle {
    :opponents_share_player(league, first, second, player) =>
      "{league}: {first} and {second} have to meet, but {player} plays for both."
    :no_ice(league) => "{league}: there's no start time with a sheet to play on."
    :season_too_short(league, shortfall) if shortfall.has_no_open_ice() =>
      "{league}: it has no playing weeks, "
        + "as it has no start with open ice within its first and last days."
    :season_too_short(league, shortfall) => "{league}: {explain_shortfall(shortfall)}"
    :no_first_day(league) => "{league}: it needs a first day, as the club has dates."
  }
}

fn explain_shortfall(shortfall: Shortfall) -> Text {
  cause = match shortfall.limit.cause {
    :ice => "its sheets and start times hold"
    :teams => "its teams can play"
  }

  "its {shortfall.games} games need at least {shortfall.fewest_weeks} weeks, and it has "
    + "{shortfall.weeks}, as {cause} only {shortfall.limit.games.with_noun("game")} a week."
}

fn explain_leftovers(left: [Leftover]) -> List<Text> {
  var out: List<Text> = [
    "No draw was found. The best attempt had no place for {left.size.with_noun("game")}.",
  ]
  for league, games in left.group_by(game => game.league) {
    for game in games.first_items(leftovers_shown_per_league) {
      times = game.slots.with_noun("start time")
      out.push("{league}: {game.first} v {game.second} is blocked all season ({times}):")
      for block in game.blocks {
        out.push("  at {block.slots}, {explain_reason(block.reason)}")
      }
    }

    hidden = games.size - leftovers_shown_per_league
    if hidden > 0 {
      out.push("{league}: {hidden.with_noun("more game")} had no place.")
    }
  }

  out + ["More weeks, start times or sheets may help, and so may more effort or another seed."]
}

fn explain_reason(reason: Reason) -> Text {
  match reason {
    :player_is_busy(player, team, league) => "{player} is playing for {team} ({league})"
    :sheets_are_taken(leagues) => "every sheet is taken, by {leagues.join(" and ")}"
    :team_is_busy(team) => "{team} is already playing that week"
    :team_is_playing(team) => "{team} is playing another game then"
    :team_is_away(team) => "{team} is away"
  }
}

// Names come from a file, so they mustn't be able to control the terminal.
fn lines(texts: [Text]) -> Text {
  texts.map(text => "{printf.replace_control_chars(text)}\n").join("")
}
