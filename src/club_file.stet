// Reads leagues from the organizer's file. README.md describes its format.
import unicode
import ./club { Day, GameMinutes, GamesPerWeek, League, MinuteOfDay, Player, SeasonWeeks, Sheet }
import ./club { Start, Team, name_key }

// `line` counts from 1. It's none for a mistake in the file as a whole.
pub data Mistake { line: Int?, message: Text }

// A line of the form `key: value`.
data Line { number: Int, key: Text, value: Text }

fn Line.mistake(self, message: Str) -> Mistake { Mistake { line: @number, message } }

pub fn parse(text: Str) -> List<League> {
  // The first section is about the club, and each `league` line begins another.
  var sections: List<List<Line>> = [[]]
  for line in take split_lines(text) {
    if line.key == "league" { sections.push([]) }
    sections[sections.size - 1].push(line)
  }

  sheets = parse_sheets(sections[0])
  var leagues = List<League>()
  for section in sections[1..] {
    league = parse_league(section[0], section[1..], sheets)
    if leagues.any(other => is_same_name(other.name, league.name)) {
      fail section[0].mistake("there's already a league named {league.name}")
    }

    leagues.push(league)
  }

  if leagues.is_empty() {
    fail Mistake { line: none, message: "there's no `league` line" }
  }

  leagues
}

fn split_lines(text: Str) -> List<Line> {
  var lines = List<Line>()
  for index, raw in text.trim_prefix("\u{feff}").lines() {
    number = index + 1
    content = unicode.trim(raw)

    // An editor may show these as two lines, and the second would be lost in a comment or a name.
    if content.chars.any(
      char => char is '\r' | '\u{b}' | '\u{c}' | '\u{85}' | '\u{2028}' | '\u{2029}'
    ) {
      fail Mistake { line: number, message: "a line has to end with LF or CR LF" }
    }

    if content.is_empty() or content.starts_with("#") { continue }
    (key, some(value)) = content.cut(':')
      else fail Mistake { line: number, message: "expected a line such as `league: Open`" }
    words = unicode.words(key).map(name_key)
    lines.push(Line { number, key: words.join(" "), value: unicode.trim(value) })
  }

  lines
}

fn parse_sheets(lines: [Line]) -> List<Sheet> {
  line = lines.first() else fail Mistake { line: none, message: "it has to begin with `sheets`" }
  if line.key != "sheets" {
    fail line.mistake("expected `sheets`, as in `sheets: A, B, C`")
  }

  if lines.get(1) is some(extra) {
    fail extra.mistake("expected `league`, as in `league: Open`")
  }

  // Sheets may be numbered, as in `#1, #2`. Otherwise a comment's words would become more sheets.
  names = parse_names(line, line.value)
  if names.any(name => name.has('#')) and not names.all(name => name.has('#')) {
    fail line.mistake("a comment needs a line of its own")
  }

  names.map(name => Sheet(name))
}

fn parse_league(heading: Line, lines: [Line], sheets: [Sheet]) -> League {
  name = parse_name(heading, heading.value)
  var teams = List<Team>(), starts = List<Start>(), settings = Set<Text>()
  var length: GameMinutes? = none, weeks: SeasonWeeks? = none, games_per_week: GamesPerWeek = 1
  for line in lines {
    is_setting = line.key is not "team" | "start"
    if is_setting and not settings.add(line.key) { fail line.mistake("`{line.key}` is repeated") }
    match line.key[..] {
      "team" => teams.push(parse_team(line, teams))
      "start" => starts.push(parse_start(line, sheets, starts))
      "game length" => length = parse_length(line)
      "weeks" => weeks = parse_count(line)
      "games per week" => games_per_week = parse_count(line)
      else => fail line.mistake("expected team, start, game length, weeks or games per week")
    }
  }

  game_minutes = length else fail heading.mistake("{name} has no `game length`")
  League { name, teams, starts, game_minutes, weeks, games_per_week }
}

// Reads "Rocks: Ann Lee, Bo Chen". The roster may be left out.
fn parse_team(line: Line, earlier: [Team]) -> Team {
  (title, roster) = line.value.cut(':')
  name = parse_name(line, title)
  if earlier.any(team => is_same_name(team.name, name)) {
    fail line.mistake("this league already has a team named {name}")
  }

  // Without its colon, a roster would pass for a name, and its players' clashes would be missed.
  if roster is none and name.has(',') { fail line.mistake("expected `:` after the team's name") }
  names = roster else ""
  if names.is_empty() { return Team { name } }
  if names.has(':') {
    fail line.mistake("a team's or a player's name can't contain `:`")
  }

  // A comment would otherwise turn the last player into someone else, or be read as the roster.
  if names.has('#') or title.contains("# ") {
    fail line.mistake("a comment needs a line of its own")
  }

  // Two players who were read as one would match nobody on another team.
  if has_other_separator(names) { fail line.mistake("expected `,` between the players") }
  Team { name, players: parse_names(line, names).map(player => Player(player)) }
}

// NFKC turns full-width punctuation into ASCII, except for the ideographic comma.
fn has_other_separator(roster: Str) -> Bool {
  roster.split(',').any(name => {
    unicode.nfkc(name).chars.any(char => char is ',' | ';' | '&' | '/' | '+' | '|' | '\u{3001}')
      or unicode.words(name).any(word => is_same_name(word, "and"))
  })
}

// Reads "Tue 20:45 late on A, B". Without `on`, the start has all of the club's sheets.
fn parse_start(line: Line, club_sheets: [Sheet], earlier: [Start]) -> Start {
  usage = line.mistake("expected a start such as `Tue 18:30` or `Tue 20:45 late on A, B`")
  words = line.value.words().list()
  [day_word, time_word, ..] = words else fail usage
  day = parse_day(day_word) else fail usage
  minute = MinuteOfDay.of(parse_minutes(time_word) else fail usage) else fail usage
  if earlier.any(start => start.day == day and start.minute == minute) {
    fail line.mistake("this league already has that start")
  }

  is_late = words.size > 2 and is_same_name(words[2], "late")
  rest = words[if is_late { 3 } else { 2 }..]
  if rest.is_empty() { return Start { day, minute, sheets: club_sheets, is_late } }
  if not is_same_name(rest[0], "on") { fail usage }

  var sheets = List<Sheet>()
  for name in parse_names(line, rest[1..].join(" ")) {
    sheet = club_sheets.first_where(known => known.key == name_key(name))
      else fail line.mistake("the club has no sheet named {name}")
    sheets.push(sheet)
  }

  Start { day, minute, sheets, is_late }
}

fn parse_day(word: Str) -> Day? {
  key = word.lower_ascii()
  if key.size < 3 { return none }
  Day.all.first_where(day => day.name.starts_with(key))
}

// Reads hours and minutes, such as "2:15".
fn parse_minutes(text: Str) -> Int? {
  (hour_digits, some(minute_digits)) = text.cut(':') else return none
  hours = try hour_digits.parse_digits(10)
  minutes = try minute_digits.parse_digits(10)
  if hours > 24 or minutes > 59 or minute_digits.size != 2 { return none }
  Int(hours) * 60 + Int(minutes)
}

fn parse_length(line: Line) -> GameMinutes {
  usage = line.mistake("expected hours and minutes from 0:01 to 24:00, such as 2:15")
  GameMinutes.of(parse_minutes(line.value) else fail usage) else fail usage
}

fn parse_count(line: Line) -> Int {
  if line.value.to_int() is some(count) and 1 <= count <= 1000 { return count }
  fail line.mistake("expected a number from 1 to 1000")
}

// Reads a list with commas between its names, which all have to differ.
fn parse_names(line: Line, text: Str) -> List<Text> {
  var names = List<Text>(), keys = Set<Text>()
  for piece in text.split(',') {
    name = parse_name(line, piece)
    if not keys.add(name_key(name)) { fail line.mistake("{name} is listed twice") }
    names.push(name)
  }

  names
}

fn parse_name(line: Line, text: Str) -> Text {
  name = unicode.trim(text)
  if name_key(name).is_empty() { fail line.mistake("a name is missing") }
  name
}

fn is_same_name(a: Str, b: Str) -> Bool { name_key(a) == name_key(b) }
