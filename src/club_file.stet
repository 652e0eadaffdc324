// Reads leagues from the organizer's file. README.md describes its format.
import time { Date }
import unicode
import ./club { Day, GameMinutes, GamesPerWeek, League, MinuteOfDay, Player, SeasonWeeks, Sheet }
import ./club { Closure, ClubDate, Dates, Start, Team, name_key }

// `line` counts from 1. It's none for a mistake in the file as a whole.
pub data Mistake { line: Int?, message: Text }

// A line of the form `key: value`.
data Line { number: Int, is_indented: Bool, key: Text, value: Text }

fn Line.mistake(self, message: Str) -> Mistake { Mistake { line: @number, message } }

const max_days_apart = 1000

// What the whole file gives to each league. `span` is from its earliest date so far to its latest.
data Club {
  sheets: List<Sheet>,
  has_dates: Bool,
  closures: List<Closure> = [],
  span: Dates? = none,
}

pub fn parse(text: Str) -> List<League> {
  // The first section is about the club, and each `league` line begins another.
  var sections: List<List<Line>> = [[]]
  for line in take split_lines(text) {
    if line.key == "league" { sections.push([]) }
    sections[sections.size - 1].push(line)
  }

  has_dates = sections.any(
    section => section.any(line => line.key is "first day" | "last day" | "closed" | "away")
  )
  var club = Club { sheets: parse_sheets(sections[0]), has_dates }
  for line in sections[0][1..] {
    closure = parse_closure(line, edit club)
    club.closures.push(closure)
  }

  var leagues = List<League>()
  for section in sections[1..] {
    league = parse_league(section[0], section[1..], edit club)
    if leagues.any(other => is_same_name(other.name, league.name)) {
      fail section[0].mistake("there's already a league named {league.name}")
    }

    leagues.push(league)
  }

  if leagues.is_empty() {
    fail Mistake { line: none, message: "there's no `league` line" }
  }

  leagues
}

fn split_lines(text: Str) -> List<Line> {
  var lines = List<Line>()
  for index, raw in text.trim_prefix("\u{feff}").lines() {
    number = index + 1
    content = unicode.trim(raw)

    // An editor may show these as two lines, and the second would be lost in a comment or a name.
    if content.chars.any(
      char => char is '\r' | '\u{b}' | '\u{c}' | '\u{85}' | '\u{2028}' | '\u{2029}'
    ) {
      fail Mistake { line: number, message: "a line has to end with LF or CR LF" }
    }

    if content.is_empty() or content.starts_with("#") { continue }
    (key, some(value)) = content.cut(':')
      else fail Mistake { line: number, message: "expected a line such as `league: Open`" }
    words = unicode.words(key).map(name_key)
    is_indented = not raw.starts_with(content)
    lines.push(Line { number, is_indented, key: words.join(" "), value: unicode.trim(value) })
  }

  lines
}

fn parse_sheets(lines: [Line]) -> List<Sheet> {
  line = lines.first() else fail Mistake { line: none, message: "it has to begin with `sheets`" }
  if line.key != "sheets" {
    fail line.mistake("expected `sheets`, as in `sheets: A, B, C`")
  }

  if lines[1..].first_where(other => other.key != "closed") is some(extra) {
    fail extra.mistake("expected `league`, as in `league: Open`")
  }

  // Sheets may be numbered, as in `#1, #2`. Otherwise a comment's words would become more sheets.
  names = parse_names(line, line.value)
  if names.any(name => name.has('#')) and not names.all(name => name.has('#')) {
    fail line.mistake("a comment needs a line of its own")
  }

  names.map(name => Sheet(name))
}

fn parse_league(heading: Line, lines: [Line], edit club: Club) -> League {
  name = parse_name(heading, heading.value)
  var teams = List<Team>(), starts = List<Start>(), settings = Set<Text>()
  var length: GameMinutes? = none, weeks: SeasonWeeks? = none, games_per_week: GamesPerWeek = 1
  var first_day: ClubDate? = none, last_day: ClubDate? = none
  var closures = copy club.closures, absences = List<Absence>()
  var has_indents = heading.is_indented
  for line in lines {
    // Such a line may have been meant for the whole club.
    if line.key == "closed" and has_indents and not line.is_indented {
      fail line.mistake("`closed` isn't indented, so move it above the first league, or indent it")
    }

    if line.is_indented { has_indents = true }
    is_setting = line.key is not "team" | "start" | "closed" | "away"
    if is_setting and not settings.add(line.key) { fail line.mistake("`{line.key}` is repeated") }
    match line.key[..] {
      "team" => teams.push(parse_team(line, teams))
      "start" => starts.push(parse_start(line, club.sheets, starts))
      "game length" => length = parse_length(line, line.value)
      "weeks" => weeks = parse_count(line)
      "games per week" => games_per_week = parse_count(line)
      "first day" => first_day = parse_date(line, line.value, edit club)
      "last day" => last_day = parse_date(line, line.value, edit club)
      "closed" => closures.push(parse_closure(line, edit club))
      "away" => absences.push(parse_absence(line, edit club))
      else => {
        others = if club.has_dates { "first day, last day, closed, away, " } else { "" }
        fail line.mistake("expected team, start, game length, {others}weeks or games per week")
      }
    }

    if weeks is not none and last_day is not none {
      fail line.mistake("a league can't have both `weeks` and `last day`")
    }
  }

  for absence in absences {
    edit team = teams.first_where(known => is_same_name(known.name, absence.team))
      else fail absence.line.mistake("this league has no team named {absence.team}")
    team.away.push(absence.dates)
  }

  if first_day is some(first) and last_day is some(last) and last < first {
    line = lines.first_where(each => each.key == "last day") else panic("it was read from one")
    fail line.mistake("the last day is before the first day")
  }

  game_minutes = length else fail heading.mistake("{name} has no `game length`")
  if club.has_dates and first_day is none {
    fail heading.mistake("{name} has no `first day`, which every league needs in a file with dates")
  }

  League { name, teams, starts, game_minutes, weeks, games_per_week, first_day, last_day, closures }
}

// Its team may be listed later.
data Absence { line: Line, team: Text, dates: Dates }

// Reads "Rocks: 2027-12-14", or "Rocks: 2027-12-14 to 2027-12-21".
fn parse_absence(line: Line, edit club: Club) -> Absence {
  usage = line.mistake("expected a team and its dates, as in `Rocks: 2027-12-14 to 2027-12-21`")
  (team, some(when)) = line.value.cut(':') else fail usage
  dates = parse_dates(line, unicode.words(when), edit club) else fail usage
  Absence { line, team: parse_name(line, team), dates }
}

// Reads "2027-12-20 to 2028-01-02 on A, B". Without `on`, every sheet is closed.
fn parse_closure(line: Line, edit club: Club) -> Closure {
  words = unicode.words(line.value)
  on = words.find_where(word => is_same_name(word, "on")) else words.size
  dates = parse_dates(line, words[..on], edit club) else fail line.mistake(
    "expected dates such as `2027-12-25` or `2027-12-20 to 2028-01-02 on A, B`"
  )
  if on == words.size { return Closure { dates } }
  Closure { dates, sheets: parse_some_sheets(line, words[on + 1..], club.sheets) }
}

// Returns none unless the words are one, or two with "to" between them.
fn parse_dates(line: Line, words: [Str], edit club: Club) -> Dates? {
  if not (words.size == 1 or (words.size == 3 and is_same_name(words[1], "to"))) { return none }
  first = parse_date(line, words[0], edit club)
  last = parse_date(line, words[words.size - 1], edit club)
  if last < first { fail line.mistake("{first} to {last} runs backward") }
  Dates { first, last }
}

fn parse_date(line: Line, text: Str, edit club: Club) -> ClubDate {
  read = Date.parse(text) else fail line.mistake("expected a date that exists, such as 2027-10-05")
  date = ClubDate.of(read) else fail line.mistake("the year has to be from 2000 to 2099")
  (first, last) = (min(date, club.span?.first else date), max(date, club.span?.last else date))
  if time.days_between(first, last) > max_days_apart {
    fail line.mistake("{first} and {last} are more than {max_days_apart.with_commas()} days apart")
  }

  club.span = Dates { first, last }
  date
}

// Reads "Rocks: Ann Lee, Bo Chen". The roster may be left out.
fn parse_team(line: Line, earlier: [Team]) -> Team {
  (title, roster) = line.value.cut(':')
  name = parse_name(line, title)
  if earlier.any(team => is_same_name(team.name, name)) {
    fail line.mistake("this league already has a team named {name}")
  }

  // Without its colon, a roster would pass for a name, and its players' clashes would be missed.
  if roster is none and name.has(',') { fail line.mistake("expected `:` after the team's name") }
  names = roster else ""
  if names.is_empty() { return Team { name } }
  if names.has(':') {
    fail line.mistake("a team's or a player's name can't contain `:`")
  }

  // A comment would otherwise turn the last player into someone else, or be read as the roster.
  if names.has('#') or title.contains("# ") {
    fail line.mistake("a comment needs a line of its own")
  }

  // Two players who were read as one would match nobody on another team.
  if has_other_separator(names) { fail line.mistake("expected `,` between the players") }
  Team { name, players: parse_names(line, names).map(player => Player(player)) }
}

// NFKC turns full-width punctuation into ASCII, except for the ideographic comma.
fn has_other_separator(roster: Str) -> Bool {
  roster.split(',').any(name => {
    unicode.nfkc(name).chars.any(char => char is ',' | ';' | '&' | '/' | '+' | '|' | '\u{3001}')
      or unicode.words(name).any(word => is_same_name(word, "and"))
  })
}

// Reads "Tue 20:45 late for 1:30 on A, B". Without `on`, the start has all of the club's sheets.
fn parse_start(line: Line, club_sheets: [Sheet], earlier: [Start]) -> Start {
  usage = line.mistake("expected a start such as `Tue 18:30` or `Tue 20:45 late on A, B`")
  words = line.value.words().list()
  [day_word, time_word, ..] = words else fail usage
  day = parse_day(day_word) else fail usage
  minute = MinuteOfDay.of(parse_minutes(time_word) else fail usage) else fail usage
  if earlier.any(start => start.day == day and start.minute == minute) {
    fail line.mistake("this league already has that start")
  }

  is_late = words.size > 2 and is_same_name(words[2], "late")
  var rest = words[if is_late { 3 } else { 2 }..], game_minutes: GameMinutes? = none
  if not rest.is_empty() and is_same_name(rest[0], "for") {
    game_minutes = parse_length(line, rest.get(1) else "")
    rest = rest[2..]
    if not rest.is_empty() and not is_same_name(rest[0], "on") {
      fail line.mistake("only `on` can follow the length, as in `Tue 20:45 late for 1:30 on A, B`")
    }
  }

  if rest.is_empty() {
    return Start { day, minute, sheets: club_sheets, is_late, game_minutes }
  }

  if not is_same_name(rest[0], "on") { fail usage }
  sheets = parse_some_sheets(line, rest[1..], club_sheets)
  Start { day, minute, sheets, is_late, game_minutes }
}

// Reads the words that follow `on`.
fn parse_some_sheets(line: Line, words: [Str], club_sheets: [Sheet]) -> List<Sheet> {
  var sheets = List<Sheet>()
  for name in parse_names(line, words.join(" ")) {
    sheet = club_sheets.first_where(known => known.key == name_key(name))
      else fail line.mistake("the club has no sheet named {name}")
    sheets.push(sheet)
  }

  sheets
}

fn parse_day(word: Str) -> Day? {
  key = word.lower_ascii()
  if key.size < 3 { return none }
  Day.all.first_where(day => day.name.starts_with(key))
}

// Reads hours and minutes, such as "2:15".
fn parse_minutes(text: Str) -> Int? {
  (hour_digits, some(minute_digits)) = text.cut(':') else return none
  hours = try hour_digits.parse_digits(10)
  minutes = try minute_digits.parse_digits(10)
  if hours > 24 or minutes > 59 or minute_digits.size != 2 { return none }
  Int(hours) * 60 + Int(minutes)
}

fn parse_length(line: Line, text: Str) -> GameMinutes {
  usage = line.mistake("expected hours and minutes from 0:01 to 24:00, such as 2:15")
  GameMinutes.of(parse_minutes(text) else fail usage) else fail usage
}

fn parse_count(line: Line) -> Int {
  if line.value.to_int() is some(count) and 1 <= count <= 1000 { return count }
  fail line.mistake("expected a number from 1 to 1000")
}

// Reads a list with commas between its names, which all have to differ.
fn parse_names(line: Line, text: Str) -> List<Text> {
  var names = List<Text>(), keys = Set<Text>()
  for piece in text.split(',') {
    name = parse_name(line, piece)
    if not keys.add(name_key(name)) { fail line.mistake("{name} is listed twice") }
    names.push(name)
  }

  names
}

fn parse_name(line: Line, text: Str) -> Text {
  name = unicode.trim(text)
  if name_key(name).is_empty() { fail line.mistake("a name is missing") }
  name
}

fn is_same_name(a: Str, b: Str) -> Bool { name_key(a) == name_key(b) }
