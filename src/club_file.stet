// Reads leagues from the organizer's file. README.md describes its format.
import time { Date }
import unicode
import ./club { Day, GameMinutes, GamesPerWeek, League, MinuteOfDay, Player, SeasonWeeks, Sheet }
import ./club { Closure, ClubDate, Dates, Start, Team, name_key }
import ./club { max_games_per_week, max_season_weeks }

// `line` counts from 1. It's none for a mistake in the file as a whole.
pub data Mistake { line: Int?, message: Text }

// A heading begins a section of the file. A league has each setting at most once, and any number of
// items.
type Role = heading | setting | item

// A league's keys are suggested in this order.
table Key        | text: Str        | role: Role | has_date: Bool {
  sheets         | "sheets"         | :heading   | false
  league         | "league"         | :heading   | false
  team           | "team"           | :item      | false
  start          | "start"          | :item      | false
  game_length    | "game length"    | :setting   | false
  first_day      | "first day"      | :setting   | true
  last_day       | "last day"       | :setting   | true
  closed         | "closed"         | :item      | true
  away           | "away"           | :item      | true
  weeks          | "weeks"          | :setting   | false
  games_per_week | "games per week" | :setting   | false
}

// A line of the form `key: value`. Its key is none if the format has no such key.
data Line { number: Int, is_indented: Bool, key: Key?, value: Text }

fn Line.mistake(self, message: Str) -> Mistake { Mistake { line: @number, message } }

const max_days_apart = 1000

// What the whole file gives to each league. `span` is from its earliest date so far to its latest.
data Club {
  sheets: List<Sheet>,
  has_dates: Bool,
  closures: List<Closure> = [],
  span: Dates? = none,
}

pub fn parse(text: Str) -> List<League> {
  // The first section is about the club, and each `league` line begins another.
  var sections: List<List<Line>> = [[]]
  for line in take split_lines(text) {
    if line.key is some(:league) { sections.push([]) }
    sections[sections.size - 1].push(line)
  }

  has_dates = sections.any(section => section.any(line => line.key is some(key) and key.has_date))
  var club = Club { sheets: parse_sheets(sections[0]), has_dates }
  for line in sections[0][1..] {
    closure = parse_closure(line, edit club)
    club.closures.push(closure)
  }

  var leagues = List<League>()
  for section in sections[1..] {
    league = parse_league(section[0], section[1..], edit club)
    if leagues.any(other => is_same_name(other.name, league.name)) {
      fail section[0].mistake("there's already a league named {league.name}")
    }

    leagues.push(league)
  }

  if leagues.is_empty() {
    fail Mistake { line: none, message: "there's no `league` line" }
  }

  leagues
}

fn split_lines(text: Str) -> List<Line> {
  var lines = List<Line>()
  for index, raw in text.trim_prefix("\u{feff}").lines() {
    number = index + 1
    content = unicode.trim(raw)

    // An editor may show these as two lines, and the second would be lost in a comment or a name.
    if content.chars.any(
      char => char is '\r' | '\u{b}' | '\u{c}' | '\u{85}' | '\u{2028}' | '\u{2029}'
    ) {
      fail Mistake { line: number, message: "a line has to end with LF or CR LF" }
    }

    if content.is_empty() or content.starts_with("#") { continue }
    (key, some(value)) = content.cut(':')
      else fail Mistake { line: number, message: "expected a line such as `league: Open`" }
    is_indented = not raw.starts_with(content)
    lines.push(Line { number, is_indented, key: parse_key(key), value: unicode.trim(value) })
  }

  lines
}

fn parse_key(text: Str) -> Key? {
  plain = unicode.words(text).map(name_key).join(" ")
  Key.all.first_where(key => key.text == plain)
}

fn parse_sheets(lines: [Line]) -> List<Sheet> {
  line = lines.first() else fail Mistake { line: none, message: "it has to begin with `sheets`" }
  if line.key is not some(:sheets) {
    fail line.mistake("expected `sheets`, as in `sheets: A, B, C`")
  }

  if lines[1..].first_where(other => other.key is not some(:closed)) is some(extra) {
    fail extra.mistake("expected `league`, as in `league: Open`")
  }

  // Sheets may be numbered, as in `#1, #2`. Otherwise a comment's words would become more sheets.
  names = parse_names(line, line.value)
  if names.any(name => name.has('#')) and not names.all(name => name.has('#')) {
    fail line.mistake("a comment needs a line of its own")
  }

  names.map(name => Sheet(name))
}

// Only the first mistake is reported. Each line is checked as it's read, and what depends on the
// whole league comes after that.
fn parse_league(heading: Line, lines: [Line], edit club: Club) -> League {
  var draft = Draft { name: parse_name(heading, heading.value), closures: club.closures }
  var layout = Layout { has_indents: heading.is_indented }
  for line in lines {
    layout.admit(line)
    draft.read_line(line, edit club)
  }

  draft.attach_absences()
  draft.finish(heading, club)
}

// How a league's lines have been laid out so far, whatever their values.
data Layout { has_indents: Bool, settings: List<Key> = [] }

fn Layout.admit(edit self, line: Line) {
  // Such a line may have been meant for the whole club.
  if line.key is some(:closed) and @has_indents and not line.is_indented {
    fail line.mistake("`closed` isn't indented, so move it above the first league, or indent it")
  }

  if line.is_indented { @has_indents = true }
  if line.key is some(key) and key.role is :setting {
    if @settings.has(key) { fail line.mistake("`{key.text}` is repeated") }
    @settings.push(key)
  }
}

// What a league's lines have given so far.
data Draft {
  name: Text,
  closures: List<Closure>,
  teams: List<Team> = [],
  starts: List<Start> = [],
  absences: List<Absence> = [],
  game_minutes: GameMinutes? = none,
  weeks: SeasonWeeks? = none,
  games_per_week: GamesPerWeek = 1,
  first_day: ClubDate? = none,
  last_day: LastDay? = none,
}

// These keep their lines to be blamed, since the team or the first day may be given later.
data Absence { line: Line, team: Text, dates: Dates }
data LastDay { line: Line, date: ClubDate }

fn Draft.read_line(edit self, line: Line, edit club: Club) {
  key = line.key else fail unexpected_key(line, club)
  match key {
    :team => @teams.push(parse_team(line, @teams))
    :start => @starts.push(parse_start(line, club.sheets, @starts))
    :game_length => @game_minutes = parse_length(line, line.value)
    :first_day => @first_day = parse_date(line, line.value, edit club)
    :last_day => @last_day = LastDay { line, date: parse_date(line, line.value, edit club) }
    :closed => @closures.push(parse_closure(line, edit club))
    :away => @absences.push(parse_absence(line, edit club))
    :weeks => @weeks = parse_count(line, max_season_weeks)
    :games_per_week => @games_per_week = parse_count(line, max_games_per_week)
    :sheets | :league => fail unexpected_key(line, club)
  }

  if @weeks is not none and @last_day is not none {
    fail line.mistake("a league can't have both `weeks` and `last day`")
  }
}

fn unexpected_key(line: Line, club: Club) -> Mistake {
  keys = Key.all.filter(key => key.role is not :heading and (club.has_dates or not key.has_date))
  others = keys[..keys.size - 1].map(key => key.text).join(", ")
  line.mistake("expected {others} or {keys[keys.size - 1].text}")
}

fn Draft.attach_absences(edit self) {
  for absence in @absences {
    edit team = @teams.first_where(known => is_same_name(known.name, absence.team))
      else fail absence.line.mistake("this league has no team named {absence.team}")
    team.away.push(absence.dates)
  }
}

fn Draft.finish(take self, heading: Line, club: Club) -> League {
  if @first_day is some(first) and @last_day is some(last) and last.date < first {
    fail last.line.mistake("the last day is before the first day")
  }

  game_minutes = @game_minutes else fail heading.mistake("{@name} has no `game length`")
  if club.has_dates and @first_day is none {
    fail heading.mistake(
      "{@name} has no `first day`, which every league needs in a file with dates"
    )
  }

  League {
    name: @name,
    teams: @teams,
    starts: @starts,
    game_minutes,
    weeks: @weeks,
    games_per_week: @games_per_week,
    first_day: @first_day,
    last_day: @last_day?.date,
    closures: @closures,
  }
}

// Reads "Rocks: 2027-12-14", or "Rocks: 2027-12-14 to 2027-12-21".
fn parse_absence(line: Line, edit club: Club) -> Absence {
  usage = line.mistake("expected a team and its dates, as in `Rocks: 2027-12-14 to 2027-12-21`")
  (team, some(when)) = line.value.cut(':') else fail usage
  dates = parse_dates(line, unicode.words(when), edit club) else fail usage
  Absence { line, team: parse_name(line, team), dates }
}

// Reads "2027-12-20 to 2028-01-02 on A, B". Without `on`, every sheet is closed.
fn parse_closure(line: Line, edit club: Club) -> Closure {
  words = unicode.words(line.value)
  on = words.find_where(word => is_same_name(word, "on")) else words.size
  dates = parse_dates(line, words[..on], edit club) else fail line.mistake(
    "expected dates such as `2027-12-25` or `2027-12-20 to 2028-01-02 on A, B`"
  )
  if on == words.size { return Closure { dates } }
  Closure { dates, sheets: parse_some_sheets(line, words[on + 1..], club.sheets) }
}

// Returns none unless the words are one, or two with "to" between them.
fn parse_dates(line: Line, words: [Str], edit club: Club) -> Dates? {
  if not (words.size == 1 or (words.size == 3 and is_same_name(words[1], "to"))) { return none }
  first = parse_date(line, words[0], edit club)
  last = parse_date(line, words[words.size - 1], edit club)
  if last < first { fail line.mistake("{first} to {last} runs backward") }
  Dates { first, last }
}

fn parse_date(line: Line, text: Str, edit club: Club) -> ClubDate {
  read = Date.parse(text) else fail line.mistake("expected a date that exists, such as 2027-10-05")
  date = ClubDate.of(read) else fail line.mistake("the year has to be from 2000 to 2099")
  (first, last) = (min(date, club.span?.first else date), max(date, club.span?.last else date))
  if time.days_between(first, last) > max_days_apart {
    fail line.mistake("{first} and {last} are more than {max_days_apart.with_commas()} days apart")
  }

  club.span = Dates { first, last }
  date
}

// Reads "Rocks: Ann Lee, Bo Chen". The roster may be left out.
fn parse_team(line: Line, earlier: [Team]) -> Team {
  (title, roster) = line.value.cut(':')
  name = parse_name(line, title)
  if earlier.any(team => is_same_name(team.name, name)) {
    fail line.mistake("this league already has a team named {name}")
  }

  // Without its colon, a roster would pass for a name, and its players' clashes would be missed.
  if roster is none and name.has(',') { fail line.mistake("expected `:` after the team's name") }
  names = roster else ""
  if names.is_empty() { return Team { name } }
  if names.has(':') {
    fail line.mistake("a team's or a player's name can't contain `:`")
  }

  // A comment would otherwise turn the last player into someone else, or be read as the roster.
  if names.has('#') or title.contains("# ") {
    fail line.mistake("a comment needs a line of its own")
  }

  // Two players who were read as one would match nobody on another team.
  if has_other_separator(names) { fail line.mistake("expected `,` between the players") }
  Team { name, players: parse_names(line, names).map(player => Player(player)) }
}

// NFKC turns full-width punctuation into ASCII, except for the ideographic comma.
fn has_other_separator(roster: Str) -> Bool {
  roster.split(',').any(name => {
    unicode.nfkc(name).chars.any(char => char is ',' | ';' | '&' | '/' | '+' | '|' | '\u{3001}')
      or unicode.words(name).any(word => is_same_name(word, "and"))
  })
}

// Reads "Tue 20:45 late for 1:30 on A, B". Without `on`, the start has all of the club's sheets.
fn parse_start(line: Line, club_sheets: [Sheet], earlier: [Start]) -> Start {
  usage = line.mistake("expected a start such as `Tue 18:30` or `Tue 20:45 late on A, B`")

  // Only ASCII white space separates these words. In a closure or an absence, any white space does.
  all_words = line.value.words().list()
  var words = Words { rest: all_words }
  day = parse_day(words.next()) else fail usage
  minute = MinuteOfDay.of(parse_minutes(words.next()) else fail usage) else fail usage
  if earlier.any(start => start.day == day and start.minute == minute) {
    fail line.mistake("this league already has that start")
  }

  var start = Start { day, minute, sheets: club_sheets, is_late: words.accept("late") }
  if words.accept("for") { start.game_minutes = parse_length(line, words.next()) }
  if words.accept("on") {
    start.sheets = parse_some_sheets(line, words.rest, club_sheets)
  } else if not words.rest.is_empty() {
    if start.game_minutes is none { fail usage }
    fail line.mistake("only `on` can follow the length, as in `Tue 20:45 late for 1:30 on A, B`")
  }

  start
}

// The words of a line that haven't been read yet.
data Words { rest: [Str] }

// Reads the next word, which is empty at the end of the line.
fn Words.next(edit self) -> Str {
  word = @rest.first() else return ""
  @rest = @rest[1..]
  word
}

// Reads the next word only if it's this one.
fn Words.accept(edit self, keyword: Str) -> Bool {
  is_next = @rest.first() is some(word) and is_same_name(word, keyword)
  if is_next { @rest = @rest[1..] }
  is_next
}

// Reads the words that follow `on`.
fn parse_some_sheets(line: Line, words: [Str], club_sheets: [Sheet]) -> List<Sheet> {
  var sheets = List<Sheet>()
  for name in parse_names(line, words.join(" ")) {
    sheet = club_sheets.first_where(known => known.key == name_key(name))
      else fail line.mistake("the club has no sheet named {name}")
    sheets.push(sheet)
  }

  sheets
}

fn parse_day(word: Str) -> Day? {
  key = word.lower_ascii()
  if key.size < 3 { return none }
  Day.all.first_where(day => day.name.starts_with(key))
}

// Reads hours and minutes, such as "2:15".
fn parse_minutes(text: Str) -> Int? {
  (hour_digits, some(minute_digits)) = text.cut(':') else return none
  hours = try hour_digits.parse_digits(10)
  minutes = try minute_digits.parse_digits(10)
  if hours > 24 or minutes > 59 or minute_digits.size != 2 { return none }
  Int(hours) * 60 + Int(minutes)
}

fn parse_length(line: Line, text: Str) -> GameMinutes {
  usage = line.mistake("expected hours and minutes from 0:01 to 24:00, such as 2:15")
  GameMinutes.of(parse_minutes(text) else fail usage) else fail usage
}

fn parse_count(line: Line, most: Int) -> Int {
  if line.value.to_int() is some(count) and 1 <= count <= most { return count }
  fail line.mistake("expected a number from 1 to {most}")
}

// Reads a list with commas between its names, which all have to differ.
fn parse_names(line: Line, text: Str) -> List<Text> {
  var names = List<Text>(), keys = Set<Text>()
  for piece in text.split(',') {
    name = parse_name(line, piece)
    if not keys.add(name_key(name)) { fail line.mistake("{name} is listed twice") }
    names.push(name)
  }

  names
}

fn parse_name(line: Line, text: Str) -> Text {
  name = unicode.trim(text)
  if name_key(name).is_empty() { fail line.mistake("a name is missing") }
  name
}

fn is_same_name(a: Str, b: Str) -> Bool { name_key(a) == name_key(b) }
