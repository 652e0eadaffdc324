import random
import ./samples { date, dates, day }
import ./writer

const sample = """
  # A comment
  sheets: A, B, Far Wall

  league: Open
    game length: 2:15
    weeks: 9
    games per week: 2
    start: Tue 18:30
    Start: thursday 9:05 LATE on far  wall, a
    team: Rocks #1: Ann Lee, Bo
    team: Brooms
  """

test "every part of the format is read" {
  (a, b, far_wall) = (Sheet("A"), Sheet("B"), Sheet("Far Wall"))
  expect parse(sample) == [
    League {
      name: "Open",
      teams: [
        Team { name: "Rocks #1", players: [Player("Ann Lee"), Player("Bo")] },
        Team { name: "Brooms" },
      ],
      starts: [
        Start { day: :tuesday, minute: 18 * 60 + 30, sheets: [a, b, far_wall] },
        Start { day: :thursday, minute: 9 * 60 + 5, sheets: [far_wall, a], is_late: true },
      ],
      game_minutes: 135,
      weeks: 9,
      games_per_week: 2,
    },
  ]
}

test "a file from Windows reads the same" {
  expect parse("\u{feff}" + sample.replace("\n", "\r\n")) == parse(sample)
}

// The check judges a draw by the leagues that were read, so it can't notice what the reader loses.
test "any club is read back exactly, however it's written" (seed: u32) {
  var rng = random.new(seed)
  drawn = writer.random_club(edit rng)
  expect parse(writer.write(drawn, edit rng)) == drawn.leagues
}

// Returns what a draw relies on: how many sheets each start has, and who plays for each team.
fn ice_and_players(leagues: [League]) -> (List<Int>, List<List<Player>>) {
  sheets = leagues.flat_map(league => league.starts.map(start => Int(start.sheets.size)))
  (sheets, leagues.flat_map(league => league.teams.map(team => team.players)))
}

fn calendar_of(league: League) -> (List<ClubDate?>, List<Closure>, List<List<Dates>>) {
  ([league.first_day, league.last_day], league.closures, league.teams.map(team => team.away))
}

test "a slip on any line is refused, or leaves the same ice, players and dates" (seed: u32) {
  var rng = random.new(seed)
  drawn = writer.random_club(edit rng)
  for text in writer.write_with_slips(drawn, edit rng) {
    leagues = parse(text) catch _ { continue }
    expect ice_and_players(leagues) == ice_and_players(drawn.leagues)
    expect leagues.map(calendar_of) == drawn.leagues.map(calendar_of)
  }
}

fn mistake_in(text: Str) -> Text {
  _ = parse(text) catch e { return "{e.line else 0}: {e.message}" }
  "no mistake"
}

// The added line is line 12.
fn mistake_after_sample(line: Str) -> Text { mistake_in("{sample}\n{line}") }

test "a file needs sheets, then leagues, each with a game length" {
  expect mistake_in("") == "0: it has to begin with `sheets`"
  expect mistake_in("sheets: A") == "0: there's no `league` line"
  expect mistake_in("weeks: 3") == "1: expected `sheets`, as in `sheets: A, B, C`"
  expect mistake_in("sheets: A\nweeks: 3") == "2: expected `league`, as in `league: Open`"
  expect mistake_after_sample("league: Mixed") == "12: Mixed has no `game length`"
  expect mistake_after_sample("Rocks") == "12: expected a line such as `league: Open`"
  expect mistake_after_sample("teams: X").starts_with("12: expected team, start,")
}

test "nothing may be given twice" {
  expect mistake_in("sheets: A, a") == "1: a is listed twice"
  expect mistake_after_sample("weeks: 3") == "12: `weeks` is repeated"
  expect mistake_after_sample("team: brooms") == "12: this league already has a team named brooms"
  expect mistake_after_sample("start: Tue 18:30 late") == "12: this league already has that start"
  expect mistake_after_sample("league: OPEN\ngame length: 2:00")
    == "12: there's already a league named OPEN"
}

test "sheets, leagues and teams are known by their names however those are typed" {
  typed = each("O\u{2bb}Neil-Roy", "O'Neil\u{2043}Roy", "\u{0}O'Neil-Roy\u{7f}")
  name = "O'Neil-Roy"
  rest = "first day: 2027-10-05\ngame length: 2:00\nteam: {name}"
  text = "sheets: {name}\nleague: {name}\n{rest}\n"
  expect mistake_in("{text}start: Tue 9:00 on {typed}\naway: {typed}: 2027-10-05") == "no mistake"
  expect mistake_in("{text}team: {typed}") == "6: this league already has a team named {typed}"
  expect mistake_in("{text}team: Rocks: {name}, {typed}") == "6: {typed} is listed twice"
  expect mistake_in("{text}league: {typed}\n{rest}") == "6: there's already a league named {typed}"
}

test "a roster that could hide a shared player is refused" {
  expect mistake_after_sample("team: Hacks Ann, Bo") == "12: expected `:` after the team's name"
  expect mistake_after_sample("team: Hacks: Bo # skip") == "12: a comment needs a line of its own"
  expect mistake_after_sample("team: Hacks: Bo#skip") == "12: a comment needs a line of its own"
  expect mistake_after_sample("team: Hacks: II: Bo").ends_with("can't contain `:`")
  expect mistake_after_sample("team: Hacks: Ann,, Bo") == "12: a name is missing"
  expect mistake_after_sample("team: Hacks: Ann, \u{200b}") == "12: a name is missing"
}

test "two players aren't read as one" {
  roster = each("Ann Lee & Bo", "Ann Lee; Bo", "Cy, Ann Lee and Bo")
  expect mistake_after_sample("team: Hacks: {roster}") == "12: expected `,` between the players"
}

test "a comment isn't read as more sheets" {
  expect mistake_in(sample.replace("Far Wall", "Far Wall, C  # D, E are closed"))
    == "2: a comment needs a line of its own"
}

test "sheets may be numbered with #, and a name may contain the letters of a separator" {
  text = "sheets: #1, Sheet #2\nleague: Open\ngame length: 2:00\nstart: Mon 9:00\n"
  league = parse(text + "team: Lee & Chen #2: Andy Rand, Bo")[0]
  expect league.starts[0].sheets == [Sheet("#1"), Sheet("Sheet #2")]
  expect league.teams
    == [Team { name: "Lee & Chen #2", players: [Player("Andy Rand"), Player("Bo")] }]
}

test "a line can't hide behind a line break of another kind" {
  line_break = each("\r", "\u{b}", "\u{c}", "\u{85}", "\u{2028}", "\u{2029}")
  lines = each("# A comment|team: Hacks: Bo", "league: Mixed|weeks: 3", "team: Hacks|weeks: 3")
  expect mistake_after_sample(lines.replace("|", line_break))
    == "12: a line has to end with LF or CR LF"
}

test "a start needs a real day, time and sheets" {
  start = each("Tue", "T 18:30", "Wed 24:00", "Wed 7:60", "Wed 7:5", "Wed 7:00 pm", "Wed -1:00")
  expect mistake_after_sample("start: {start}").starts_with("12: expected a start such as")
  expect mistake_after_sample("start: Wed 7:00 on Z") == "12: the club has no sheet named Z"
}

test "a no-break space separates a closure's words, but not a start's" {
  expect mistake_after_dates("closed: 2027-11-02\u{a0}on\u{a0}A") == "no mistake"
  start = each("Wed\u{a0}7:00", "Wed 7:00\u{a0}late", "Wed 7:00 on\u{a0}A")
  expect mistake_after_sample("start: {start}").starts_with("12: expected a start such as")
}

test "a start's length has to be there, well written and in range" {
  length = each("", "0:00", "24:01", "90", "1:5", "1:60", "-1:30", "1:30h", "late", "for 1:30")
  expect mistake_after_sample("start: Wed 7:00 for {length} {each("", "on A")}")
    == "12: expected hours and minutes from 0:01 to 24:00, such as 2:15"
}

test "`for` comes once, after `late` and before `on`" {
  extra = each("late", "for 1:30", "for 1:30 on A", "A")
  expect mistake_after_sample("start: Wed 7:00 for 1:30 {extra}")
    == "12: only `on` can follow the length, as in `Tue 20:45 late for 1:30 on A, B`"
  expect mistake_after_sample("start: Wed 7:00 {each("", "for 1:30")} on A for 1:30")
    == "12: the club has no sheet named A for 1:30"
  expect mistake_after_sample("start: Wed for 1:30 7:00")
    .starts_with("12: expected a start such as")
}

test "a sheet's name isn't read as a length" {
  text = "sheets: A, A for 1:30\nleague: Open\ngame length: 2:00\nstart: Mon 9:00 on A for 1:30"
  expect parse(text)[0].starts
    == [Start { day: :monday, minute: 9 * 60, sheets: [Sheet("A for 1:30")] }]
}

test "numbers have to be in range" {
  expect mistake_in(sample.replace("2:15", each("0:00", "24:01", "135", "99999999999999999999:00")))
    == "5: expected hours and minutes from 0:01 to 24:00, such as 2:15"
  expect mistake_in(sample.replace("weeks: 9", "weeks: {each(0, -1, 1001)}"))
    == "6: expected a number from 1 to 1000"
}

test "a damaged file is read or refused, without a panic" (position: u16, new_byte: u8?) {
  var bytes = copy each(sample, dated_sample).bytes
  index = Int(position) % bytes.size
  if new_byte is some(byte) { bytes[index] = byte } else { bytes.truncate(index) }
  _ = mistake_in(bytes.utf8_lossy())
}

const dated_sample = """
  sheets: A, B
  closed: 2027-12-20 to 2028-01-02
  league: Open
    away: rocks: 2027-11-02
    first day: 2027-10-05
    last day: 2028-03-28
    closed: 2028-02-29 on b
    game length: 2:00
    team: Rocks
  """

test "the club's closures are every league's, and a league's are its own" {
  [open, mixed] = parse("{dated_sample}\nleague: Mixed\nfirst day: 2028-01-04\ngame length: 2:00")
    else panic("there are two leagues")
  holidays = Closure { dates: dates("2027-12-20", "2028-01-02") }
  expect calendar_of(open)
    == (
      [date("2027-10-05"), date("2028-03-28")],
      [holidays, Closure { dates: day("2028-02-29"), sheets: [Sheet("B")] }],
      [[day("2027-11-02")]],
    )

  expect calendar_of(mixed) == ([date("2028-01-04"), none], [holidays], [])
}

test "an indent matters only to a `closed` line that stands out from its league" (seed: u32) {
  var rng = random.new(seed)
  league: List<Text> = [
    "game length: 2:00",
    "first day: 2027-10-05",
    "closed: 2027-11-02",
    "CLOSED: 2027-11-09 on A",
  ]
  var lines: List<Text> = ["sheets: A", "closed: 2027-12-25"]
  for name in ["Open", "Mixed"] {
    lines.push("league: {name}")
    lines.append(rng.sample(league + ["# A comment", ""], 6))
  }

  indents = lines.map(_ => if rng.chance(0.15) { [" ", "\t", "\u{a0}"][rng.below(3)] } else { "" })
  text = List.filled_by(lines.size, index => indents[index] + lines[index]).join("\n")
  for index, line in lines {
    heading = lines[..index].find_last_where(each => each.starts_with("league")) else continue
    if not line.lower_ascii().starts_with("closed") or indents[index] != "" { continue }
    for earlier in heading..index {
      if indents[earlier] == "" or not lines[earlier].has(':') { continue }
      expect mistake_in(text).starts_with("{index + 1}: `closed` isn't indented")
      return
    }
  }

  expect parse(text) == parse(lines.join("\n"))
}

// The added line is line 10.
fn mistake_after_dates(line: Str) -> Text { mistake_in("{dated_sample}\n  {line}") }

test "a date has to exist, in the years 2000 to 2099" {
  (old_date, line) =
    each(("2028-01-02", 2), ("2027-11-02", 4), ("2027-10-05", 5), ("2028-03-28", 6))
  (new_date, message) = each(
    ("2027-02-29", "expected a date that exists, such as 2027-10-05"),
    ("2027-10-5", "expected a date that exists, such as 2027-10-05"),
    ("1999-12-31", "the year has to be from 2000 to 2099"),
    ("2100-01-01", "the year has to be from 2000 to 2099"),
  )

  expect mistake_in(dated_sample.replace(old_date, new_date)) == "{line}: {message}"
}

test "no two dates in a file may be more than 1,000 days apart" {
  expect mistake_after_dates("closed: {each("2030-07-01", "2025-07-02")}") == "no mistake"
  expect mistake_after_dates("closed: 2030-07-02")
    == "10: 2027-10-05 and 2030-07-02 are more than 1,000 days apart"
  expect mistake_after_dates("league: Mixed\nfirst day: 2025-07-01")
    == "11: 2025-07-01 and 2028-03-28 are more than 1,000 days apart"
}

test "dates may not run backward" {
  expect mistake_after_dates("{each("closed", "away: Rocks")}: 2027-11-02 to 2027-11-01")
    == "10: 2027-11-02 to 2027-11-01 runs backward"
  expect mistake_in(dated_sample.replace("2028-03-28", "2027-10-05")) == "no mistake"
  expect mistake_in(dated_sample.replace("2028-03-28", "2027-10-04"))
    == "6: the last day is before the first day"
}

test "a season has one beginning and one end" {
  key = each("first day", "last day")
  expect mistake_after_dates("{key}: 2027-10-05") == "10: `{key}` is repeated"
  expect mistake_after_dates("weeks: 3") == "10: a league can't have both `weeks` and `last day`"
  expect mistake_after_sample("last day: 2027-10-05")
    == "12: a league can't have both `weeks` and `last day`"
}

test "a closure needs dates and the club's sheets, and an absence one of its league's teams" {
  expect mistake_after_dates("closed: 2027-11-02 on Z") == "10: the club has no sheet named Z"
  expect mistake_after_dates("closed: 2027-11-02 on") == "10: a name is missing"
  expect mistake_after_dates("league: Mixed\naway: Rocks: 2027-11-02")
    == "11: this league has no team named Rocks"

  when = each("", "2027-11-02 to", "2027-11-02, 2027-11-09", "2027-11-02 and 2027-11-09")
  expect mistake_after_dates("closed: {when}").starts_with("10: expected dates such as")
  expect mistake_after_dates("away: Rocks: {when}").starts_with("10: expected a team and its dates")
  expect mistake_after_dates("away: 2027-11-02").starts_with("10: expected a team and its dates")
}

test "with any date in the file, every league needs a first day" {
  text = each(
    sample.replace("Wall\n\n", "Wall\nclosed: 2027-11-02\n"),
    sample.replace("weeks: 9", "last day: 2027-11-02"),
    "{sample}\n  closed: 2027-11-02",
    "{sample}\naway: Brooms: 2027-11-02",
    "{sample}\nleague: Mixed\ngame length: 2:00\nfirst day: 2027-11-02",
  )

  expect mistake_in(text)
    == "4: Open has no `first day`, which every league needs in a file with dates"
}

test "the calendar's lines are suggested only for a file with dates" {
  expect mistake_after_sample("teams: X")
    == "12: expected team, start, game length, weeks or games per week"
  expect mistake_after_dates("teams: X").contains("first day, last day, closed, away")
}

test "a league's lines are checked in order, then its absences, its days and what it lacks" {
  mistakes: List<(Text, Text)> = [
    ("weeks: 0", "expected a number from 1 to 1000"),
    ("away: Hacks: 2027-11-02", "this league has no team named Hacks"),
    ("first day: 2027-11-02", "the last day is before the first day"),
    ("", "Open has no `game length`"),
  ]

  // The league's name is taken too. Each mistake is on a later line than those that it outranks.
  first = each(0..mistakes.size)
  lines = mistakes[first..].reversed().map(mistake => mistake.0).join("\n")
  expect mistake_after_dates("league: Open\nlast day: 2027-11-01\n{lines}")
    .ends_with(mistakes[first].1)
}
