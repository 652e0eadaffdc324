// Draws clubs with every part of the file's format, and writes them in all the ways that README.md
// allows, or with the slips that people make. It calls nothing of the reader's.
import random { Rng }
import time { Date }
import ./club { Closure, Dates, Day, League, Player, Sheet, Start, Team }

// Some of these are the format's own words, or begin another name.
const names: List<Text> = [
  "A",
  "Al",
  "Al B",
  "late",
  "for",
  "on",
  "on late",
  "team",
  "league",
  "7",
  "O'Neil-Roy Jr.",
  "Zo\u{eb}",
  "\u{674e}",
]

// Each league's closures begin with the club's.
pub data Club { sheets: List<Sheet>, closures: List<Closure> = [], leagues: List<League> }

pub fn random_club(edit rng: Rng) -> Club {
  sheets = rng.sample(names, rng.between(1, 8)).map(name => Sheet(name))
  leagues = rng.sample(names, rng.between(1, 4)).map(name => random_league(name, sheets, edit rng))
  var club = Club { sheets, leagues }
  if rng.chance(0.5) { add_dates(edit club, edit rng) }
  club
}

// The dates are up to 1,000 days apart, and often just that, or at an end of the century.
fn add_dates(edit club: Club, edit rng: Rng) {
  earliest = near_an_end(10_957, 47_481 - 1000, edit rng)
  club.closures = random_closures(earliest, club.sheets, edit rng)
  for edit league in club.leagues {
    season = random_dates(earliest, edit rng)
    league.first_day = season.first
    if league.weeks is none and rng.chance(0.5) { league.last_day = season.last }
    league.closures = club.closures + random_closures(earliest, club.sheets, edit rng)
    for edit team in league.teams {
      team.away = List.filled_by(rng.below(3), _ => random_dates(earliest, edit rng))
    }
  }
}

fn random_dates(earliest: Int, edit rng: Rng) -> Dates {
  first = near_an_end(earliest, earliest + 1000, edit rng)
  last = near_an_end(first, earliest + 1000, edit rng)
  Dates { first: Date.from_day_number(first), last: Date.from_day_number(last) }
}

fn random_closures(earliest: Int, sheets: [Sheet], edit rng: Rng) -> List<Closure> {
  List.filled_by(rng.below(3), _ => Closure {
    dates: random_dates(earliest, edit rng),
    sheets: if rng.chance(0.5) { rng.sample(sheets, rng.between(1, sheets.size)) } else { none },
  })
}

fn random_league(name: Str, sheets: [Sheet], edit rng: Rng) -> League {
  teams = rng.sample(names, rng.below(7)).map(team => Team {
    name: if rng.chance(0.2) { "{team} #2" } else { team },
    players: rng.sample(names, rng.below(9)).map(player => Player(player)),
  })

  var starts = List<Start>()
  for _ in 0..rng.below(6) {
    (day, minute) = (Day.all[rng.below(7)], near_an_end(0, 24 * 60 - 1, edit rng))
    if starts.any(start => start.day == day and start.minute == minute) { continue }
    on = if rng.chance(0.3) { copy sheets } else { rng.sample(sheets, rng.between(1, sheets.size)) }
    starts.push(Start {
      day,
      minute,
      sheets: on,
      is_late: rng.chance(0.5),
      game_minutes: if rng.chance(0.5) { near_an_end(1, 24 * 60, edit rng) } else { none },
    })
  }

  League {
    name,
    teams,
    starts,
    game_minutes: near_an_end(1, 24 * 60, edit rng),
    weeks: if rng.chance(0.5) { near_an_end(1, 1000, edit rng) } else { none },
    games_per_week: near_an_end(1, 1000, edit rng),
  }
}

// Returns any number from `low` to `high`, but often one of those two.
fn near_an_end(low: Int, high: Int, edit rng: Rng) -> Int {
  [low, high, rng.between(low, high), rng.between(low, high)][rng.below(4)]
}

pub fn write(club: Club, edit rng: Rng) -> Text {
  var lines: List<Text> = [
    line("sheets", listed(club.sheets.map(sheet => sheet.name), edit rng), edit rng),
  ]
  lines.append(club.closures.map(closure => closure_line(closure, edit rng)))
  for league in club.leagues {
    heading = line("league", league.name, edit rng)
    lines.append(with_closures_indented([heading] + league_lines(league, club, edit rng)))
  }

  var text = if rng.chance(0.2) { "\u{feff}" } else { "" }
  for index, each in lines {
    if rng.chance(0.2) {
      text.add(one_of(["\n", " \t\r\n", "# team: Ghosts: Al\n", "  #\n"], edit rng))
    }

    text.add(each)
    if index < lines.size - 1 or rng.chance(0.5) { text.add(one_of(["\n", "\r\n"], edit rng)) }
  }

  text
}

// After a league's first indent, its `closed` lines need one too.
fn with_closures_indented(take lines: List<Text>) -> List<Text> {
  first = lines.find_where(each => each.char_list()[0].is_space()) else return lines
  for edit each in lines[first..] {
    if each.lower_ascii().starts_with("closed") { each.insert(0, " ") }
  }

  lines
}

const comments: List<Text> = [" # closed", "#2", " # C, D", " #, C", "\t# C: closed, D"]

const not_commas: List<Text> = [
  ";",
  "&",
  "/",
  "+",
  "|",
  " and ",
  "\tAND ",
  ", and ",
  "\u{ff0c}",
  "\u{ff1b}",
  "\u{3001}",
]

// Returns copies of the club's file with one slip each: a comment at the end of a line, or a roster
// with something else for one of its commas.
pub fn write_with_slips(club: Club, edit rng: Rng) -> List<Text> {
  lines = write(club, edit rng).lines().map(each => "{each}")
  var texts = List<Text>()
  for index, each in lines {
    var slips: List<Text> = [each + one_of(comments, edit rng)]
    if each.count(":") == 2 and each.cut(':').0.lower_ascii().contains("team") {
      (before, after) = each.cut_last(',')
      if after is some(last) { slips.push("{before}{one_of(not_commas, edit rng)}{last}") }
    }

    for slip in slips {
      var changed = copy lines
      changed[index] = slip
      texts.push(changed.join("\n"))
    }
  }

  texts
}

// The lines of each kind keep their order, but the kinds are mixed.
fn league_lines(league: League, club: Club, edit rng: Rng) -> List<Text> {
  var kinds: List<List<Text>> = [
    league.teams.map(team => line("team", team_text(team, edit rng), edit rng)),
    league.starts.map(start => line("start", start_text(start, club.sheets, edit rng), edit rng)),
    [line("game length", clock(league.game_minutes, edit rng), edit rng)],
    league.closures[club.closures.size..].map(closure => closure_line(closure, edit rng)),
  ]

  for team in league.teams {
    kinds.push(team.away.map(dates => away_line(team, dates, edit rng)))
  }

  if league.first_day is some(day) { kinds.push([line("first day", "{day}", edit rng)]) }
  if league.last_day is some(day) { kinds.push([line("last day", "{day}", edit rng)]) }
  if league.weeks is some(weeks) { kinds.push([line("weeks", "{weeks}", edit rng)]) }
  if league.games_per_week > 1 or rng.chance(0.5) {
    kinds.push([line("games per week", "{league.games_per_week}", edit rng)])
  }

  var lines = List<Text>()
  while kinds.any(kind => not kind.is_empty()) {
    edit kind = kinds[rng.below(kinds.size)]
    if not kind.is_empty() { lines.push(kind.remove(0)) }
  }

  lines
}

fn team_text(team: Team, edit rng: Rng) -> Text {
  if team.players.is_empty() and rng.chance(0.5) { return team.name }
  "{team.name}{padding(edit rng)}:{listed(team.players.map(player => player.name), edit rng)}"
}

fn start_text(start: Start, sheets: [Sheet], edit rng: Rng) -> Text {
  day = start.day.title.first_bytes(if rng.chance(0.5) { 3 } else { 9 })
  var text = "{day} {clock(start.minute, edit rng)}"
  if start.is_late { text.add(" late") }
  if start.game_minutes is some(minutes) { text.add(" for {clock(minutes, edit rng)}") }
  if start.sheets != sheets or rng.chance(0.5) {
    text.add(" on {listed(start.sheets.map(sheet => sheet.name), edit rng)}")
  }

  respelled(text, edit rng)
}

fn closure_line(closure: Closure, edit rng: Rng) -> Text {
  var text = dates_text(closure.dates, edit rng)
  if closure.sheets is some(sheets) {
    text.add(" on {listed(sheets.map(sheet => sheet.name), edit rng)}")
  }

  line("closed", respelled(text, edit rng), edit rng)
}

fn away_line(team: Team, dates: Dates, edit rng: Rng) -> Text {
  text = "{padded(team.name, edit rng)}:{padded(dates_text(dates, edit rng), edit rng)}"
  line("away", respelled(text, edit rng), edit rng)
}

fn dates_text(dates: Dates, edit rng: Rng) -> Text {
  if dates.first == dates.last and rng.chance(0.8) { return "{dates.first}" }
  "{dates.first} to {dates.last}"
}

fn clock(minutes: Int, edit rng: Rng) -> Text {
  "{(minutes / 60).zero_pad(rng.between(1, 2))}:{(minutes % 60).zero_pad(2)}"
}

fn line(key: Str, value: Str, edit rng: Rng) -> Text {
  "{padded(respelled(key, edit rng), edit rng)}:{padded(value, edit rng)}"
}

fn listed(items: [Text], edit rng: Rng) -> Text {
  items.map(item => padded(item, edit rng)).join(",")
}

fn respelled(text: Str, edit rng: Rng) -> Text {
  cased = one_of([text, text.upper_ascii(), text.lower_ascii()], edit rng)
  cased.replace(" ", one_of([" ", "  ", "\t"], edit rng))
}

fn padded(text: Str, edit rng: Rng) -> Text { "{padding(edit rng)}{text}{padding(edit rng)}" }

fn padding(edit rng: Rng) -> Text { one_of(["", "", " ", "  ", "\t", "\u{a0}"], edit rng) }

fn one_of(texts: [Text], edit rng: Rng) -> Text { texts[rng.below(texts.size)] }
