// What the organizer provides: leagues, with their teams, their ice and their dates.
import time { Date }
import unicode

pub const minutes_per_day = 24 * 60
pub const minutes_per_week = 7 * minutes_per_day

pub const max_season_weeks = 1000
pub const max_games_per_week = 1000

pub type GameMinutes = Int where 1 <= it <= minutes_per_day
pub type SeasonWeeks = Int where 1 <= it <= max_season_weeks
pub type GamesPerWeek = Int where 1 <= it <= max_games_per_week
pub type MinuteOfDay = Int where 0 <= it < minutes_per_day

// A week runs from Monday to Sunday.
pub table Day | title: Str {
  monday      | "Monday"
  tuesday     | "Tuesday"
  wednesday   | "Wednesday"
  thursday    | "Thursday"
  friday      | "Friday"
  saturday    | "Saturday"
  sunday      | "Sunday"
}

pub type ClubDate = Date where 2000 <= it.year <= 2099

// Whole days, from the midnight that begins `first` to the one that ends `last`.
pub data Dates { first: ClubDate, last: ClubDate } where first <= last

// Sheets with the same key are the same ice, in any league.
pub type Sheet { pub readonly name: Text, pub readonly key: Text }

pub fn Sheet.new(name: Str) -> Sheet { Sheet { name, key: name_key(name) } }

// A time at which a league may start games each week, and the sheets that it may use then.
pub data Start {
  day: Day,
  minute: MinuteOfDay,
  sheets: List<Sheet>,
  is_late: Bool = false,
  game_minutes: GameMinutes? = none,  // Without this, its games are as long as its league says.
}

pub fn Start.minute_of_week(self) -> Int { Int(@day) * minutes_per_day + @minute }

// With no list of sheets, all of them are closed.
pub data Closure { dates: Dates, sheets: List<Sheet>? = none }

// Players with the same key are one person, in any league.
pub type Player { pub readonly name: Text, pub readonly key: Text }

pub fn Player.new(name: Str) -> Player { Player { name, key: name_key(name) } }

// Ignores case, spacing, invisible characters and the style of apostrophes and hyphens, so that the
// way a name was typed or pasted doesn't split a person or a sheet in two.
pub fn name_key(name: Str) -> Text {
  var visible = "", plain = ""
  for char in name.chars {
    if not is_invisible(char) { visible.push_char(char) }
  }

  // The marks are made plain after Unicode's key is taken, since it turns other codes into them.
  for char in unicode.name_key(visible).chars { plain.push_char(plain_form(char)) }

  // Turkish has an i with a dot and one without, and pairs them with other capitals than English.
  plain.replace("\u{131}", "i").replace("i\u{307}", "i")
}

fn is_invisible(char: Char) -> Bool {
  char.is_space() or unicode.is_default_ignorable(char) or unicode.category(char) is :control
}

// README.md names these marks.
fn plain_form(char: Char) -> Char {
  match char {
    '`' | '\u{b4}' | '\u{2b9}' | '\u{2bb}' | '\u{2bc}' => '\''
    '\u{2018}' | '\u{2019}' | '\u{201b}' | '\u{2032}' | '\u{ff07}' => '\''
    '\u{2043}' | '\u{2212}' => '-'
    else => if unicode.category(char) is :dash_punctuation { '-' } else { char }
  }
}

pub data Team { name: Text, players: List<Player> = [], away: List<Dates> = [] }

pub fn Team.has_player(self, key: Str) -> Bool { @players.any(player => player.key == key) }

pub fn Team.shares_player_with(self, other: Team) -> Bool {
  @players.any(player => other.has_player(player.key))
}

pub data League {
  name: Text,
  teams: List<Team>,
  starts: List<Start>,
  game_minutes: GameMinutes,         // This includes any time that the ice needs between games.
  weeks: SeasonWeeks? = none,        // Only playing weeks count.
  games_per_week: GamesPerWeek = 1,  // No team plays more than this in a week.
  first_day: ClubDate? = none,       // Every league needs this, if any league has a date.
  last_day: ClubDate? = none,
  closures: List<Closure> = [],  // These include the whole club's.
}

// Returns how long a game at that start lasts.
pub fn League.minutes_at(self, start: Start) -> GameMinutes {
  start.game_minutes else @game_minutes
}

// With neither `weeks` nor a last day, the season is as short as the search can make it.
pub fn League.is_flexible(self) -> Bool { @weeks is none and @last_day is none }

pub fn League.has_dates(self) -> Bool {
  @first_day is not none
    or @last_day is not none
    or not @closures.is_empty()
    or @teams.any(team => not team.away.is_empty())
}

// Returns the number of games in the league's round robin.
pub fn League.game_count(self) -> Int { @teams.size * (@teams.size - 1) / 2 }

test "a name is the same person however it's cased or spaced" {
  expect Player(" ann \t LEE").key == Player("Ann\u{a0}Lee").key
  expect Player("Zoe\u{308}").key == Player("ZO\u{cb}").key
  expect Player("Ann Lee").key != Player("Ann Leeds").key
}

test "teams share a player if anyone is on both rosters" {
  rocks = Team { name: "Rocks", players: [Player("Ann"), Player("Bo")] }
  expect rocks.shares_player_with(Team { name: "Brooms", players: [Player("Cy"), Player("bo")] })
  expect not rocks.shares_player_with(Team { name: "Hacks", players: [Player("Cy")] })
}
