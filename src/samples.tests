// Leagues for several modules' tests.
import time { Date }
import ./club { ClubDate, Dates, Day, League, Player, SeasonWeeks, Sheet, Start, Team }

// Its games take two hours and start on each of `days`, at 18:00, 20:00 and so on. A day's last
// start is late, unless it's the only one. `from` is its first day.
pub fn league(
  name: Str,
  teams: Size,
  sheets: Size,
  starts: Size = 1,
  weeks: SeasonWeeks? = none,
  days: [Day] = [:monday],
  from: Str? = none,
) -> League {
  League {
    name,
    teams: List.filled_by(teams, team => Team { name: "{name} {team + 1}" }),
    starts: days.flat_map(day => {
      List.filled_by(starts, start => Start {
        day,
        minute: (18 + 2 * start) * 60,
        sheets: List.filled_by(sheets, sheet => Sheet("Sheet {sheet + 1}")),
        is_late: start > 0 and start == starts - 1,
      })
    }),
    game_minutes: 120,
    weeks,
    first_day: from.map(date),
  }
}

// Puts a player on this team of every league.
pub fn share_player(edit leagues: [League], name: Str, team: Size) {
  for edit each in leagues { each.teams[team].players.push(Player(name)) }
}

pub fn date(text: Str) -> ClubDate { Date.parse(text) else panic("a sample's date exists") }

pub fn dates(first: Str, last: Str) -> Dates { Dates { first: date(first), last: date(last) } }

pub fn day(text: Str) -> Dates { dates(text, text) }
