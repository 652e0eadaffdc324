// When a league has its ice and its teams, and which weeks make up its season.
//
// Weeks, days and minutes are counted from the Monday before the year 2000, so every league is on
// the same count. Without dates, every season begins in week 0 and skips none.
import time { Date }
import ./club { Dates, League, Start, Team, minutes_per_day, minutes_per_week }

const first_monday = 10_952    // The `day_number` of 1999-12-27.
pub const last_week = 417_419  // The last whole week that a Date can hold, in the year 9999.

pub fn day_of(date: Date) -> Int { date.day_number() - first_monday }

pub fn week_of(date: Date) -> Int { day_of(date) / 7 }

pub fn date_of(day: Int) -> Date { Date.from_day_number(day + first_monday) }

// Returns the minute at which the start comes in that week.
pub spec fn minute_in(week: Int, start: Start) -> Int {
  ((week * 7 + Int(start.day)) * 24) * 60 + start.minute
}

// The minutes that a game at that start lasts.
pub spec fn game_length(league: League, start: Start) -> Int {
  if start.game_minutes is some(minutes) { minutes } else { league.game_minutes }
}

// Some minute of a game at that start, which begins then, falls within the dates.
pub spec fn falls_within(league: League, start: Start, begins: Int, dates: Dates) -> Bool {
  begins < (day_of(dates.last) + 1) * 24 * 60
    and day_of(dates.first) * 24 * 60 < begins + game_length(league, start)
}

// A game may begin then on this sheet: it starts within the league's days, and meets no closure.
pub spec fn is_open(league: League, start: Start, begins: Int, sheet: Text) -> Bool {
  (if league.first_day is some(first) { day_of(first) * 24 * 60 <= begins })
    and (if league.last_day is some(last) { begins < (day_of(last) + 1) * 24 * 60 })
    and (every closure in league.closures {
      if falls_within(league, start, begins, closure.dates) {
        closure.sheets is some(closed) and every each in closed { each.key != sheet }
      }
    })
}

pub spec fn is_away(league: League, start: Start, begins: Int, team: Team) -> Bool {
  any dates in team.away { falls_within(league, start, begins, dates) }
}

pub spec fn is_playing_week(league: League, week: Int) -> Bool {
  any start in league.starts {
    any sheet in start.sheets { is_open(league, start, minute_in(week, start), sheet.key) }
  }
}

// Every playing week of a league with dates, in order, whatever its `weeks`.
pub spec fn playing_weeks(league: League) -> [Int] { playing_weeks_from(league, 0) }

spec fn playing_weeks_from(league: League, from: Int) -> [Int] {
  decreases last_week + 1 - from
  claim every week: Int {
    result.has(week) == (from <= week <= last_week and is_playing_week(league, week))
  }

  claim every i in 0..result.size { from <= result[i] <= last_week }
  claim every i in 1..result.size { result[i - 1] < result[i] }

  if from > last_week { return [] }
  later = playing_weeks_from(league, from + 1)
  if is_playing_week(league, from) { [from] + later } else { later }
}

// The season has this many weeks, unless it's one that ends with its last game.
pub spec fn season_length(league: League) -> Int? {
  match league.weeks {
    some(weeks) if league.first_day is none => Int(weeks)
    some(weeks) => min(weeks, playing_weeks(league).size)
    none if league.last_day is none => none
    none => playing_weeks(league).size
  }
}

fn meets(league: League, start: Start, begins: Int, dates: Dates) -> Bool {
  proved require 0 <= begins
  claim result == falls_within(league, start, begins, dates)

  begins / minutes_per_day <= day_of(dates.last)
    and day_of(dates.first) <= (begins + league.minutes_at(start) - 1) / minutes_per_day
}

pub fn check_open(league: League, start: Start, begins: Size, sheet: Str) -> Bool {
  claim result == is_open(league, start, begins, sheet)

  day = begins / minutes_per_day
  if league.first_day is some(first) and day < day_of(first) { return false }
  if league.last_day is some(last) and day > day_of(last) { return false }
  not league.closures.any(closure => {
    meets(league, start, begins, closure.dates)
      and (if closure.sheets is some(closed) {
        closed.any(each => each.key == sheet)
      } else {
        true
      })
  })
}

pub fn check_away(league: League, start: Start, begins: Size, team: Team) -> Bool {
  claim result == is_away(league, start, begins, team)

  team.away.any(dates => meets(league, start, begins, dates))
}

fn check_playing_week(league: League, week: Size) -> Bool {
  claim result == is_playing_week(league, week)

  league.starts.any(start => {
    begins = week * minutes_per_week + start.minute_of_week()
    start.sheets.any(sheet => check_open(league, start, begins, sheet.key))
  })
}

// Returns that many of the league's playing weeks, or all of them if it has fewer.
pub fn first_playing_weeks(league: League, count: Size) -> List<Int> {
  claim result.is_prefix_of(playing_weeks(league))
  claim result.size == min(count, playing_weeks(league).size)

  until = if league.last_day is some(last) { day_of(last) / 7 } else { last_week }
  var weeks = List<Int>(), week = 0
  while weeks.size < count and week <= until {
    invariant weeks + playing_weeks_from(league, week) == playing_weeks(league)

    if check_playing_week(league, week) { weeks.push(week) }
    week += 1
  }

  weeks
}

// Returns the number of weeks in the season, or none if it ends with its last game.
pub fn fixed_weeks(league: League) -> Int? {
  claim result == season_length(league)

  if league.is_flexible() { return none }
  if league.first_day is none and league.weeks is some(weeks) { return weeks }
  first_playing_weeks(league, if league.weeks is some(weeks) { weeks } else { last_week + 1 }).size
}
