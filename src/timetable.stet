// Lays the seasons out on the calendar: when each ends, and who has ice or is away at each start.
//
// All leagues count weeks from that of the club's earliest first day, whether or not they play in
// them. A league's own playing weeks only matter for its byes and for the finished draw.
import ./calendar
import ./club { Day, minutes_per_week }
import ./numbered { NumberedClub, Pairing }

// A season's games start before this day of this week. Monday is day 0, so an end with no day comes
// just before its week.
pub data End { week: Int, day: Int = 0 }

End is Ordered

// Returns the number of weeks in which that day comes before the end.
fn End.weeks_with(self, day: Int) -> Int { @week + Int(day < @day) }

pub fn End.weeks_begun(self) -> Int { @weeks_with(Int(Day.monday)) }

pub data Season {
  end: End = End { week: 0 },
  weeks: List<Int> = [],         // Its playing weeks.
  weeks_before: List<Int> = [],  // By week, the number of playing weeks that come before it.
}

// A start in one week, with the sheets that are open to its league and the teams that are away.
pub data Slot { sheets: List<Int>, away: List<Int> }

pub fn Slot.allows(self, pairing: Pairing) -> Bool {
  not @sheets.is_empty() and not @away.any(team => team == pairing.first or team == pairing.second)
}

pub type Timetable {
  pub readonly seasons: List<Season>,    // By league.
  pub readonly slots: List<List<Slot>>,  // By start, and then by week, to the season's end.
  first_week: Int,                       // The week of src/calendar.stet that's week 0 here.
}

// `weeks` has the number of playing weeks in each league's season.
pub fn Timetable.new(club: NumberedClub, weeks: [Int]) -> Timetable {
  var timetable = Timetable {
    seasons: List.filled(club.leagues.size, Season {}),
    slots: List.filled(club.starts.size, []),
    first_week: club.given.filter_map(league => league.first_day).map(calendar.week_of).min()
      else 0,
  }

  for league, count in weeks {
    timetable.lay_out(club, league, timetable.end_after(club, league, count))
  }

  timetable
}

pub fn Timetable.is_open(self, week: Int, start: Int) -> Bool {
  @slots[start].get(week) is some(slot) and not slot.sheets.is_empty()
}

pub fn Timetable.set_weeks(edit self, club: NumberedClub, league: Int, weeks: Size) {
  @set_end(club, league, @end_after(club, league, weeks))
}

pub fn Timetable.set_end(edit self, club: NumberedClub, league: Int, end: End) {
  require club.leagues[league].is_flexible

  @lay_out(club, league, end)
}

// Returns the end that follows this many of the league's playing weeks.
fn Timetable.end_after(self, club: NumberedClub, league: Int, weeks: Size) -> End {
  if club.given[league].first_day is none { return End { week: weeks } }
  last = calendar.first_playing_weeks(club.given[league], weeks).last() else return End { week: 0 }
  End { week: last + 1 - @first_week }
}

// Gives the league a slot for each of its starts before the end, and no others.
fn Timetable.lay_out(edit self, club: NumberedClub, league: Int, end: End) {
  starts = club.leagues[league].starts
  for start in starts {
    count = end.weeks_with(club.starts[start].day())
    @slots[start].truncate(count)
    for week in @slots[start].size..count {
      @slots[start].push(@new_slot(club, league, week, start))
    }
  }

  var season = Season { end }
  for week in 0..end.weeks_begun() {
    season.weeks_before.push(season.weeks.size)
    if starts.any(start => @is_open(week, start)) { season.weeks.push(week) }
  }

  @seasons[league] = season
}

fn Timetable.new_slot(self, club: NumberedClub, league: Int, week: Int, start: Int) -> Slot {
  given = club.given[league]
  given_start = given.starts[club.starts[start].index]
  begins = (@first_week + week) * minutes_per_week + club.starts[start].begins
  Slot {
    sheets: club.starts[start].sheets.filter(
      sheet => calendar.check_open(given, given_start, begins, club.sheets[sheet].key)
    ),
    away: club.leagues[league].teams.filter(
      team => calendar.check_away(given, given_start, begins, club.given_team(team))
    ),
  }
}
