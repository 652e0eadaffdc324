import ./club { Closure }
import ./samples

test "a season has the slots before its end, and counts only the weeks with open ice" {
  var league = samples.league("Open", 2, sheets: 1, days: [:monday, :thursday], from: "2027-10-04")
  league.closures = [Closure { dates: samples.dates("2027-10-11", "2027-10-17") }]
  club = NumberedClub([league])
  var timetable = Timetable(club, [2])
  expect timetable.seasons[0]
    == Season { end: End { week: 3 }, weeks: [0, 2], weeks_before: [0, 1, 1] }

  (day, slots) = each((Day.monday, (2, 2)), (Day.thursday, (3, 2)), (Day.friday, (3, 3)))
  timetable.set_end(club, 0, End { week: 2, day: Int(day) })
  expect (Int(timetable.slots[0].size), Int(timetable.slots[1].size)) == slots
}
