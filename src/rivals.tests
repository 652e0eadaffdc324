import ./club_file
import ./samples

test "leagues are grouped if they overlap with a sheet or a player in common, even through a third" {
  leagues = club_file.parse(
    [
      "sheets: A, B, C",
      "league: Early\ngame length: 2:00\nstart: Mon 16:00 on A",
      "league: Late\ngame length: 2:00\nstart: Mon 19:00 on B\nteam: Owls: Ann",
      "league: Beside\ngame length: 2:00\nstart: Mon 17:30 on C",
      "league: Friday\ngame length: 2:00\nstart: Fri 17:30\nteam: Fish: Ann",
      "league: Middle\ngame length: 2:00\nstart: Mon 17:30 on A\nteam: Rocks: Ann",
    ].join("\n")
  )

  expect flexible_groups(Board(leagues, [1, 1, 1, 1, 1])) == [[2], [3], [0, 1, 4]]
}

test "leagues with dates are grouped only if their seasons overlap" {
  (first_day, groups) = each(("2027-10-18", 1), ("2027-10-19", 2))
  leagues = [
    samples.league("Open", 4, sheets: 2, from: "2027-10-04"),
    samples.league("Mixed", 4, sheets: 2, from: first_day),
  ]
  expect flexible_groups(Board(leagues, [3, 3])).size == groups
}
