import ./club_file
import ./draw { Draw }
import ./quick
import ./samples

fn late_counts(built: Draw, league: Size) -> List<Int> {
  List.filled_by(built.leagues[league].teams.size, team => built.late_games(league, team))
}

fn is_even(counts: [Int]) -> Bool { counts.all(a => counts.all(b => a - b <= 1)) }

test "late games are as few as the ice allows, and within one of each other" {
  teams = each(6..=11)
  weeks = teams - 1 + teams % 2
  sheets = (teams / 2).ceil_div(2)
  counts = late_counts(quick.build([samples.league("Open", teams, sheets, 2, weeks)]), 0)
  expect is_even(counts)
  expect counts.sum() == 2 * (teams / 2 - sheets) * weeks
}

test "nobody plays late if there's room to play early" {
  built = quick.build([samples.league("Open", 6, sheets: 3, starts: 2, weeks: 5)])
  expect late_counts(built, 0).sum() == 0
}

test "late games are even across leagues that share ice and players" {
  var leagues = ["Open", "Mixed"].map(name => samples.league(name, 6, 3, 2, weeks: 5))
  for team in 0..2 { samples.share_player(edit leagues, "Player {team}", team) }
  built = quick.build(leagues)
  expect is_even(late_counts(built, 0) + late_counts(built, 1))
}

test "byes are even when teams may play twice in a week" {
  var leagues = [samples.league("Open", 6, sheets: 1, starts: 2, weeks: 8)]
  leagues[0].games_per_week = 2
  built = quick.build(leagues)
  for team in 0..6 { expect built.bye_weeks(0, team).size == 3 }
}

test "a team's byes are kept apart" {
  built = quick.build([samples.league("Open", 8, sheets: 3, starts: 1, weeks: 10)])
  for team in 0..8 {
    byes = built.bye_weeks(0, team)
    expect byes.size == 3 and not byes.any(week => byes.has(week + 1))
  }
}

test "when a shared player forces late games on one team, its league is evened up to match" {
  var leagues = [
    samples.league("Open", 6, sheets: 6, starts: 2, weeks: 5),
    samples.league("Early", 4, sheets: 6, starts: 1, weeks: 3),
  ]
  samples.share_player(edit leagues, "Ann", 0)
  expect late_counts(quick.build(leagues), 0).sorted() == [2, 2, 2, 2, 3, 3]
}

test "byes and late games are within one of each other in a season with no length" {
  (teams, games_per_week) = (each(5..=10), each(1, 2))
  var league = samples.league("Open", teams, sheets: 2, starts: 2, weeks: none)
  league.games_per_week = games_per_week
  built = quick.build([league])
  expect built.weeks(0) == league.game_count().ceil_div(min(4, teams * games_per_week / 2))
  expect is_even(late_counts(built, 0))
  expect is_even(List.filled_by(teams, team => built.bye_weeks(0, team).size))
}

test "a late game is avoided even if that moves games on both sides of Sunday midnight" {
  leagues = club_file.parse("""
    sheets: A, B
    league: Open
      game length: 1:59
      games per week: 2
      start: Mon 0:01 late on B
      start: Mon 1:00
      team: Rocks: Bo
      team: Brooms
      team: Hacks
    league: Night
      game length: 2:01
      weeks: 3
      games per week: 2
      start: Mon 2:00 late
      start: Sun 23:00
      team: Bats
      team: Owls: Bo
      team: Moths
    """)
  expect late_counts(quick.build(leagues, seed: each(1..=20)), 1) == [0, 0, 0]
}
