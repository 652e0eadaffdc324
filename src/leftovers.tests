import ./board { Spot }
import ./club { Closure }
import ./club_file
import ./clubs
import ./quick
import ./reasons
import ./samples
import ./scheduler

test "a player who has more games than there are times is named" {
  var leagues = [
    samples.league("Open", 2, sheets: 2, starts: 1, weeks: 1),
    samples.league("Mixed", 2, sheets: 2, starts: 1, weeks: 1),
  ]
  samples.share_player(edit leagues, "Ann", 1)
  [left] = quick.leftovers_of(leagues) else panic("one of the two games fits")
  other = if left.league == "Open" { "Mixed" } else { "Open" }
  expect left == Leftover {
    league: left.league,
    first: "{left.league} 1",
    second: "{left.league} 2",
    slots: 1,
    blocks: [Block { reason: :player_is_busy("Ann", "{other} 2", other), slots: 1 }],
  }
}

test "leagues that need more ice than they have between them are told so" {
  left = quick.leftovers_of(["Open", "Mixed"].map(name => samples.league(name, 4, 3, 1, weeks: 3)))
  expect left.size == 3
  for game in left {
    expect game.blocks.has(Block { reason: :sheets_are_taken(["Mixed", "Open"]), slots: 3 })
    expect game.blocks.any(block => block.reason == :team_is_busy(game.first))
  }
}

test "a start that's closed isn't counted, and one at which a team is away is blamed on that alone" {
  var leagues = ["Open", "Mixed"].map(name => samples.league(name, 2, 1, 1, weeks: 1))
  for edit league in leagues { league.first_day = samples.date("2027-10-04") }
  leagues[0].weeks = 2
  leagues[0].closures = [Closure { dates: samples.day("2027-10-11") }]
  leagues[0].teams[0].away = [samples.day("2027-10-04")]
  leagues[0].teams[1].away = [samples.dates("2027-10-04", "2027-10-18")]
  [left] = quick.leftovers_of(leagues) else panic("only Mixed can play")
  expect left.slots == 2
  expect left.blocks == [
    Block { reason: :team_is_away("Open 2"), slots: 2 },
    Block { reason: :team_is_away("Open 1"), slots: 1 },
  ]
}

test "a team whose next game is just after Sunday midnight isn't said to be playing that week" {
  leagues = club_file.parse("""
    sheets: A, B
    league: Open
      game length: 2:00
      start: Mon 0:30
      start: Sun 23:00
      team: Rocks
      team: Brooms
      team: Hacks
    """)

  // Rocks play Brooms on the second Monday, which blocks the first Sunday for Rocks v Hacks.
  var board = Board(leagues, [2])
  board.place(0, Spot { week: 1, start: 0, sheet: 0 })
  expect explain(board, 1).blocks == [
    Block { reason: :team_is_busy("Rocks"), slots: 2 },
    Block { reason: :team_is_playing("Rocks"), slots: 1 },
  ]
}

test "when no draw is found, each reason and its count are true of the best attempt" {
  set_time_limit(120s)
  (has_dates, has_lengths) = each((false, false), (true, false), (true, true))
  var seen = List<Reason>()
  for seed in 0..150 {
    var leagues = clubs.crowded(seed)
    if has_dates { leagues = clubs.dated(leagues, seed) }
    if has_lengths { leagues = clubs.with_lengths(leagues, seed) }
    left = quick.leftovers_of(leagues) catch :impossible(_) { continue }
    reasons.expect_true(leagues, scheduler.best_quick_attempt(leagues), left)
    seen.extend(left.flat_map(game => game.blocks.map(block => block.reason)))
  }

  expect seen.count(reason => reason is :player_is_busy(_, _, _)) >= 20
  expect seen.count(reason => reason is :sheets_are_taken([_, _, ..])) >= 20
  expect seen.count(reason => reason is :team_is_busy(_)) >= 20
  expect seen.count(reason => reason is :team_is_playing(_)) >= 20
  if has_dates {
    expect seen.count(reason => reason is :team_is_away(_)) >= 20
  }
}
