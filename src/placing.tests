import ./club { League }
import ./samples
import ./validity

fn leftover_count(leagues: [League]) -> Int {
  var work = Board(leagues, leagues.map(league => league.weeks else panic("samples give weeks")))
  var rng = random.new(1)
  left = place(edit work, work.club.all_games(), 5000, edit rng)
  expect validity.passes_check(leagues, work.games()) == left.is_empty()
  expect work.games().size + left.size == work.club.pairings.size
  left.size
}

test "a round robin fits with no week or sheet to spare" {
  teams = each(2..=16)
  weeks = teams - 1 + teams % 2
  expect leftover_count([samples.league("Open", teams, sheets: teams / 2, starts: 1, weeks)]) == 0
}

test "leagues fill the same ice and keep their shared players apart" {
  var leagues =
    ["Open", "Mixed"].map(name => samples.league(name, 8, sheets: 4, starts: 2, weeks: 7))
  for team in 0..4 { samples.share_player(edit leagues, "Player {team}", team) }
  expect leftover_count(leagues) == 0
}

test "when the ice runs out, all of it has been used" {
  leagues = ["Open", "Mixed"].map(name => samples.league(name, 4, sheets: 3, starts: 1, weeks: 3))
  expect leftover_count(leagues) == 3
}

test "a tour visits each slot once, in order, and may begin at any" {
  work = Board([samples.league("Open", 2, sheets: 1, starts: 3)], [2])
  slots: List<(Int, Int)> = [(0, 0), (0, 1), (0, 2), (1, 0), (1, 1), (1, 2)]
  var rng = random.new(1), beginnings = Set<Int>()
  for _ in 0..100 {
    var visited = List<(Int, Int)>()
    for (week, starts) in Tour(work, 0, edit rng) {
      visited.append(starts.map(start => (week, start)))
    }

    first = slots.find(visited[0]) else panic("it's one of the season's slots")
    expect visited == slots[first..] + slots[..first]
    _ = beginnings.add(first)
  }

  expect beginnings.size == slots.size
}
