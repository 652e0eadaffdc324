import random
import sim
import tasks
import ./club { Closure, Sheet }
import ./club_file
import ./clubs
import ./quick
import ./samples { date, day }

const sample = """
  sheets: A
  league: Open
    game length: 2:00
    start: Mon 18:00
    start: Mon 20:00 late
    team: Rocks
    team: Brooms
    team: Hacks
  """

fn games() -> List<Game> {
  [
    Game { league: 0, first: 0, second: 1, week: 0, start: 1, sheet: Sheet("A") },
    Game { league: 0, first: 1, second: 2, week: 3, start: 0, sheet: Sheet("A") },
    Game { league: 0, first: 0, second: 2, week: 1, start: 1, sheet: Sheet("A") },
  ]
}

test "a season with no length ends with its last game" {
  draw = Draw.of(club_file.parse(sample), games()) else panic("the games are valid")
  expect draw.weeks(0) == 4
  expect [0, 1, 2].map(team => draw.bye_weeks(0, team)) == [[2, 3], [1, 2], [0, 2]]
  expect [0, 1, 2].map(team => draw.late_games(0, team)) == [2, 1, 1]
}

test "the empty weeks at the end of a given season are byes" {
  draw = Draw.of(club_file.parse("{sample}\nweeks: 6"), games()) else panic("the games are valid")
  expect draw.bye_weeks(0, 1) == [1, 2, 4, 5]
}

test "a game that was edited by hand may name its teams in either order" {
  var edited = games()
  edited[0] = Game { ..edited[0], first: 1, second: 0 }
  expect Draw.of(club_file.parse(sample), edited)?.games == edited
}

test "a draw is accepted, with the same counts, however its games are written" (seed: u32) {
  leagues = clubs.to_the_minute(seed)
  built = quick.build(leagues) catch _ { return }
  var rng = random.new(seed), rewritten = copy built.games
  rng.shuffle(edit rewritten)
  for edit game in rewritten {
    if rng.chance(0.5) { (game.first, game.second) = (game.second, game.first) }
    game.sheet = Sheet(game.sheet.name.lower_ascii())
  }

  draw = Draw.of(leagues, rewritten) else panic("it's the same draw")
  for index, league in leagues {
    for team in 0..league.teams.size {
      expect draw.bye_weeks(index, team) == built.bye_weeks(index, team)
      expect draw.late_games(index, team) == built.late_games(index, team)
    }
  }
}

test "part of a draw isn't a draw" {
  expect Draw.of(club_file.parse(sample), games()[1..]) is none
}

test "there are no counts for a team or a league that the draw doesn't have" {
  sim.allow_panics(2)
  draw = Draw.of(club_file.parse(sample), games()) else panic("the games are valid")
  (league, team) = each((0, 3), (1, 0))
  expect tasks.isolated(() => draw.bye_weeks(league, team)) fails tasks.StopReport { .. }
  expect tasks.isolated(() => draw.late_games(league, team)) fails tasks.StopReport { .. }
}

test "a game of a league that isn't there is refused" {
  stray = Game { ..games()[0], league: 1, week: 9 }
  expect Draw.of(club_file.parse(sample), games() + [stray]) is none
}

test "games have dates, and a week without ice is nobody's bye" {
  var leagues = club_file.parse(sample)
  expect Draw.of(leagues, games())?.date(games()[0]) is none

  leagues[0].first_day = date("2027-12-14")
  leagues[0].last_day = date("2028-01-24")
  leagues[0].closures = [Closure { dates: day("2027-12-27") }]
  draw = Draw.of(leagues, games()) else panic("the games are valid")
  expect games().filter_map(game => draw.date(game)).map(each => "{each}")
    == ["2027-12-20", "2028-01-17", "2028-01-03"]
  expect draw.weeks(0) == 5 and draw.bye_weeks(0, 1) == [1, 2, 4]
}
