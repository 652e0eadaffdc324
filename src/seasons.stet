// How a season gets its length. One with `weeks` or a last day is fixed, and has its length from
// the calendar. Any other is flexible, and gets its length in four steps:
// 1. It begins at its floor, which is the fewest weeks that its ice and its teams' absences allow.
// 2. It grows until all of its games have a spot.
// 3. Growing may have taken weeks that it could have shared with others, so weeks are cut.
// 4. With dates, each group of rivals (src/rivals.stet) then has days cut from its last week.
import random { Rng }
import ./board { Board }
import ./calendar
import ./capacity
import ./club { Day, League, minutes_per_week }
import ./obstacles
import ./placing
import ./rivals
import ./timetable { End }

// A flexible season before it grew. It can't end sooner than this, and these flexible leagues are
// its rivals however short their seasons are.
data Floor { end: End, rivals: Set<Int> }

// Returns a board with no game placed, on which each flexible season is at its floor.
pub fn empty_board(leagues: [League]) -> Board {
  var board = Board(leagues, leagues.map(first_length))
  for league in board.club.flexible_leagues() { wait_for_every_team(edit board, league) }
  board
}

// Places the flexible seasons' games, and leaves those seasons as short as it can. The board has to
// come from `empty_board`, and have all of the fixed seasons' games.
pub fn place_flexible_games(
  edit board: Board,
  growing_patience: Int,
  cutting_patience: Int,
  edit rng: Rng,
) {
  floors = floors_of(board)
  grow(edit board, growing_patience, edit rng)
  cut_weeks(edit board, floors, cutting_patience, edit rng)
  if board.club.has_dates { cut_days(edit board, cutting_patience, edit rng) }
}

fn first_length(league: League) -> Int {
  calendar.fixed_weeks(league)
    else obstacles.fewest_weeks(league)
    else panic("no ice is an obstacle")
}

// Lengthens the season until all of its teams have been home for enough starts to play their games.
// No shorter season has a draw, and a search would take long to find that out a week at a time.
fn wait_for_every_team(edit board: Board, league: Int) {
  entry = copy board.club.leagues[league]
  var unplayed = entry.teams.map(_ => entry.teams.size - 1), week = 0
  while unplayed.any(games => games > 0) {
    if end_of(board, league).week == week { board.set_end(league, End { week: week + 1 }) }
    open = entry.starts.filter(start => board.timetable.is_open(week, start))
    for index, team in entry.teams {
      starts = open.count(start => not board.timetable.slots[start][week].away.has(team))
      unplayed[index] -= min(starts, entry.games_per_week)
    }

    week += 1
  }
}

// Returns each flexible league's floor, from a board on which no season has grown.
fn floors_of(board: Board) -> Map<Int, Floor> {
  Map.of(board.club.flexible_leagues(), league => {
    (league, Floor { end: end_of(board, league), rivals: rivals.flexible_rivals(board, league) })
  })
}

// Places the flexible seasons' games, and adds weeks wherever some are left over. This always ends,
// because a league that keeps growing comes to weeks that are empty.
fn grow(edit board: Board, patience: Int, edit rng: Rng) {
  var left = board.club.all_games().filter(game => board.club.league_of(game).is_flexible)
  var idle_rounds = 0
  loop {
    // A league may wait a whole season for its ice, and each round is slower than the last. So the
    // longer nothing has fitted, the sooner a round gives up.
    waiting = left.size
    left = placing.place(edit board, left, patience / (idle_rounds + 1).pow(2), edit rng)
    if left.is_empty() { return }
    idle_rounds = if left.size < waiting { 0 } else { idle_rounds + 1 }
    for league in board.club.flexible_leagues() {
      count = left.count(game => board.club.pairings[game].league == league)
      if count == 0 { continue }
      added = max(1, count / capacity.weekly_limit(board.club.given[league]).games)
      board.set_weeks(league, board.timetable.seasons[league].weeks.size + added)
    }
  }
}

// Gives every flexible season the same end, and then takes a week from each in turn until it's
// stuck. So a season that ends sooner has room for the games that leave one that ends later.
fn cut_weeks(edit board: Board, floors: Map<Int, Floor>, patience: Int, edit rng: Rng) {
  if floors.is_empty() { return }
  (grown_ends, common_end) = (ends(board), last_end(board, floors.keys()))

  // The shortest of a group goes first, so that none is stretched just to take a rival's last week.
  groups = rivals.flexible_groups(board).map(group => group.sorted_by(league => grown_ends[league]))
  for league in floors.keys() { board.set_end(league, common_end) }

  var stuck = List<Int>()
  for week in reverse 0..common_end.week {
    end = End { week }
    for league in turns_to_cut(board, groups, floors, week) {
      // Rivals are lengthened together, so once one is stuck, the rest keep what they grew to.
      floor = floors[league]
      if end < grown_ends[league] and stuck.any(other => floor.rivals.has(other)) { continue }
      if end < floor.end or not try_end(edit board, [league], end, patience, edit rng) {
        stuck.push(league)
      }
    }
  }
}

// Returns the leagues whose last week this is, in the order in which they try to give it up. The
// group that would still end last goes first. Within one, those that are at their floor go first,
// since they're sure to be stuck.
fn turns_to_cut(
  board: Board,
  groups: [List<Int>],
  floors: Map<Int, Floor>,
  week: Int,
) -> List<Int> {
  groups
    .map(group => group.filter(league => end_of(board, league).week == week + 1))
    .sorted_by(group => -last_start(board, group, before_week: week))
    .flat_map(group => {
      at_floor = group.filter(league => floors[league].end.week > week)
      at_floor + group.filter(league => not at_floor.has(league))
    })
}

// Ends each group of rivals on as early a day as it can, beginning with the one that ends last.
fn cut_days(edit board: Board, patience: Int, edit rng: Rng) {
  // Cutting weeks may have parted some leagues that were rivals, or brought others together.
  groups = rivals.flexible_groups(board).filter(group => group.size > 1)
  for group in groups.sorted_by(each => -last_start(board, each, last_end(board, each).week)) {
    cut_last_week(edit board, group, patience, edit rng)
  }
}

// Ends the group as early in its last week as it can, even if that lengthens a season that ends in
// an earlier week.
fn cut_last_week(edit board: Board, group: [Int], patience: Int, edit rng: Rng) {
  (old_ends, last_week) = (ends(board), last_end(board, group).week - 1)
  earlier =
    board.club.flexible_leagues().filter(league => old_ends[league] <= End { week: last_week })
  for league in earlier { board.set_end(league, End { week: last_week }) }
  for day in reverse 1..Day.all.size {
    if not try_end(edit board, group, End { week: last_week, day }, patience, edit rng) { break }
  }

  // The earlier seasons now give back the weeks that they don't need.
  for league in earlier.sorted_by(each => -last_start(board, [each], old_ends[each].week)) {
    for week in reverse old_ends[league].week..end_of(board, league).weeks_begun() {
      if not try_end(edit board, [league], End { week }, patience, edit rng) { break }
    }
  }
}

// Gives each of these leagues that end. If the games don't fit, it puts everything back.
fn try_end(edit board: Board, leagues: [Int], end: End, patience: Int, edit rng: Rng) -> Bool {
  (old_ends, old_spots) = (ends(board), copy board.spots)
  for league in leagues { board.set_end(league, end) }
  lifted = board.club.all_games().filter(game => board.spots[game] is none)
  if placing.place(edit board, lifted, patience, edit rng).is_empty() { return true }

  for league in leagues { board.set_end(league, old_ends[league]) }
  board.restore(old_spots)
  false
}

fn end_of(board: Board, league: Int) -> End { board.timetable.seasons[league].end }

fn ends(board: Board) -> List<End> { board.timetable.seasons.map(season => season.end) }

fn last_end(board: Board, leagues: [Int]) -> End {
  leagues.map(league => end_of(board, league)).max() else panic("there's a league")
}

// Returns the minute of the last start with open ice that these leagues have before that week.
fn last_start(board: Board, leagues: [Int], before_week: Int) -> Int {
  starts = leagues.flat_map(league => board.club.leagues[league].starts)
  for week in reverse 0..before_week {
    open = starts.filter(start => board.timetable.is_open(week, start))
    if open.map(start => board.club.starts[start].begins).max() is some(begins) {
      return week * minutes_per_week + begins
    }
  }

  0
}
