// Finds the lengths of the seasons that have none set. They grow wherever games happen to be left
// over, so one league may have taken weeks that it could have shared with others.
import random { Rng }
import ./board { Board }
import ./club { Day, minutes_per_week }
import ./placing
import ./rivals
import ./timetable { End }

// Lengthens each season until all of its teams have been home for enough starts to play their
// games. No shorter season has a draw, and a search would take long to find that out a week at a
// time.
pub fn wait_for_every_team(edit board: Board) {
  for league in board.club.flexible_leagues() {
    entry = copy board.club.leagues[league]
    var unplayed = entry.teams.map(_ => entry.teams.size - 1), week = 0
    while unplayed.any(games => games > 0) {
      if end_of(board, league).week == week { board.set_end(league, End { week: week + 1 }) }
      for index, team in entry.teams {
        starts = entry.starts.count(start => {
          board.timetable.is_open(week, start)
            and not board.timetable.slots[start][week].away.has(team)
        })

        unplayed[index] -= min(starts, entry.games_per_week)
      }

      week += 1
    }
  }
}

// The board has to be full, and stays so. `shortest` is the same board before any season grew, and
// no season can be shorter than it is there.
pub fn shorten(edit board: Board, shortest: Board, patience: Int, edit rng: Rng) {
  flexible = board.club.flexible_leagues()
  if flexible.is_empty() { return }
  cut_weeks(edit board, flexible, shortest, patience, edit rng)
  if not board.club.has_dates() { return }

  // Only now is it known which leagues are rivals.
  groups = rivals.flexible_groups(board).filter(group => group.size > 1)
  for group in groups.sorted_by(each => -last_start(board, each, last_end(board, each).week)) {
    cut_days(edit board, group, patience, edit rng)
  }
}

// Gives every season the same end, and then takes a week from each in turn until it's stuck. So a
// season that ends sooner has room for the games that leave one that ends later.
fn cut_weeks(edit board: Board, flexible: [Int], shortest: Board, patience: Int, edit rng: Rng) {
  (grown, fewest, last) = (ends(board), ends(shortest), last_end(board, flexible))
  groups = rivals.flexible_groups(board)
  for league in flexible { board.set_end(league, last) }

  var stuck = List<Int>()
  for week in reverse 0..last.week {
    end = End { week }

    // The group that would end last goes first. Within one, a league that's sure to be stuck goes
    // first, and then the shortest, so that none is stretched just to take a rival's last week.
    turns = groups
      .map(group => group.filter(league => end_of(board, league).week == week + 1))
      .sorted_by(group => -last_start(board, group, week))
      .flat_map(group => group.sorted_by(league => (fewest[league] <= end, grown[league])))
    for league in turns {
      // Rivals are lengthened together, so once one is stuck, the rest keep what they grew to.
      if end < grown[league] and stuck.any(other => rivals.are_rivals(shortest, league, other)) {
        continue
      }

      if end < fewest[league] or not try_end(edit board, [league], end, patience, edit rng) {
        stuck.push(league)
      }
    }
  }
}

// Ends these rivals as early in their last week as they can, even if that lengthens a season that
// ends in an earlier week.
fn cut_days(edit board: Board, group: [Int], patience: Int, edit rng: Rng) {
  (before, last_week) = (ends(board), last_end(board, group).week - 1)
  earlier =
    board.club.flexible_leagues().filter(league => before[league] <= End { week: last_week })
  for league in earlier { board.set_end(league, End { week: last_week }) }
  for day in reverse 1..Day.all.size {
    end = End { week: last_week, day }
    if not try_end(edit board, group, end, patience, edit rng) { break }
  }

  // The earlier seasons now give back the weeks that they don't need.
  for league in earlier.sorted_by(each => -last_start(board, [each], before[each].week)) {
    for week in reverse before[league].week..end_of(board, league).weeks_begun() {
      if not try_end(edit board, [league], End { week }, patience, edit rng) { break }
    }
  }
}

// Gives each of these leagues that end. If the games don't fit, it puts everything back.
fn try_end(edit board: Board, leagues: [Int], end: End, patience: Int, edit rng: Rng) -> Bool {
  (old_ends, old_spots) = (ends(board), copy board.spots)
  for league in leagues { board.set_end(league, end) }
  lifted = board.club.all_games().filter(game => board.spots[game] is none)
  if placing.place(edit board, lifted, patience, edit rng).is_empty() { return true }

  for league in leagues { board.set_end(league, old_ends[league]) }
  board.restore(old_spots)
  false
}

fn end_of(board: Board, league: Int) -> End { board.timetable.seasons[league].end }

fn ends(board: Board) -> List<End> { board.timetable.seasons.map(season => season.end) }

fn last_end(board: Board, leagues: [Int]) -> End {
  leagues.map(league => end_of(board, league)).max() else panic("there's a league")
}

// Returns the minute of the last start with open ice that these leagues have before that week.
fn last_start(board: Board, leagues: [Int], before_week: Int) -> Int {
  starts = leagues.flat_map(league => board.club.leagues[league].starts)
  for week in reverse 0..before_week {
    open = starts.filter(start => board.timetable.is_open(week, start))
    if open.map(start => board.club.starts[start].begins).max() is some(begins) {
      return week * minutes_per_week + begins
    }
  }

  0
}
