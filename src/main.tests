// These tests run the real main on a simulated machine.
import server/scenarios { CommandResult, run_command, start_command, write_file }

const sample = """
  sheets: A
  league: Open
    game length: 2:00
    start: Mon 21:00 late
    team: Rocks: Ann
    team: Brooms: Bo

  """

const sample_draw = """
  Open: 2 teams, 1 week

  Week  Day     Start       Sheet  Game
     1  Monday  21:00 late  A      Rocks v Brooms

  Team    Late games  Byes  Bye weeks
  Rocks            1     0
  Brooms           1     0

  """

fn with_tool(scene: fn()) {
  scenarios.run(main, autostart: false, files: [("club", sample)], scene)
}

test "a draw is printed from a file or from standard input" with scenarios {
  with_tool(() => {
    expect run_command("club --effort 1") == CommandResult { stdout: sample_draw }
    expect run_command("- --effort 1", input: sample) == CommandResult { stdout: sample_draw }
  })
}

test "with no draw, it exits with 1 and prints only the reason" with scenarios {
  with_tool(() => {
    expect run_command("-", input: sample.replace("Bo", "Ann")) == CommandResult {
      exit_code: 1,
      stderr: "No draw is possible.\nOpen: Rocks and Brooms have to meet, but Ann plays for both.\n",
    }
  })
}

test "bad input exits with 2" with scenarios {
  with_tool(() => {
    expect run_command("x")
      == CommandResult { exit_code: 2, stderr: "draw: \"x\": no such file or folder\n" }
    expect run_command("-", input: "{sample}team: rocks") == CommandResult {
      exit_code: 2,
      stderr: "draw: line 7: this league already has a team named rocks\n",
    }

    write_file("empty", "")
    expect run_command("empty")
      == CommandResult { exit_code: 2, stderr: "draw: empty: it has to begin with `sheets`\n" }

    write_file("latin1", [u8(0xe9)])
    expect run_command("latin1")
      == CommandResult { exit_code: 2, stderr: "draw: the file isn't UTF-8 text\n" }
    expect run_command("club --effort 0").exit_code == 2
  })
}

test "a reader that goes away ends the tool with 141" with scenarios {
  with_tool(() => {
    process = start_command("club --effort 1")
    process.close_output()
    expect process.wait_for_exit(1m) == 141
  })
}

fn with_result(club: Str, check: fn(CommandResult)) {
  with_tool(() => {
    write_file("club.txt", club)
    check(run_command("club.txt"))
  })
}

test "holidays aren't weeks, and a team that's away has a bye" with scenarios {
  club = """
    sheets: A
    closed: 2027-12-20 to 2028-01-02
    league: Open
      first day: 2027-12-14
      game length: 2:00
      weeks: 3
      start: Tue 18:30
      team: Rocks
      team: Brooms
      team: Hacks
      away: Rocks: 2027-12-14
      away: Brooms: 2028-01-04
    """

  stdout = """
    Open: 3 teams, 3 weeks

    Week  Date        Day      Start  Sheet  Game
       1  2027-12-14  Tuesday  18:30  A      Brooms v Hacks
       2  2028-01-04  Tuesday  18:30  A      Rocks v Hacks
       3  2028-01-11  Tuesday  18:30  A      Rocks v Brooms

    Team    Late games  Byes  Bye weeks
    Rocks            0     1  1
    Brooms           0     1  2
    Hacks            0     1  3

    """

  with_result(club, result => { expect result == CommandResult { stdout } })
}

test "leagues that begin in different weeks keep a shared player apart by date" with scenarios {
  club = """
    sheets: A, B
    league: Open
      first day: 2027-10-05
      game length: 2:00
      weeks: 2
      start: Tue 18:30 on A
      team: Rocks: Ann Lee
      team: Brooms
      away: Brooms: 2027-10-05
    league: Mixed
      first day: 2027-10-06
      game length: 2:00
      weeks: 2
      start: Tue 19:30 on B
      team: Pebbles: Ann Lee
      team: Hammers
    """

  stdout = """
    Open: 2 teams, 2 weeks

    Week  Date        Day      Start  Sheet  Game
       2  2027-10-12  Tuesday  18:30  A      Rocks v Brooms

    Team    Late games  Byes  Bye weeks
    Rocks            0     1  1
    Brooms           0     1  1

    Mixed: 2 teams, 2 weeks

    Week  Date        Day      Start  Sheet  Game
       2  2027-10-19  Tuesday  19:30  B      Pebbles v Hammers

    Team     Late games  Byes  Bye weeks
    Pebbles           0     1  1
    Hammers           0     1  1

    Shared player  Teams
    Ann Lee        Rocks (Open), Pebbles (Mixed)

    """

  with_result(club, result => { expect result == CommandResult { stdout } })
}

test "a game past midnight needs the next day, and one that ends at midnight doesn't"
    with scenarios {
  club = """
    sheets: A, B
    closed: 2027-11-01
    league: Owls
      first day: 2027-10-31
      game length: 2:00
      weeks: 1
      start: Sun 23:00 late on A
      team: Rocks
      team: Brooms
    league: Doubles
      first day: 2027-10-31
      game length: 2:00
      weeks: 1
      start: Sun 22:00 late on B
      team: Pebbles
      team: Hammers
    """

  stdout = """
    Owls: 2 teams, 1 week

    Week  Date        Day     Start       Sheet  Game
       1  2027-11-07  Sunday  23:00 late  A      Rocks v Brooms

    Team    Late games  Byes  Bye weeks
    Rocks            1     0
    Brooms           1     0

    Doubles: 2 teams, 1 week

    Week  Date        Day     Start       Sheet  Game
       1  2027-10-31  Sunday  22:00 late  B      Pebbles v Hammers

    Team     Late games  Byes  Bye weeks
    Pebbles           1     0
    Hammers           1     0

    """

  with_result(club, result => { expect result == CommandResult { stdout } })
}

test "a closure may be of one sheet, or for one league" with scenarios {
  club = """
    sheets: A, B
    closed: 2028-02-29 to 2028-03-07 on A
    league: Open
      first day: 2028-02-14
      last day: 2028-03-07
      closed: 2028-02-22
      game length: 2:00
      start: Tue 18:30
      team: Rocks
      team: Brooms
      away: Rocks: 2028-02-01 to 2028-02-15
      away: Brooms: 2028-03-07
    league: Seniors
      first day: 2028-02-22
      last day: 2028-03-07
      game length: 2:00
      start: Tue 10:00 on A
      team: Pebbles
      team: Hammers
    """

  stdout = """
    Open: 2 teams, 3 weeks

    Week  Date        Day      Start  Sheet  Game
       2  2028-02-29  Tuesday  18:30  B      Rocks v Brooms

    Team    Late games  Byes  Bye weeks
    Rocks            0     2  1, 3
    Brooms           0     2  1, 3

    Seniors: 2 teams, 1 week

    Week  Date        Day      Start  Sheet  Game
       1  2028-02-22  Tuesday  10:00  A      Pebbles v Hammers

    Team     Late games  Byes  Bye weeks
    Pebbles           0     0
    Hammers           0     0

    """

  with_result(club, result => { expect result == CommandResult { stdout } })
}

test "a season with no length ends with its last game, after an absence" with scenarios {
  club = """
    sheets: A
    closed: 2027-10-11 to 2027-10-17
    league: Open
      first day: 2027-10-06
      game length: 2:00
      start: Tue 18:30
      start: Thu 18:30
      team: Rocks
      team: Brooms
      away: Rocks: 2027-10-07 to 2027-10-19
    """

  stdout = """
    Open: 2 teams, 2 weeks

    Week  Date        Day       Start  Sheet  Game
       2  2027-10-21  Thursday  18:30  A      Rocks v Brooms

    Team    Late games  Byes  Bye weeks
    Rocks            0     1  1
    Brooms           0     1  1

    """

  with_result(club, result => { expect result == CommandResult { stdout } })
}

test "a season that's too short is counted in playing weeks" with scenarios {
  club = """
    sheets: A, B
    closed: 2027-10-12
    league: Open
      first day: 2027-10-05
      last day: 2027-10-19
      game length: 2:00
      start: Tue 18:30
      team: Rocks
      team: Brooms
      team: Hacks
      team: Pebbles
    """

  with_result(club, result => {
    expect result.exit_code == 1 and result.stdout == ""
    expect result.stderr.contains("need at least 3 weeks, and it has 2")
  })
}

test "a team that's away is blamed" with scenarios {
  club = """
    sheets: A, B
    league: Open
      first day: 2027-10-05
      game length: 2:00
      weeks: 3
      start: Tue 18:30
      team: Rocks
      team: Brooms
      team: Hacks
      team: Pebbles
      away: Hacks: 2027-10-12
    """

  with_result(club, result => {
    expect result.exit_code == 1 and result.stdout == ""
    expect result.stderr.contains("Hacks is away")
  })
}

test "a date that doesn't exist is refused with its line" with scenarios {
  club = """
    sheets: A
    league: Open
      first day: 2027-02-02
      game length: 2:00
      start: Tue 18:30
      team: Rocks
      team: Brooms
      away: Rocks: 2027-02-29
    """

  with_result(club, result => {
    expect result.exit_code == 2 and result.stdout == ""
    expect result.stderr.contains("line 8")
  })
}

test "the ice is free after a short game" with scenarios {
  club = """
    sheets: A
    league: Evening
      game length: 2:15
      weeks: 1
      start: Thu 18:00 for 1:30
      team: Rocks
      team: Brooms
    league: Mixed
      game length: 2:00
      weeks: 1
      start: Thu 19:30
      team: Hacks
      team: Pebbles
    """

  stdout = """
    Evening: 2 teams, 1 week

    Week  Day       Start  Sheet  Game
       1  Thursday  18:00  A      Rocks v Brooms

    Team    Late games  Byes  Bye weeks
    Rocks            0     0
    Brooms           0     0

    Mixed: 2 teams, 1 week

    Week  Day       Start  Sheet  Game
       1  Thursday  19:30  A      Hacks v Pebbles

    Team     Late games  Byes  Bye weeks
    Hacks             0     0
    Pebbles           0     0

    """

  with_result(club, result => { expect result == CommandResult { stdout } })
}

test "a start may have `late`, a length and sheets, in a file with dates" with scenarios {
  club = """
    sheets: A, B
    league: Evening
      first day: 2027-10-04
      last day: 2027-10-10
      game length: 2:15
      start: Tue 20:45 late for 1:30 on B
      team: Rocks
      team: Brooms
    """

  stdout = """
    Evening: 2 teams, 1 week

    Week  Date        Day      Start       Sheet  Game
       1  2027-10-05  Tuesday  20:45 late  B      Rocks v Brooms

    Team    Late games  Byes  Bye weeks
    Rocks            1     0
    Brooms           1     0

    """

  with_result(club, result => { expect result == CommandResult { stdout } })
}

test "a league's other starts keep its length" with scenarios {
  club = """
    sheets: A
    league: Evening
      game length: 2:15
      weeks: 1
      start: Tue 18:00
      start: Thu 18:00 for 1:30
      team: Rocks
      team: Brooms
    league: Juniors
      game length: 1:00
      weeks: 1
      start: Tue 19:30
      team: Cubs
      team: Pups
    league: Mixed
      game length: 2:00
      weeks: 1
      start: Thu 19:30
      team: Hacks
      team: Pebbles
    """

  stdout = """
    Evening: 2 teams, 1 week

    Week  Day       Start  Sheet  Game
       1  Thursday  18:00  A      Rocks v Brooms

    Team    Late games  Byes  Bye weeks
    Rocks            0     0
    Brooms           0     0

    Juniors: 2 teams, 1 week

    Week  Day      Start  Sheet  Game
       1  Tuesday  19:30  A      Cubs v Pups

    Team  Late games  Byes  Bye weeks
    Cubs           0     0
    Pups           0     0

    Mixed: 2 teams, 1 week

    Week  Day       Start  Sheet  Game
       1  Thursday  19:30  A      Hacks v Pebbles

    Team     Late games  Byes  Bye weeks
    Hacks             0     0
    Pebbles           0     0

    """

  with_result(club, result => { expect result == CommandResult { stdout } })
}

test "a start's games may be longer than its league's, up to a day" with scenarios {
  club = """
    sheets: A
    league: Marathon
      game length: 2:00
      weeks: 1
      start: Wed 09:00 FOR 24:00
      team: Rocks
      team: Brooms
    """

  stdout = """
    Marathon: 2 teams, 1 week

    Week  Day        Start  Sheet  Game
       1  Wednesday  09:00  A      Rocks v Brooms

    Team    Late games  Byes  Bye weeks
    Rocks            0     0
    Brooms           0     0

    """

  with_result(club, result => { expect result == CommandResult { stdout } })
}

test "a length of 0:00 is refused" with scenarios {
  club = """
    sheets: A, B
    league: Evening
      game length: 2:15
      start: Thu 18:00 for 0:00
      team: Rocks
      team: Brooms
    """

  with_result(club, result => {
    expect result.exit_code == 2 and result.stdout == ""
    expect result.stderr.contains("line 4:")
  })
}

test "a length before `late` is refused" with scenarios {
  club = """
    sheets: A, B
    league: Evening
      game length: 2:15
      start: Tue 20:45 for 1:30 late
      team: Rocks
      team: Brooms
    """

  with_result(club, result => {
    expect result.exit_code == 2 and result.stdout == ""
    expect result.stderr.contains("line 4:")
  })
}

test "a start can't be repeated with another length" with scenarios {
  club = """
    sheets: A, B
    league: Evening
      game length: 2:15
      start: Thu 18:00
      start: Thu 18:00 for 1:30
      team: Rocks
      team: Brooms
    """

  with_result(club, result => {
    expect result.exit_code == 2 and result.stdout == ""
    expect result.stderr.contains("line 5:")
  })
}

test "a league needs a game length even if its starts have theirs" with scenarios {
  club = """
    sheets: A, B
    league: Evening
      start: Thu 18:00 for 1:30
      team: Rocks
      team: Brooms
    """

  with_result(club, result => {
    expect result.exit_code == 2 and result.stdout == ""
    expect result.stderr.contains("line 2:")
  })
}

test "a full-width apostrophe doesn't make another player" with scenarios {
  club = """
    sheets: A, B
    league: Open
      game length: 2:00
      weeks: 1
      start: Tue 18:00 on A
      team: Rocks: Pat O'Neil
      team: Brooms
    league: Mixed
      game length: 2:00
      start: Tue 18:00 on B
      team: Pebbles: Pat O\u{ff07}Neil
      team: Hammers
    """

  stdout = """
    Open: 2 teams, 1 week

    Week  Day      Start  Sheet  Game
       1  Tuesday  18:00  A      Rocks v Brooms

    Team    Late games  Byes  Bye weeks
    Rocks            0     0
    Brooms           0     0

    Mixed: 2 teams, 2 weeks

    Week  Day      Start  Sheet  Game
       2  Tuesday  18:00  B      Pebbles v Hammers

    Team     Late games  Byes  Bye weeks
    Pebbles           0     1  1
    Hammers           0     1  1

    Shared player  Teams
    Pat O'Neil     Rocks (Open), Pebbles (Mixed)

    """

  with_result(club, result => { expect result == CommandResult { stdout } })
}

test "a control character doesn't make another player" with scenarios {
  club = """
    sheets: A, B
    league: Open
      game length: 2:00
      weeks: 1
      start: Tue 18:00 on A
      team: Rocks: Ann Lee
      team: Brooms
    league: Mixed
      game length: 2:00
      start: Tue 18:00 on B
      team: Pebbles: Ann Lee\u{1a}
      team: Hammers
    """

  stdout = """
    Open: 2 teams, 1 week

    Week  Day      Start  Sheet  Game
       1  Tuesday  18:00  A      Rocks v Brooms

    Team    Late games  Byes  Bye weeks
    Rocks            0     0
    Brooms           0     0

    Mixed: 2 teams, 2 weeks

    Week  Day      Start  Sheet  Game
       2  Tuesday  18:00  B      Pebbles v Hammers

    Team     Late games  Byes  Bye weeks
    Pebbles           0     1  1
    Hammers           0     1  1

    Shared player  Teams
    Ann Lee        Rocks (Open), Pebbles (Mixed)

    """

  with_result(club, result => { expect result == CommandResult { stdout } })
}

test "a minus sign for a hyphen doesn't hide that opponents share a player" with scenarios {
  club = """
    sheets: A
    league: Open
      game length: 2:00
      start: Tue 18:00
      team: Rocks: Mary-Jo
      team: Brooms: Mary\u{2212}Jo
    """

  stderr = """
    No draw is possible.
    Open: Rocks and Brooms have to meet, but Mary-Jo plays for both.

    """

  with_result(club, result => { expect result == CommandResult { exit_code: 1, stderr } })
}

test "a `closed` line that isn't indented like its league is refused" with scenarios {
  club = """
    sheets: A
    league: Open
      first day: 2027-12-14
      game length: 2:00
      start: Tue 18:00
      team: Rocks
      team: Brooms
    league: Mixed
      first day: 2027-12-14
      game length: 2:00
      start: Tue 20:00
      team: Pebbles
      team: Hammers

    closed: 2027-12-14
    """

  stderr = """
    draw: line 15: `closed` isn't indented, so move it above the first league, or indent it

    """

  with_result(club, result => { expect result == CommandResult { exit_code: 2, stderr } })
}

test "in a league with no indents, `closed` is that league's alone" with scenarios {
  club = """
    sheets: A
    league: Open
    first day: 2027-12-14
    game length: 2:00
    start: Tue 18:00
    team: Rocks
    team: Brooms
    league: Mixed
    first day: 2027-12-14
    game length: 2:00
    start: Tue 20:00
    team: Pebbles
    team: Hammers
      # Mixed takes a night off.
    closed: 2027-12-14
    """

  stdout = """
    Open: 2 teams, 1 week

    Week  Date        Day      Start  Sheet  Game
       1  2027-12-14  Tuesday  18:00  A      Rocks v Brooms

    Team    Late games  Byes  Bye weeks
    Rocks            0     0
    Brooms           0     0

    Mixed: 2 teams, 1 week

    Week  Date        Day      Start  Sheet  Game
       1  2027-12-21  Tuesday  20:00  A      Pebbles v Hammers

    Team     Late games  Byes  Bye weeks
    Pebbles           0     0
    Hammers           0     0

    """

  with_result(club, result => { expect result == CommandResult { stdout } })
}

test "closed ice isn't blamed on the teams" with scenarios {
  club = """
    sheets: A
    closed: 2027-10-05
    league: Open
      first day: 2027-10-05
      last day: 2027-10-05
      game length: 2:00
      start: Tue 18:30
      team: Rocks
      team: Brooms
    """

  stderr = """
    No draw is possible.
    Open: it has no playing weeks, as it has no start with open ice within its first and last days.

    """

  with_result(club, result => { expect result == CommandResult { exit_code: 1, stderr } })
}

test "a season whose days miss all of its starts isn't blamed on the teams" with scenarios {
  club = """
    sheets: A, B
    league: Mixed
      first day: 2027-10-06
      last day: 2027-10-11
      game length: 2:00
      start: Tue 18:30
      team: Rocks
      team: Brooms
      team: Hacks
      team: Pebbles
    """

  stderr = """
    No draw is possible.
    Mixed: it has no playing weeks, as it has no start with open ice within its first and last days.

    """

  with_result(club, result => { expect result == CommandResult { exit_code: 1, stderr } })
}

test "a league gets no late game for one that ends before it begins" with scenarios {
  club = """
    sheets: A
    league: Open
      first day: 2027-10-05
      last day: 2028-01-04
      closed: 2027-10-13 to 2028-01-03
      game length: 2:00
      start: Tue 21:00
      team: Hacks
      team: Guards
      away: Hacks: 2027-10-05
      away: Guards: 2028-01-04
    league: Winter
      first day: 2028-01-04
      game length: 2:00
      start: Tue 21:00 late
      start: Thu 18:00
      team: Rocks
      team: Brooms
    league: Fall
      first day: 2027-10-05
      game length: 2:00
      start: Tue 21:00
      team: Pebbles
      team: Hammers
    """

  stdout = """
    Open: 2 teams, 3 weeks

    Week  Date        Day      Start  Sheet  Game
       2  2027-10-12  Tuesday  21:00  A      Hacks v Guards

    Team    Late games  Byes  Bye weeks
    Hacks            0     2  1, 3
    Guards           0     2  1, 3

    Winter: 2 teams, 1 week

    Week  Date        Day       Start  Sheet  Game
       1  2028-01-06  Thursday  18:00  A      Rocks v Brooms

    Team    Late games  Byes  Bye weeks
    Rocks            0     0
    Brooms           0     0

    Fall: 2 teams, 1 week

    Week  Date        Day      Start  Sheet  Game
       1  2027-10-05  Tuesday  21:00  A      Pebbles v Hammers

    Team     Late games  Byes  Bye weeks
    Pebbles           0     0
    Hammers           0     0

    """

  with_result(club, result => { expect result == CommandResult { stdout } })
}
