// These tests run the real main on a simulated machine. They cover the command's input, output and
// exit codes, and src/cases/ has whole clubs, by subject.
import server/scenarios { CommandResult, run_command, start_command, write_file }

const sample = """
  sheets: A
  league: Open
    game length: 2:00
    start: Mon 21:00 late
    team: Rocks: Ann
    team: Brooms: Bo

  """

const sample_draw = """
  Open: 2 teams, 1 week

  Week  Day     Start       Sheet  Game
     1  Monday  21:00 late  A      Rocks v Brooms

  Team    Late games  Byes  Bye weeks
  Rocks            1     0
  Brooms           1     0

  """

fn with_file(club: Str, scene: fn()) {
  scenarios.run(main, autostart: false, files: [("club", club)], scene)
}

// Runs the command on a file that holds this text.
pub fn run_on(club: Str, options: Str = "") -> CommandResult {
  var result = CommandResult {}
  with_file(club, () => { result = run_command("club {options}") })
  result
}

test "a draw is printed from a file or from standard input" with scenarios {
  with_file(sample, () => {
    expect run_command("club --effort 1") == CommandResult { stdout: sample_draw }
    expect run_command("- --effort 1", input: sample) == CommandResult { stdout: sample_draw }
  })
}

test "standard input may come from Windows, and have a league that isn't full yet" with scenarios {
  club = """
    \u{feff}# Not full yet
    sheets: A
    league: Juniors
      game length: 1:00
      weeks: 2
      start: Sat 9:00
      team: Cubs: Ann Lee

    """

  stdout = """
    Juniors: 1 team, 2 weeks

    Week  Day  Start  Sheet  Game

    Team  Late games  Byes  Bye weeks
    Cubs           0     2  1, 2

    """

  with_file(sample, () => {
    expect run_command("-", input: club.replace("\n", "\r\n")) == CommandResult { stdout }
  })
}

test "with no draw, it exits with 1 and prints only the reason" with scenarios {
  with_file(sample, () => {
    expect run_command("-", input: sample.replace("Bo", "Ann")) == CommandResult {
      exit_code: 1,
      stderr: "No draw is possible.\nOpen: Rocks and Brooms have to meet, but Ann plays for both.\n",
    }
  })
}

test "bad input exits with 2" with scenarios {
  with_file(sample, () => {
    expect run_command("x")
      == CommandResult { exit_code: 2, stderr: "draw: \"x\": no such file or folder\n" }
    expect run_command("-", input: "{sample}team: rocks") == CommandResult {
      exit_code: 2,
      stderr: "draw: line 7: this league already has a team named rocks\n",
    }

    write_file("empty", "")
    expect run_command("empty")
      == CommandResult { exit_code: 2, stderr: "draw: empty: it has to begin with `sheets`\n" }

    write_file("latin1", [u8(0xe9)])
    expect run_command("latin1")
      == CommandResult { exit_code: 2, stderr: "draw: the file isn't UTF-8 text\n" }
    expect run_command("club --effort 0").exit_code == 2
  })
}

test "a reader that goes away ends the tool with 141" with scenarios {
  with_file(sample, () => {
    process = start_command("club --effort 1")
    process.close_output()
    expect process.wait_for_exit(1m) == 141
  })
}
