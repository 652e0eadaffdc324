// Builds a draw by calling the library, with no file.
import time { Date }
import /src/club { Closure, ClubDate, Dates, League, Player, Sheet, Start, Team }
import /src/report
import /src/scheduler

fn day(text: Str) -> ClubDate { Date.parse(text) else panic("this date exists") }

fn main() -> u8 {
  league = League {
    name: "Open",
    game_minutes: 120,
    first_day: day("2027-12-14"),
    closures: [Closure { dates: Dates { first: day("2027-12-20"), last: day("2028-01-02") } }],
    starts: [Start { day: :tuesday, minute: 19 * 60, sheets: [Sheet("A"), Sheet("B")] }],
    teams: [
      Team { name: "Rocks", players: [Player("Ann Lee")] },
      Team { name: "Brooms", players: [Player("Bo Chen")] },
      Team { name: "Hacks", players: [Player("Cy Diaz")] },
    ],
  }

  draw = scheduler.build([league]) catch failure {
    Console.print(report.explain(failure))
    return 1
  }

  for game in draw.games {
    (first, second) = (league.teams[game.first], league.teams[game.second])
    date = draw.date(game) else panic("the league has a first day")
    Console.print(
      "Week {game.week + 1}, {date}, sheet {game.sheet.name}: {first.name} v {second.name}"
    )
  }

  Console.print("Rocks have {draw.bye_weeks(league: 0, team: 0).size.with_noun("bye")}.")
  0
}
