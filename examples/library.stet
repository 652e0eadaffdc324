// Builds a draw by calling the library, with no file.
import /src/club { League, Player, Sheet, Start, Team }
import /src/report
import /src/scheduler

fn main() -> u8 {
  league = League {
    name: "Open",
    game_minutes: 120,
    starts: [Start { day: :tuesday, minute: 19 * 60, sheets: [Sheet("A"), Sheet("B")] }],
    teams: [
      Team { name: "Rocks", players: [Player("Ann Lee")] },
      Team { name: "Brooms", players: [Player("Bo Chen")] },
      Team { name: "Hacks", players: [Player("Cy Diaz")] },
    ],
  }

  draw = scheduler.build([league]) catch failure {
    Console.print(report.explain(failure))
    return 1
  }

  for game in draw.games {
    (first, second) = (league.teams[game.first], league.teams[game.second])
    Console.print("Week {game.week + 1}, sheet {game.sheet.name}: {first.name} v {second.name}")
  }

  Console.print("Rocks have {draw.bye_weeks(league: 0, team: 0).size.with_noun("bye")}.")
  0
}
