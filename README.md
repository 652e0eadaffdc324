# League draw generator

This program makes a curling club's draw, which is the season's schedule of who plays whom, when, and
on which sheet of ice. You describe your leagues in a text file, and it gives each one a round robin,
in which every team plays every other once. Teams that share a player never play at overlapping times,
even in different leagues. Byes (weeks without a game) and late games are spread as evenly as its
search can manage. If you give dates, it also works around closed ice and teams that are away.

It's a small command for organizers, and a library for Stet programmers.

## Making a draw

Write down your sheets, and each league's start times and teams. This is examples/small.txt:

    # One league has one sheet, with an early game and a late one on Tuesdays.
    sheets: A

    league: Open
      game length: 2:15
      start: Tue 18:30
      start: Tue 20:45 late
      team: Rocks: Ann Lee, Bo Chen
      team: Brooms: Cy Diaz, Dev Patel
      team: Hacks: Eve Roy
      team: Pebbles
      team: Hammers

From the project's folder, build the command, and run it on that file:

    stet build
    tmp/main examples/small.txt

It prints each league's games, and then each team's late games and byes:

    Open: 5 teams, 5 weeks

    Week  Day      Start       Sheet  Game
       1  Tuesday  18:30       A      Rocks v Brooms
       1  Tuesday  20:45 late  A      Hacks v Pebbles
       2  Tuesday  18:30       A      Pebbles v Hammers
       2  Tuesday  20:45 late  A      Brooms v Hacks
       3  Tuesday  18:30       A      Hacks v Hammers
       3  Tuesday  20:45 late  A      Rocks v Pebbles
       4  Tuesday  18:30       A      Rocks v Hacks
       4  Tuesday  20:45 late  A      Brooms v Hammers
       5  Tuesday  18:30       A      Brooms v Pebbles
       5  Tuesday  20:45 late  A      Rocks v Hammers

    Team     Late games  Byes  Bye weeks
    Rocks             2     1  2
    Brooms            2     1  3
    Hacks             2     1  5
    Pebbles           2     1  4
    Hammers           2     1  1

If any players are on several teams, it lists them at the end. Read that list, since a misspelled name
counts as another person, and there's no warning. examples/club.txt is a larger club with such players.

The same file and options always give the same draw. Add `--seed 2`, or any other number, to try for
another. Add `--effort 50` to search for longer than the default effort of 10. A file named `-` is
standard input.

If there's no draw, the command says what got in the way. "No draw is possible" is certain, as when two
opponents share a player. "No draw was found" means that the search gave up, and it shows what
blocked the games that were left over. The exit code is 1 for either, 2 for bad input, and 3 if the
output couldn't be written.

### How long it takes

A few leagues take about a second. These clubs take longer:

| Club | Time |
|-|-|
| A full week of 21 leagues of 16 teams | About 10 seconds |
| A league of 24 teams, with 42 starts a week and few byes | About 10 seconds |
| A large club with thousands of `closed` lines | As much as 40 seconds |
| A league of 100 teams | Up to a minute |
| Many leagues without `weeks` on the same ice, or a season of hundreds of weeks | From 20 seconds to several minutes |

## The file

Each line has a key, a colon and a value. A comment begins with `#`, and has a line to itself.

| Line | Meaning |
|-|-|
| `sheets` | The club's sheets. This comes first. |
| `league` | Begins a league. There may be any number. |
| `game length` | Hours and minutes, up to 24:00. Include any time needed between games. |
| `start` | A weekly start time, on the 24-hour clock. `late` marks it as late, `for` gives its games their own length, and `on` limits it to some sheets. Those that it has come in that order, as in `Tue 20:45 late on A, B`. |
| `team` | A team's name, and then its players, if they're known, with commas between them. |
| `weeks` | Optional, up to 1000. The length of the league's season. |
| `games per week` | Optional, up to 1000. The most that a team may play in a week, which is 1 by default. |

Case, spacing, invisible characters and the style of an apostrophe or a hyphen don't matter in names,
so "Ann McKay" is "ann mc kay". The same name is the same person, or the same sheet, in every league.

| These marks | Count as |
|-|-|
| Curly and reversed quotes (U+2018, U+2019, U+201B), grave and acute accents by themselves (U+0060, U+00B4), primes (U+2032, U+02B9), the ʻokina (U+02BB), and the modifier and full-width apostrophes (U+02BC, U+FF07) | `'` |
| Every Unicode dash (category Pd, such as U+2010 to U+2015 and U+FF0D), the minus sign (U+2212) and the hyphen bullet (U+2043) | `-` |
| White space, control characters (U+0000 to U+001F and U+007F to U+009F), and Unicode's default ignorable characters, such as a soft hyphen or a zero-width space | nothing |

The file's lines end with LF or CR LF. Any other line break inside a line is refused, even in a name.

## How long a season is

A league with `weeks`, or with a `last day` (see Dates), has a season of just that length. A league
with neither has a flexible season, which is as short as the search can make it.

Leagues that want the same ice or the same players at the same time are rivals. When several flexible
leagues are rivals, the search makes the last of them end as early as it can, so the others may run
longer than they would alone. To keep one of them short, give it `weeks`. NOTES.md has the finer points.

## A start's own game length

    game length: 2:15
    start: Tue 18:30
    start: Tue 20:45 late for 1:30 on A, B
    start: Thu 18:00 for 1:30

A game at a start with `for` lasts that long, and its sheet and its players are free once it ends. The
length is written as `game length` is, from 0:01 to 24:00, and may be shorter or longer than the
league's. The league's other starts keep its `game length`, which every league still has to give.

`for` comes once, after `late` and before `on`, and its case doesn't matter. It works with dates and
without, and closures and absences go by it too. A league can't have two starts on the same day at the
same time, even with different lengths. The printed tables don't show lengths.

## Dates

    sheets: A, B, C
    closed: 2027-12-20 to 2028-01-02

    league: Open
      first day: 2027-11-30
      last day: 2028-01-25
      closed: 2028-01-11 on A, B
      game length: 2:15
      start: Tue 18:30
      team: Rocks
      team: Brooms
      away: Rocks: 2027-12-06 to 2027-12-12

| Line | Meaning |
|-|-|
| `first day` | No game of this league starts before it. If the file has any of these four lines, every league needs this one. |
| `last day` | Optional, in place of `weeks`. No game of this league starts after it. |
| `closed` | A date, or a range with both ends included. `on` limits it to some sheets. Between `sheets` and the first league, it closes the ice to everyone. Within a league, it closes it to that league alone. |
| `away` | One of this league's teams, and then a date or a range when it can't play. It may come before its `team` line. |

Within a league, a `closed` line that isn't indented is refused if any earlier line of that league is,
comments and blank lines aside. Move it above the first league to close the ice to everyone, or indent
it to close it to that league. A league with no indents gets no such check, so a `closed` line at the
end of a file like that closes only the last league's ice.

Dates are from 2000 to 2099, and no two in a file may be more than 1,000 days apart. Closures and
absences may repeat, overlap or lie outside the season. Each runs from midnight to midnight, and no
minute of a game falls within it. So a game that runs past midnight needs the next day too, and one
that ends at midnight doesn't. Clock changes are ignored.

A league's playing weeks are the Monday-to-Sunday weeks in which it has a start, within its first and
last days, with a sheet open for the whole game. Only those are numbered, from 1 in each league, and
only those count toward `weeks` or can be byes. Absences and other leagues' games don't change which
weeks they are, so a team that's away all week has a bye.

Each games table then has a `Date` column, with the day on which the game starts. When the search gives
up, it doesn't count the starts that are closed, and it blames a start on an absence before any other
reason. examples/dated.txt is a whole club with dates.

## The library

`scheduler.build(leagues)` takes the `League` values of src/club.stet, and returns a `Draw` or fails
with a `NoDraw` that holds the reasons as data. The calendar is each League's `first_day`,
`last_day` and `closures`, and each Team's `away`. To close the ice to everyone, give every league that
closure. A Start may have its own `game_minutes`, and without them it has its League's.

A Draw has `games`, `date`, `weeks`, `bye_weeks` and `late_games`. Its weeks are each league's playing
weeks, counted from 0, and its teams and starts are positions in their league's lists. Asking about a
league, a team or a game that isn't there is a panic.
`Draw.of(leagues, games)` checks a draw that was edited by hand, in which the games, and each game's
two teams, may be in any order. It refuses one that breaks any rule, including the calendar's.
`club_file.parse` reads the file, and `report` writes the text. examples/library.stet is a whole
program that uses it.

### How the search works

The search works on a board (src/board.stet), which holds the games of a numbered club
(src/numbered.stet) on its timetable (src/timetable.stet). It places games one at a time and evicts
those in the way (src/placing.stet), and finds the lengths of the seasons that have none set
(src/seasons.stet). It then moves chains of games, and keeps each change that's no less fair
(src/balancing.stet, src/fairness.stet).

## What's proved, and what's tested

The proofs cover `build`, from the leagues that it's given to its answer. Reading the file, deciding
that two names are the same person or sheet, and printing are only tested. The proofs take the calendar
to end with the year 9999, and don't show that `build` finishes, or that it never panics.

**Checked on every call.** The search itself isn't proved. Its answer goes through a check, and `build`
panics if that fails. It's proved that no Draw can be made without passing the check, and that it
accepts exactly the draws in which:
- every team meets every other in its league once, and nobody else
- no sheet, team or player is in two games in the same minute, even in leagues that begin on different
  days, and nobody is on both sides of a game
- every game is at one of its league's start times and sheets, and within its season
- no team plays more than its league's `games per week`
- no minute of a game is on a sheet that's closed to its league, or while either team is away, and
  every game starts within its league's first and last days
- every league has a first day, if any has a date

**Proved.**
- The check and the playing weeks take each game to last as long as its start says, or as long as its
  league says if the start gives no length.
- A Draw's bye weeks and late counts are those of its games. With dates, only playing weeks are
  numbered, so a week without ice for a league is nobody's bye.
- A game's date is the one that was checked, and is on its start's day of the week.
- When `build` says that no draw is possible, there is none. It gives at least one reason, and each is
  true of the league that it names: opponents share that player, it has no ice or no first day, or its
  season is too short.
- When a season is called too short, its numbers of games and playing weeks are right, and no
  arrangement could fit more games in a week than the reason says. Fewer may fit, so the weeks that it
  asks for are needed, but may not be enough. If it has no playing weeks, then it has no start with open
  ice within its first and last days.
- If opponents share a player, or a league with a game to play has no start with a sheet, `build` says
  that no draw is possible. Other clubs that have no draw may only get "No draw was found".

**Only tested.** Most of these tests use clubs that are made up at random.
- The search finds a draw and makes it even. On tiny clubs, it matches a slow model that tries every
  draw. The search itself doesn't try them all, so on a very tight club it can miss a draw, or the
  fairest one.
- Flexible seasons are short. On tiny clubs, the model can't end the last of them in an earlier week,
  or two dated rivals on an earlier day. A few larger clubs are compared with lengths that were worked
  out by hand.
- Flexible seasons are even. On tiny clubs, the model finds no fairer draw of the same lengths. That
  isn't tried where starts have their own lengths, or on flexible rivals with dates.
- A league costs no needless week or late game to one that isn't its rival. Tiny clubs are compared
  with the model, and in larger ones, one night's leagues have to end when they do without another's.
- A flexible season doesn't take long to wait for ice, a player or a team that's away. A few clubs are
  timed.
- The reasons under "No draw was found" are true. The leftover games, each reason and each count match
  a model that works from the games of the best attempt.
- The number of games that a league's ice is said to hold in a week, with nothing closed, isn't too
  high. That decides whether a short season is called impossible or is left to the search.
- The file is read correctly. Clubs are written in the ways that the format allows, and have to be read
  back exactly. With a comment at a line's end, or a common slip for a comma, they have to be refused
  or keep their ice, players and dates.
- Two names match just when their letters do, however they're typed.
- The printed games, dates and counts are those of the draw, and a league is told that it has no
  playing weeks just when that's so. The list of shared players and the rest of the reasons' wording
  are tried on samples.
- The library refuses to give counts for a team that isn't there.

`stet prove` checks the proofs, and `stet test --scripts` runs the tests. Each module's tests are beside
it in src/, whole files with their answers are in src/cases/, and the scripts in test/ try the built
command on large clubs and on this page's first draw.
