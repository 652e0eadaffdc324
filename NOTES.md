# Notes

## Open questions
None.

## Rules that must always hold
1. We play every other team in our league exactly once, and nobody else.
2. When we get to our sheet, no other game is on it, from any league.
3. I'm never due in two games at once, or on both sides of one, however many teams I'm on, and in
   whichever of README.md's ways my name is typed. This and rule 2 go by the printed dates and times,
   whenever each league begins.
4. Our games are at our league's start times, on its sheets, within its season, and no more in a
   week than it allows.
5. The byes and late games reported for us are the ones in the draw, and they're shared as evenly as
   the search can manage.
6. If there's no draw, I'm told what got in the way. I'm never given part of a draw, or told that
   one is impossible when it isn't. Every reason and number is true of the calendar.
7. We never play on ice that's closed, while either team is away, or starting outside our league's
   first and last days.
8. A week without ice for our league is nobody's bye.
9. Our game lasts as long as its start says, or as long as our league says if the start gives no
   length. Every rule above goes by that length.
10. A league that's never our rival for ice or players costs us no needless late game or week.

## Other rules
**Time**
- Without dates, every league starts in the same week, which runs from Monday to Sunday.
- A game may start in the minute that another ends, on the same sheet or with the same player. One
  that runs past midnight, even on Sunday, holds its sheet and its players until it ends.
- A league with fewer than two teams has no games, and isn't an error. With dates and no start, it has
  no weeks, whatever its `weeks` says.
- A flexible season ends with its last game, and is kept short even if that takes late games. Two
  leagues are rivals if their games could be on the ice at the same time, with a sheet or a player in
  common. With dates, that has to be within both seasons.
  - Flexible rivals form a group, which takes in their flexible rivals too. They're lengthened
    together, and don't take turns. The one that ends last ends as early as it can, even if another
    has to be longer for that. But two that are only linked through a third aren't kept longer just
    because the other is long.
  - With dates, a group of two or more ends on the earliest day that it can, even if a later night of
    that week would have saved a late game.
  - A league with `weeks` or `last day` comes first for the ice, and links no others into a group. If
    its games must lengthen one of two flexible seasons, the one that ends last is spared, and within
    a week that's the one with the later start. The other isn't pushed into a later week than the
    spared one would have reached.

**Fairness**
- Only byes and late games are evened, and not short and long games. A team's byes are counted over its
  own league's season. Counts are evened within each league first. After that, the search prefers
  fewer late games and byes, shared across leagues, and last of all it avoids long runs of byes.
- A late game is added just to even the counts, until a league's teams are within one of each other,
  and no further. If a shared player forces one team to play late often, its whole league does.

**The file**
- It may not repeat a sheet, a league, or a league's team, start or setting, or list a player twice on
  one team.
- A player's name can't contain `,` `:` `#` `;` `&` `/` `+` `|` or the word "and", and two names with
  only a space or a tab between them are one person. A sheet's name can contain `#` only if every
  sheet's does. A team with a roster can't have `#` and then a space in its name.
- A start's words are separated by plain spaces or tabs, and a closure's or an absence's by any white
  space. All that follows a start's `on` is sheets' names. So a `for` there is refused as a sheet that
  the club doesn't have, unless it's part of a sheet's name.
- Any white space at the start of a line is an indent. A league's own `league` line counts among the
  earlier lines whose indent makes a `closed` line need one.
- The limits on dates are on those that are given, and a season may run on past them. Dates that are
  too far apart, or both `weeks` and `last day`, are blamed on the later line. A last day before the
  first is blamed on `last day`, and a missing `first day` on the `league` line.

**When there's no draw**
- For a season that's too short, the games that fit in a week are those of a week with nothing closed.
  One with no playing weeks is told just that, and a library caller gets a shortfall of 0 weeks. A
  league with no start at all is told that instead.
- When the search gives up, the command explains three leftover games of each league and counts the
  rest, and the library returns them all. If both teams are away at a start, both are blamed. "Every
  sheet is taken" means every sheet that's open to the league at that start.

**The library**
- If a caller spells a sheet in several ways, its games have the first spelling.
- A caller may give both `weeks` and a last day, and the season ends at whichever comes first. Its
  dates may be more than 1,000 days apart. If a league lacks a first day while any has a date, no draw
  is possible.
