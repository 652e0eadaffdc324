# Notes

## Open questions
- **May a team play twice in one week?** The spec doesn't say. By default it may not, so the teams
  of a league all have the same number of byes. A league can allow more with `games per week`.
- **How long is a season?** The spec's file doesn't give a length. A league may give `weeks`.
  Otherwise it gets as few weeks as the search can manage, even if that takes late games.
- **Should competing leagues without `weeks` take turns?** They don't: only the longest season is made
  as short as it can be. On 7 sheets with one start, leagues of 12, 4 and 6 teams get 13, 9 and 8
  weeks, though the last would fit in 5 with no byes. Shortening each would mean fewer byes, but one of
  two equal leagues could then sit out until the other had finished. Giving `weeks` forces either.
- **Should names that nearly match be pointed out?** They aren't. "Ann Lee (skip)" isn't "Ann Lee", and
  two names with only a space or a tab between them are one person. Such a player can be given two
  games at once, and the only sign is that she's missing from the list of shared players. A warning
  would catch many of these, but also real pairs, such as "Ann Lee" and "Mary Ann Lee".
- **Should a late game be added just to even the counts?** The spec asks for even counts, and not
  for few late games. So yes, until a league's teams are within one of each other, and no further.
  If a shared player forces one team to play late often, its whole league plays late more often.

## Rules that must always hold
1. We play every other team in our league exactly once, and nobody else.
2. When we get to our sheet, no other game is on it, from any league.
3. I'm never due in two games at once, or on both sides of one, however many teams I'm on.
4. Our games are at our league's start times, on its sheets, within its season, and no more in a
   week than it allows.
5. The byes and late games reported for us are the ones in the draw, and they're shared as evenly as
   the search can manage.
6. If there's no draw, I'm told what got in the way. I'm never given part of a draw, or told that
   one is impossible when it isn't.

## Other rules
- A week runs from Monday to Sunday, and every league starts in week 1. There are no dates, so
  holidays and clock changes are the organizer's to allow for.
- A game may start in the minute that another ends, on the same sheet or with the same player. One
  that runs past midnight, even on Sunday, holds its sheet and its players until it ends.
- Byes are counted for a team, over its own league's season. A season with no `weeks` ends with its
  last game.
- Leagues with `weeks` come first for the ice. Leagues without it that compete for ice or players are
  lengthened together, and don't take turns. The longest of those seasons is as short as the search
  can make it, even if another has to be longer for that.
- Counts are evened within each league. After that, the search prefers fewer late games and byes,
  shared across leagues, and last of all it avoids long runs of byes.
- A league with fewer than two teams has no games, and isn't an error.
- The file may not repeat a sheet, a league, or a league's team, start or setting, or list a player
  twice on one team.
- A player's name can't contain `,` `:` `#` `;` `&` `/` `+` `|` or the word "and". A sheet's name can
  contain `#` only if every sheet's does. A team with a roster can't have `#` and then a space in its
  name.
- The file's lines end with LF or CR LF. Any other line break inside a line is refused.
- If a library caller spells a sheet in several ways, its games have the first spelling.
- When the search gives up, the command explains three leftover games of each league and counts the
  rest. The library returns them all.
