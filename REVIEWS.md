# Reviews

## 2027-01-06, at c8b9a59

One bug, which makes a draw less fair than the notes promise. No invalid draw, wrong count or panic.

### Bug: a league gets needless late games because of a league that it never meets

    sheets: A, B
    league: Open
      first day: 2027-10-05
      last day: 2028-03-28
      game length: 2:00
      start: Tue 21:00
      team: O1
      team: O2
    league: Winter
      first day: 2028-01-04
      game length: 2:00
      start: Tue 21:00 late
      start: Thu 18:00
      team: W1
      team: W2
      team: W3
      team: W4
    league: Fall
      first day: 2027-10-05
      game length: 2:00
      start: Tue 21:00
      team: F1
      team: F2

**The right answer.** Winter plays on three Thursdays, with no late game. Fall is the only other league
without `weeks` or `last day`, and it ends on 2027-10-05, three months before Winter begins. NOTES.md
says "Leagues whose seasons don't meet on the calendar don't compete", and "A league that competes with
no other such league only gets as few weeks as it can". After that, fewer late games are preferred.

**What it did.** Winter still takes three weeks, but its last two games are on Tuesday 2028-01-18 at
21:00, so every Winter team has a late game while that Thursday's ice is empty. That's so by default,
and for seeds 1 to 6 with `--effort 100`. Delete Fall, and the same runs give Winter no late game.

**A like case, without dates, costs a week.** There are three sheets, and games take 2:00. In this
order, leagues A, B and C have 4 teams each at `Tue 18:00`, D has 8 teams at `Fri 18:00`, and E has
2 teams, both starts and `weeks: 1`. A, B and C should be done in 6 weeks, since D shares no ice or
player with them. With `--seed 6`, A takes 7. Without E, that seed gives 6, as seeds 1 to 5 do with it.

### For the owner to decide

These aren't counted as bugs. Each was tried, and could hurt a user.

- **A slip in a roster double-books a player, with exit code 0.** With "Ann Lee" in one league, each of
  `team: U: Ann Lee (skip)`, `team: U: Ann Lee.`, `team: U: Ann Lee<tab>Bo Chen` and
  `team: U - Ann Lee & Bo Chen` in another lets her play twice at 18:00. The only sign is that she's
  missing from the shared players. Should near matches get a warning?
- **`start: Tue 6:30` is in the morning,** as the 24-hour clock says, and prints as 06:30. If the evening
  was meant, it can get the same sheet and player as another league's `Tue 18:30`. Should it need the 0?
- **A small league can be stretched for nothing.** Leagues of 12 and 4 teams share two sheets at
  `Tue 18:00`, without `weeks`. The small one's 6 games take 36 weeks, with 33 byes each, and the large
  one takes 34. With `weeks: 3` on the small one, the club is still done in 36.
- **Evening the late games can make nearly all of them late.** In a league of 6 with ice to spare, a
  shared player forces one team's 5 games to be late. The other teams then get 4 or 5, and need only 1.
- **"Need at least N weeks" may be too few.** 6 teams with one start on five sheets, `games per week: 2`
  and `weeks: 2` are told 3. With 3 or 4 they get "No draw was found". They need 5.
- **README.md's times don't hold for seasons of many years.** 100 teams with two starts a week took 32 s
  on 25 sheets, 129 s on 6 (413 weeks), and were stopped after 300 s on 2. No real club has such a
  season. 24 teams with `games per week: 23` and 112 overlapping starts, 15 minutes apart, took 101 s.

### What was tried, and held

- 3,000 drawn clubs, with dates, closures, absences, `for`, shared players, and games from 0:01 to 24:00
  that cross midnight and the week's end. A separate checker agreed with every printed game, date, bye
  and late count in the 2,580 draws. A bounded search found no draw for the 420 that were refused.
- 1,500 drawn clubs, run again with another seed and with a week less. One had a slightly fairer draw.
  In none could that end the club's last season without a length in an earlier week.
- Full ice for 7 to 40 teams, and 45 tight clubs with shared players, built from known answers. All got
  a draw, with counts within one of each other but for one league's late games (1 to 3).
- 1,000 files without `for` gave the same output, errors and exit code as the build from before `for`.
- Missing, repeated, misplaced and out-of-range `for`. CR LF, a terminal escape in a name, an empty file,
  a folder, the program's own output, the lowest seed, `weeks: 1000` and a team away for 970 days.
- Through the library: no leagues, a repeated league or sheet, first days a century apart, a century's
  closure, a last day before the first, and `Draw.of` with repeated games and huge weeks.

## 2027-01-06, second review, at 76ae255

Two more bugs. The first review's is still open, as no code has changed.

### Bug: the style of an apostrophe can double-book a player

    sheets: A, B
    league: Open
      game length: 2:00
      start: Tue 18:00
      team: Rocks: Pat O'Neil
      team: Brooms
    league: Mixed
      game length: 2:00
      start: Tue 18:00
      team: Pebbles: Pat O＇Neil
      team: Hammers

The second apostrophe is the full-width one, U+FF07.

**The right answer.** The two games are in different weeks, and Pat is listed as a shared player, as
happens with U+2019. README.md says that "invisible characters and the style of an apostrophe or a
hyphen don't matter in names", and rule 3 in NOTES.md that nobody is due in two games at once.

**What it did.** Both games are in week 1 at 18:00, with exit code 0 and no shared player. These
uncommon characters also make a second person:
- for an apostrophe, U+201B, U+2032 (a prime), U+02BB and U+02B9
- for the hyphen in "Mary-Jo", U+2212 (a minus sign) and U+2043, though the full-width hyphen matches
- after "Ann Lee", the invisible control characters U+0000, U+001A, U+001F and U+007F

### Bug: one team's absence makes a single league take a minute

    sheets: A, B, C, D, E, F
    league: Z
      first day: 2027-10-04
      game length: 2:00
      away: Z1: 2027-10-04 to 2027-12-31

Add teams Z1 to Z24, and a start on every day of the week at 9:00, 11:00, 13:00, 15:00, 17:00 and
19:00, as for a league that takes any free ice.

**The right answer.** A 35-week draw in a second or two. README.md says "A few leagues take about a
second", and none of its slow cases is like this one. With `weeks: 35` added, it takes 1.8 s.

**What it did.** It gave a 35-week draw after 69 s. Smaller leagues with that absence show it too. With
starts at 16:15, 18:30 and 20:45 late, 20 teams on seven nights took 26 s (1.1 s with `weeks`), and
16 teams on two nights took 9 s (0.5 s).

### For the owner to decide

These aren't counted as bugs. Each was tried, and could hurt a user.

- **A closure added at the file's end closes the ice to the last league alone,** even if it isn't
  indented. Add `closed: 2027-12-14` to examples/dated.txt, and Open plays two games that day. README.md
  gives the rule, but there's no warning.
- **`sheets: A B C D` is one sheet.** A league of 8 with one start then takes 28 weeks, with exit code 0.
- **Leagues "compete" even with ice to spare.** Two dated leagues of 4 without `weeks` have eight sheets,
  no shared player, `Tue 21:00 late` and `Thu 18:00`. Every team gets a late game, so as to end two days
  sooner. One such league alone gets none.
- **A later league can make earlier ones longer.** Two leagues of 4 without `weeks` share three sheets at
  `Tue 18:00` from 2027-10-05, and are done on 2027-10-26. Add a third like them from 2027-11-02, and one
  of the two runs on to that day. The notes allow it only because the seasons then meet.
- **Evening the byes adds byes.** In a league of 8 with `weeks: 7`, two nights and `games per week: 2`, one
  team is away for three weeks. Every other team is given 2 byes, and so two weeks with two games.
- **A closure isn't named when it's what got in the way.** With the ice closed for all of a league's days,
  the reason is "its 6 games need at least 3 weeks, and it has 0, as its teams can play only 2 games a
  week". The numbers are true, but it points at the teams.

### What was tried, and held

- 80 dated clubs built from known answers, with overlapping starts, `for`, a holiday, absences and shared
  players. All got a draw, with late counts within one. Without `last day`, none ended later than its
  known answer.
- Full ice for 8 to 32 teams with extra starts that only get in the way, and one-week bonspiels of 6 to
  16 teams, with `weeks` and without. All took the fewest weeks, with counts within one.
- examples/dated.txt cut short at every character, and with 3,000 drawn slips. None panicked.
- The file twice over, in UTF-16, through a link and through a pipe. Bad options, and a closed output.
- Through the library: a start without sheets, two starts at one time with different lengths, a closure
  of no sheets, a season that runs past 2099, and `weeks` together with a last day.
