# One league has one sheet, with an early game and a late one on Tuesdays.
sheets: A

league: Open
  game length: 2:15
  start: Tue 18:30
  start: Tue 20:45 late
  team: Rocks: Ann Lee, Bo Chen
  team: Brooms: Cy Diaz, Dev Patel
  team: Hacks: Eve Roy
  team: Pebbles
  team: Hammers
