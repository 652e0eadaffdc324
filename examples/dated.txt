# A club with dates. Everyone stops for the holidays, and a bonspiel takes two sheets for a week.
sheets: A, B, C
closed: 2027-12-20 to 2028-01-02
closed: 2028-01-10 to 2028-01-16 on A, B

league: Open
  first day: 2027-11-30
  last day: 2028-01-25
  game length: 2:15
  start: Tue 18:30
  start: Tue 20:45 late
  team: Rock Stars: Ann Lee, Bo Chen, Carla Diaz, Dev Patel
  team: Sweeping Beauties: Eve Roy, Finn Moss, Gail Orr, Hugh Tan
  team: Hack Attack: Ida Berg, Jon Wolfe, Kim Sato, Leo Marsh
  team: House Hunters: Mia Novak, Ned Frost, Oona Hart, Pat Quinn
  team: Hog Wild: Raj Nair, Sue Lund, Tom Baird, Uma Rao
  team: Button Pushers: Val Cruz, Wes Doyle, Xena Pike, Yuri Belov
  away: Hog Wild: 2027-12-06 to 2027-12-12

# Mixed begins two weeks later, takes a night off, and ends as soon as it can.
league: Mixed
  first day: 2027-12-14
  closed: 2028-01-04
  game length: 2:00
  start: Tue 18:30
  start: Tue 20:45 late
  team: Pebbles: Ann Lee, Dan Webb, Ella Fox, Fred Kay
  team: Hurry Hard: Jon Wolfe, Gus Hale, Hana Ito, Iris Bell
  team: Free Guards: Sue Lund, Jack Snow, Kate Dunn, Luc Caron
  team: Double Takeout: Meg Ross, Nils Berg, Opal Gray, Pete Shaw
