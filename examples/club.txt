# Two leagues share Tuesday's ice and three players. Doubles has Thursday to itself.
sheets: A, B, C, D

league: Open
  game length: 2:15
  weeks: 7
  start: Tue 18:30
  start: Tue 20:45 late
  team: Rock Stars: Ann Lee, Bo Chen, Carla Diaz, Dev Patel
  team: Sweeping Beauties: Eve Roy, Finn Moss, Gail Orr, Hugh Tan
  team: Hack Attack: Ida Berg, Jon Wolfe, Kim Sato, Leo Marsh
  team: House Hunters: Mia Novak, Ned Frost, Oona Hart, Pat Quinn
  team: Hog Wild: Raj Nair, Sue Lund, Tom Baird, Uma Rao
  team: Button Pushers: Val Cruz, Wes Doyle, Xena Pike, Yuri Belov
  team: Stone Cold: Zoe Park, Abe Stein, Bea Young, Cal Reid

league: Mixed
  game length: 2:00
  weeks: 7
  start: Tue 18:30
  start: Tue 20:45 late
  team: Pebbles: Ann Lee, Dan Webb, Ella Fox, Fred Kay
  team: Hurry Hard: Jon Wolfe, Gus Hale, Hana Ito, Iris Bell
  team: Free Guards: Sue Lund, Jack Snow, Kate Dunn, Luc Caron
  team: Double Takeout: Meg Ross, Nils Berg, Opal Gray, Pete Shaw
  team: Eight Enders: Quin Bly, Rosa Vega, Sam Oakes, Tess Amos
  team: The Hammers: Ugo Ricci, Vera Holt, Walt Penn, Yara Aziz

league: Doubles
  game length: 1:30
  start: Thu 19:00 on A, B
  team: Lee and Chen: Ann Lee, Bo Chen
  team: Roy and Moss: Eve Roy, Finn Moss
  team: Fox and Webb: Ella Fox, Dan Webb
  team: Ito and Hale: Hana Ito, Gus Hale
  team: Park and Reid: Zoe Park, Cal Reid
