// The proofs take names' keys on trust, so these tests are all that says who is the same person.
import random { Rng }
import ./quick
import ./samples

// No two of these are the same in another case.
const letters: List<Text> = ["a", "b", "i", "\u{131}k", "\u{e9}", "\u{3c2}", "\u{674e}", "7", "."]

// The ways in which keyboards and word processors write one mark.
const apostrophes = "'`\u{b4}\u{2b9}\u{2bb}\u{2bc}\u{2018}\u{2019}\u{201b}\u{2032}\u{ff07}"

fn hyphens() -> List<Char> { characters(["Dash_Punctuation"]) + ['\u{2043}', '\u{2212}'] }

// Every character that leaves no ink.
fn blanks() -> List<Char> {
  characters(["White_Space", "Default_Ignorable_Code_Point", "Control"])
}

fn characters(properties: [Text]) -> List<Char> {
  ranges = properties.flat_map(property => {
    unicode.property_ranges(property) else panic("Unicode has this property")
  })

  var found = List<Char>()
  for range in ranges.chunks(2) {
    for code in range[0]..=range[1] {
      found.push(Char.of(u32(code)) else panic("these are characters"))
    }
  }

  found
}

fn random_spelling(edit rng: Rng) -> List<Text> {
  marks = letters + ["'", "-"]
  List.filled_by(rng.between(1, 4), _ => marks[rng.below(marks.size)])
}

fn typed(spelling: [Text], gaps: [Char], edit rng: Rng) -> Text {
  var name = ""
  for mark in spelling {
    if rng.chance(0.3) { name.push_char(gaps[rng.below(gaps.size)]) }
    forms: List<Text> = match mark[..] {
      "'" => apostrophes.char_list().map(char => "{char}")
      "-" => hyphens().map(char => "{char}")
      "i" => ["i", "I", "\u{130}"]
      else => [mark, unicode.upper(mark), unicode.nfd(mark)]
    }

    name.add(forms[rng.below(forms.size)])
  }

  name
}

test "names are one person or sheet just when they're spelled alike, however typed" (seed: u32) {
  var rng = random.new(seed)
  gaps = blanks()
  spelling = random_spelling(edit rng)
  other = if rng.chance(0.5) { copy spelling } else { random_spelling(edit rng) }
  (a, b) = (typed(spelling, gaps, edit rng), typed(other, gaps, edit rng))
  expect (Player(a).key == Player(b).key) == (spelling == other)
  expect (Sheet(a).key == Sheet(b).key) == (spelling == other)
}

test "nothing that leaves no ink makes another person, wherever it is in the name" {
  for blank in blanks() {
    for name in ["{blank}Ann", "A{blank}nn", "Ann{blank}"] {
      expect (name, Player(name).key) == (name, Player("Ann").key)
    }
  }
}

// Unicode has two codes for some marks, such as U+0374 and U+02B9, and NFC gives the usual one.
test "of all characters, just the apostrophes match ', the hyphens -, and the blanks nothing" {
  (plain, marks) = each(("'", apostrophes.char_list()), ("-", hyphens()), ("", blanks()))
  (key, alike) = (Player("O{plain}Neil").key, Set.of(marks.map(mark => "{mark}")))
  for char in characters(["L", "M", "N", "P", "S", "Z", "Cc", "Cf"]) {
    expect (char, Player("O{char}Neil").key == key) == (char, alike.has(unicode.nfc("{char}")))
  }
}

test "a player isn't due in two games because of how the name was typed" {
  (first, second) = each(
    ("Ann McKay", "Ann Mc Kay"),
    ("J.P. Roy", "J. P. Roy"),
    ("Ann Lee", "Ann Lee\u{200e}"),
    ("Pat O'Neil", "Pat O\u{2019}Neil"),
    ("Eve Roy-Orr", "Eve Roy\u{2011}Orr"),
    ("I\u{15f}\u{131}k", "I\u{15e}IK"),
  )

  var leagues = ["Open", "Mixed"].map(name => samples.league(name, 2, 2, 1, weeks: 1))
  leagues[0].teams[0].players.push(Player(first))
  leagues[1].teams[0].players.push(Player(second))
  expect quick.leftovers_of(leagues).size == 1
}
