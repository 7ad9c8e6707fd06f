import random
import ../share/plan { Name, plan_of }
import ../share/seating { TableId }

const words: List<Text> = [
  "Ann", "Anne", "Lee", "Zoë", "Zoe", "1", "11", "李", "O'Neil", "ONeil", "Ines", "Ínes",
]

const spaces: List<Text> = [" ", "  ", "\t", "\u{a0}", " \u{2009}", "\u{3000}", "\n"]
const unseen: List<Text> = ["\u{ad}", "\u{200b}", "\u{200e}", "\u{202c}", "\u{2060}", "\u{feff}"]
const apostrophes: List<Text> = ["'", "’", "‘", "ʼ"]
const letters_i: List<Text> = ["I", "i", "İ", "ı", "I\u{307}", "i\u{307}"]

fn ways_to_write(letter: Char) -> List<Text> {
  if apostrophes.has("{letter}") { return apostrophes }
  if letters_i.has("{letter}") { return letters_i }
  ["{letter}", "{unicode.upper_char(letter)}"]
}

// Some of the words, written in any way that a reader would take for them.
fn written(chosen: [Int], edit rng: random.Rng) -> Text {
  var name = ""
  for at, word in chosen {
    if at > 0 or rng.below(4) == 0 { name.add(spaces[rng.below(spaces.size)]) }
    for letter in words[word].chars {
      if rng.below(4) == 0 { name.add(unseen[rng.below(unseen.size)]) }
      ways = ways_to_write(letter)
      name.add(ways[rng.below(ways.size)])
    }

    if rng.below(4) == 0 { name.add(" {unseen[rng.below(unseen.size)]}") }
  }

  name
}

test "a name is taken exactly when a reader would see the same words in another" (seed: u64) {
  var rng = random.new(seed)
  one = List.filled_by(1 + rng.below(3), _ => rng.below(words.size))
  another = List.filled_by(1 + rng.below(3), _ => rng.below(words.size))
  taken: List<Text> = [written(one, edit rng)]
  expect is_name_taken(written(one, edit rng), taken)
  expect is_name_taken(written(another, edit rng), taken) == (another == one)
}

expect not is_name_taken("Table 1 1", ["Table 11"])

// A plan as an older release could save it. Its first two guests, tables and courses are each two
// spellings of one name.
pub fn plan_with_namesakes() -> Plan {
  var plan = plan_of(["ac. bd.", "... ..."], guest_count: 4)
  for at, name in [Name("O'Brien"), Name("O’Brien")] {
    plan.guests[GuestId(at + 1)].name = name
    plan.tables[TableId(at + 1)].name = name
    plan.courses[at].name = name
  }

  plan
}
