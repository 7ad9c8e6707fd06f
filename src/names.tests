// When two names are the same, and which names are refused.
import random
import test_tabs { css }
import server/scenarios { becomes_true }
import ../share/plan { Name, plan_of }
import ./circles
import ./main { play }
import ./party { empty_party, Party, party_of, pick }

const words: List<Text> = [
  "Ann", "Anne", "Lee", "Zoë", "Zoe", "1", "11", "李", "O'Neil", "ONeil", "Ines", "Ínes",
]

const spaces: List<Text> = [" ", "  ", "\t", "\u{a0}", " \u{2009}", "\u{3000}", "\n"]
const unseen: List<Text> = ["\u{ad}", "\u{200b}", "\u{200e}", "\u{202c}", "\u{2060}", "\u{feff}"]
const apostrophes: List<Text> = ["'", "’", "‘", "ʼ"]
const letters_i: List<Text> = ["I", "i", "İ", "ı", "I\u{307}", "i\u{307}"]

fn ways_to_write(letter: Char) -> List<Text> {
  if apostrophes.has("{letter}") { return apostrophes }
  if letters_i.has("{letter}") { return letters_i }
  ["{letter}", "{unicode.upper_char(letter)}"]
}

// Some of the words, written in any way that a reader would take for them.
fn written(chosen: [Int], edit rng: random.Rng) -> Text {
  var name = ""
  for at, word in chosen {
    if at > 0 or rng.below(4) == 0 { name.add(spaces[rng.below(spaces.size)]) }
    for letter in words[word].chars {
      if rng.below(4) == 0 { name.add(unseen[rng.below(unseen.size)]) }
      ways = ways_to_write(letter)
      name.add(ways[rng.below(ways.size)])
    }

    if rng.below(4) == 0 { name.add(" {unseen[rng.below(unseen.size)]}") }
  }

  name
}

test "a name is taken exactly when a reader would see the same words in another" (seed: u64) {
  var rng = random.new(seed)
  one = List.filled_by(1 + rng.below(3), _ => rng.below(words.size))
  another = List.filled_by(1 + rng.below(3), _ => rng.below(words.size))
  taken: List<Text> = [written(one, edit rng)]
  expect is_name_taken(written(one, edit rng), taken)
  expect is_name_taken(written(another, edit rng), taken) == (another == one)
}

expect not is_name_taken("Table 1 1", ["Table 11"])

test "a name isn't added again just because it was pasted with another kind of space"
    with scenarios {
  play(() => {
    party = empty_party()
    party.add_guests("Ann Lee")
    expect party.add_guests("Ann\u{a0}Lee") fails e and e.message.contains("is already on the list")
  })
}

const first_spellings = "Pat O'Brien\nCan Yılmaz\nİpek"
const other_spellings = "Pat O’Brien\nCAN YILMAZ\nipek"

test "a name isn't added again with another apostrophe, or another kind of I" with scenarios {
  play(() => {
    party = party_of(first_spellings)
    for name in other_spellings.lines() {
      expect party.add_guests(name) fails e
        and e.message == "“{name}” is already on the list. Give each a name of its own."
    }
  })
}

test "a dinner that's brought in matches other apostrophes and I's, and the list keeps its spelling"
    with scenarios, test_tabs {
  play(() => {
    (party, winter) = (party_of(first_spellings), party_of(other_spellings, title: "Winter Supper"))
    winter.seat("Starter", "pci ...")
    expect party.bring_in(winter) == 3
    plan = party.plan()
    expect plan.guests.all((guest, _) => plan.known_to(guest).size == 2)
    expect party.open(party.organizer, "guests").texts(css(".guest-name"))
      == ["Can Yılmaz", "İpek", "Pat O'Brien"]
  })
}

// The calls that give out a name. The last three rename the first guest, table or course.
type Naming = new_guest | new_course | guest | table | course

fn give_name(party: Party, naming: Naming, name: Name) {
  plan = party.plan()
  match naming {
    :new_guest => party.add_guests(name)
    :new_course => party.add_course(name)
    :guest => party.edit_guest(plan.guests.values()[0].name.lower_ascii()[0], name)
    :table => party.edit_table(1, name: name)
    :course => party.rename_course(plan.courses[0].name, name)
  }
}

test "every spelling is the same name, wherever names are compared" with scenarios, test_tabs {
  typed = each("O’Iris", "o‘irıs", "OʼİRİS", "O'ırIs")
  play(() => {
    party = party_of("Ada\nO'Iris")
    (organizer, id) = (party.organizer, party.id)
    party.edit_table(2, name: "O'Iris")
    give_name(party, :new_course, "O'Iris")
    for naming in Naming.all {
      expect give_name(party, naming, typed) fails e and e.message.contains("already on the list")
    }

    expect party.bring_in(party_of(typed, title: "Winter Supper")) == 1
    organizer.send(Server.circles.add_pasted(id, "Ada, {typed}"))
    tab = party.open(organizer, "relations")
    pick(tab, "Guests who know each other", ["Ada", typed])
    tab.click("Add the circle")
    expect tab.texts(css(".circles li")) == ["Ada and O'Iris", "Ada and O'Iris"]
    tab.click("Guests")
    tab.type("Search", typed)
    expect becomes_true(2s, () => tab.texts(css(".guest-name")) == ["O'Iris"])
  })
}

const line_break_refusal = "A name can't have a line break in it."

test "a direct call can't put a line break in a name, but two pasted lines are still two guests"
    with scenarios {
  play(() => {
    party = party_of("Ada")
    before = party.plan()
    for naming in [Naming.guest, Naming.table, Naming.new_course] {
      expect give_name(party, naming, "Ada\nLee") fails e and e.message == line_break_refusal
    }

    expect party.plan() == before
    expect party_of("Ada\nLee").plan().guests.map((_, it) => Text(it.name)) == ["Ada", "Lee"]
  })
}

test "no call saves a name with any kind of line break, wherever it comes" with scenarios {
  naming = each(Naming.all)
  play(() => {
    party = party_of("Ada")
    give_name(party, naming, "Bo Lee")  // The same name with a break for its space is refused too.
    for line_break in ["\n", "\r", "\r\n", "\u{b}", "\u{c}", "\u{85}", "\u{2028}", "\u{2029}"] {
      for name in ["Bo{line_break}Lee", "{line_break}Cy", "Dot {line_break}"] {
        before = party.plan()
        give_name(party, naming, name) catch e {
          expect party.plan() == before
            and (naming is :new_guest or e.message == line_break_refusal)
        }

        plan = party.plan()
        saved = plan.guests.map((_, it) => Text(it.name))
          + plan.tables.map((_, it) => Text(it.name))
          + plan.courses.map(it => Text(it.name))
        expect saved.all(it => not it.contains(line_break))
      }
    }
  })
}

// A plan as an older release could save it. Its first two guests, tables and courses are each two
// spellings of one name. The tests that edit it are beside the code that they call.
pub fn plan_with_namesakes() -> Plan {
  var plan = plan_of(["ac. bd.", "... ..."], guest_count: 4)
  for at, name in [Name("O'Brien"), Name("O’Brien")] {
    plan.guests[GuestId(at + 1)].name = name
    plan.tables[TableId(at + 1)].name = name
    plan.courses[at].name = name
  }

  plan
}
