// These scenes are about when two names are the same, and which names are refused.
import test_tabs { css }
import server/scenarios
import ./guests
import ./main { play }
import ./party { empty_party, Party }
import ./tables

with scenarios, test_tabs

fn party_of(names: Str, title: Str = "Spring Supper") -> Party {
  party = empty_party(title)
  party.organizer.send(Server.guests.add(party.id, names))
  party.organizer.send(Server.tables.add(party.id, 2, 3))
  party
}

const first_spellings = "Pat O'Brien\nCan Yılmaz\nİpek"
const other_spellings = "Pat O’Brien\nCAN YILMAZ\nipek"

test "a name isn't added again with another apostrophe, or another kind of I" {
  play(() => {
    party = party_of(first_spellings)
    for name in other_spellings.lines() {
      expect party.organizer.send(Server.guests.add(party.id, name)) fails e
        and e.message == "“{name}” is already on the list. Give each a name of its own."
    }
  })
}

test "those spellings match when a dinner is brought in, and the list keeps its own" {
  play(() => {
    (party, winter) = (party_of(first_spellings), party_of(other_spellings, "Winter Supper"))
    winter.seat("Starter", "pci ...")
    expect party.bring_in(winter) == 3
    plan = party.plan()
    expect plan.guests.all((guest, _) => plan.known_to(guest).size == 2)
    expect party.open(party.organizer, "guests").texts(css(".guest-name"))
      == ["Can Yılmaz", "İpek", "Pat O'Brien"]
  })
}
