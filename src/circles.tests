import server/scenarios
import ../share/plan { Guest }
import ../share/tally { Tally }
import ./dinners
import ./main { play }
import ./party { Party, party_and_bo, seated_party, small_party }

with scenarios

fn names_in(party: Party) -> List<Text> {
  plan = party.plan()
  plan.circles.map((_, circle) => circle.guests.map(it => plan.guest_name(it)).join("/"))
}

test "circles make reunions, and move nobody" {
  play(() => {
    party = seated_party()
    party.add_circles("abf ab")
    expect tally.of_dinner(party.plan()).reunions == 1
    party.add_circles("cde")
    expect tally.of_dinner(party.plan()) == Tally { meetings: 12, repeats: 4, reunions: 3 }
    expect party.sketches() == ["abc def", "abd cef", "aeb cf."]
  })
}

test "a host can't change a circle, and nor can the organizer once the plan is locked" {
  is_locked = each(false, true)
  play(() => {
    (party, bo) = party_and_bo()
    party.add_circles("ab")
    party.organizer.send(Server.dinners.set_locked(party.id, is_locked))
    (id, circle_id) = (party.id, party.plan().circles.keys()[0])
    (was, other) = (party.circle("ab"), party.circle("cd"))
    caller = if is_locked { party.organizer } else { bo }
    kind: calls.CallErrorKind = if is_locked { :invalid } else { :forbidden }
    expect caller.send(Server.circles.add(id, other)) fails e and e.kind == kind
    expect caller.send(Server.circles.add_pasted(id, "Cy, Dot")) fails e and e.kind == kind
    expect caller.send(Server.circles.update(id, circle_id, Edit.of(was, other))) fails e
      and e.kind == kind
    expect caller.send(Server.circles.remove(id, circle_id, Seen.of(was))) fails e
      and e.kind == kind
    expect names_in(party) == ["Ada/Ben"]
  })
}

test "pasted circles are read whatever is between the names, or in them" {
  play(() => {
    party = small_party()
    party.organizer.send(Server.guests.add(party.id, "Lee, Ann\nLee, Bo\nR & R"))
    lines = " ADA,ben\r\n\nCy\tDot\t\nAda, Eli, and Fay\nLee, Ann & Lee, Bo\nR & R; Cy; cy"
    party.organizer.send(Server.circles.add_pasted(party.id, lines))
    expect names_in(party) == ["Ada/Ben", "Cy/Dot", "Ada/Eli/Fay", "Lee, Ann/Lee, Bo", "R & R/Cy"]
  })
}

test "if one pasted circle is refused, none is added" {
  play(() => {
    party = small_party()
    for (lines, why) in [
      ("Ada, Ben\nCy, Zed", "“Zed” isn't on the guest list."),
      ("Ada, Ben\nCy, CY", "“Cy, CY” needs at least two guests, with commas between them."),
      (" \n", "Enter at least one circle."),
      ("Ada, Ben\n".repeat(301), "A dinner can have up to 300 circles."),
    ] {
      expect party.organizer.send(Server.circles.add_pasted(party.id, lines)) fails e
        and e.message == why
    }

    expect names_in(party) == []
  })
}

test "a circle follows a renamed guest, forgets one who's struck off, and needs two" {
  play(() => {
    party = small_party()
    party.add_circles("abf ab cd")
    (organizer, id, with_ben) = (party.organizer, party.id, party.circle("bc"))
    renaming = Edit.of(Guest { name: "Cy" }, Guest { name: "Cyril" })
    _ = organizer.send(Server.guests.update(id, party.guest('c'), renaming))
    organizer.send(Server.guests.remove(id, party.guest('b'), Seen.of(Guest { name: "Ben" })))
    expect names_in(party) == ["Ada/Fay", "Cyril/Dot"]
    expect organizer.send(Server.circles.add(id, with_ben)) fails e
      and e.message.contains("no longer on")
    expect organizer.send(Server.circles.add(id, party.circle("a"))) fails e
      and e.message.contains("two")
  })
}

test "a circle that has changed since it was seen isn't changed or removed" {
  play(() => {
    party = small_party()
    party.add_circles("ab")
    (organizer, id, circle_id) = (party.organizer, party.id, party.plan().circles.keys()[0])
    was = party.circle("ab")
    _ = organizer.send(Server.circles.update(id, circle_id, Edit.of(was, party.circle("abc"))))
    expect organizer.send(
      Server.circles.update(id, circle_id, Edit.of(was, party.circle("ad")))
    ) fails _
    expect organizer.send(Server.circles.remove(id, circle_id, Seen.of(was))) fails _
    expect names_in(party) == ["Ada/Ben/Cy"]
  })
}
