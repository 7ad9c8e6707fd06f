import test_tabs { css, role }
import server/scenarios { wait }
import ../share/tally { Tally }
import ./main { play }
import ./names { plan_with_namesakes }
import ./party { as_seated, empty_party, Party, party_and_bo, pick, seated_party, small_party }

with scenarios, test_tabs

fn names_in(party: Party) -> List<Text> {
  plan = party.plan()
  plan.circles.map((_, circle) => circle.guests.map(it => plan.guest_name(it)).join("/"))
}

test "circles make reunions, and move nobody" {
  play(() => {
    party = seated_party()
    party.add_circles("abf ab")
    expect tally.of_dinner(party.plan()).reunions == 1
    party.add_circles("cde")
    expect tally.of_dinner(party.plan()) == Tally { meetings: 12, repeats: 4, reunions: 3 }
    expect party.sketches() == as_seated
  })
}

test "a host can't change a circle, and nor can the organizer once the plan is locked" {
  is_locked = each(false, true)
  play(() => {
    (party, bo) = party_and_bo()
    party.add_circles("ab")
    party.set_locked(is_locked)
    (id, circle_id) = (party.id, party.plan().circles.keys()[0])
    (was, other) = (party.circle("ab"), party.circle("cd"))
    caller = if is_locked { party.organizer } else { bo }
    kind: calls.CallErrorKind = if is_locked { :invalid } else { :forbidden }
    expect caller.send(Server.circles.add(id, other)) fails e and e.kind == kind
    expect caller.send(Server.circles.add_pasted(id, "Cy, Dot")) fails e and e.kind == kind
    expect caller.send(Server.circles.update(id, circle_id, Edit.of(was, other))) fails e
      and e.kind == kind
    expect caller.send(Server.circles.remove(id, circle_id, Seen.of(was))) fails e
      and e.kind == kind
    expect names_in(party) == ["Ada/Ben"]
  })
}

test "pasted circles are read whatever is between the names, or in them" {
  play(() => {
    party = small_party()
    party.add_guests("Lee, Ann\nLee, Bo\nR & R")
    lines = " ADA,ben\r\n\nCy\tDot\t\nAda, Eli, and Fay\nLee, Ann & Lee, Bo\nR & R; Cy; cy"
    party.organizer.send(Server.circles.add_pasted(party.id, lines))
    expect names_in(party) == ["Ada/Ben", "Cy/Dot", "Ada/Eli/Fay", "Lee, Ann/Lee, Bo", "R & R/Cy"]
  })
}

test "if one pasted circle is refused, none is added" {
  play(() => {
    party = small_party()
    for (lines, why) in [
      ("Ada, Ben\nCy, Zed", "“Zed” isn't on the guest list."),
      ("Ada, Ben\nCy, CY", "“Cy, CY” needs at least two guests, with commas between them."),
      (" \n", "Enter at least one circle."),
      ("Ada, Ben\n".repeat(301), "A dinner can have up to 300 circles."),
    ] {
      expect party.organizer.send(Server.circles.add_pasted(party.id, lines)) fails e
        and e.message == why
    }

    expect names_in(party) == []
  })
}

test "a circle follows a renamed guest, forgets one who's struck off, and needs two" {
  play(() => {
    party = small_party()
    party.add_circles("abf ab cd")
    (organizer, id, with_ben) = (party.organizer, party.id, party.circle("bc"))
    party.edit_guest('c', "Cyril")
    party.strike_off('b')
    expect names_in(party) == ["Ada/Fay", "Cyril/Dot"]
    expect organizer.send(Server.circles.add(id, with_ben)) fails e
      and e.message.contains("no longer on")
    expect organizer.send(Server.circles.add(id, party.circle("a"))) fails e
      and e.message.contains("two")
  })
}

test "a circle that has changed since it was seen isn't changed or removed" {
  play(() => {
    party = small_party()
    party.add_circles("ab")
    (organizer, id, circle_id) = (party.organizer, party.id, party.plan().circles.keys()[0])
    was = party.circle("ab")
    _ = organizer.send(Server.circles.update(id, circle_id, Edit.of(was, party.circle("abc"))))
    expect organizer.send(
      Server.circles.update(id, circle_id, Edit.of(was, party.circle("ad")))
    ) fails _
    expect organizer.send(Server.circles.remove(id, circle_id, Seen.of(was))) fails _
    expect names_in(party) == ["Ada/Ben/Cy"]
  })
}

test "the organizer enters, changes and removes circles, while a host reads them" {
  play(() => {
    (party, bo) = party_and_bo()
    (tab, hosts_tab) = (party.open(party.organizer, "relations"), party.open(bo, "seating"))
    expect tab.is_visible("There are no circles.") and not hosts_tab.is_visible("Relations")
    for names in [["ad", "be"], ["cy", "do"]] {
      pick(tab, "Guests who know each other", names)
      tab.press("enter")
      wait(1s)
    }

    tab.click("Change the circle of Ada and Ben")
    pick(tab, "Guests in the circle", ["fa"])
    tab.click("Save")
    wait(2s)
    hosts_tab.click(role(:tab, name: "Relations"))
    expect hosts_tab.texts(css(".circles li")) == ["Cy and Dot", "Ada, Ben, and Fay"]
    expect hosts_tab.count(css(".relations :is(button, form)")) == 0

    tab.click("Remove the circle of Ada, Ben, and 1 other")
    tab.click("Remove")
    expect names_in(party) == ["Cy/Dot"]
  })
}

test "a circle's button names its first two guests, and counts the others" {
  play(() => {
    party = seated_party()
    party.add_circles("abcd abc")
    tab = party.open(party.organizer, "relations")
    expect tab.is_visible("Remove the circle of Ada, Ben, and 2 others")
    expect tab.is_visible("Remove the circle of Ada, Ben, and 1 other")
  })
}

test "two organizers who change one circle at once don't lose each other's work unasked" {
  play(() => {
    party = small_party()
    party.add_circles("ab")
    tab = party.open(party.organizer, "relations")
    tab.click("Change the circle of Ada and Ben")
    pick(tab, "Guests in the circle", ["fa"])
    widening = Edit.of(party.circle("ab"), party.circle("abc"))
    _ = party.organizer.send(
      Server.circles.update(party.id, party.plan().circles.keys()[0], widening)
    )
    wait(2s)
    tab.click("Save")
    expect names_in(party) == ["Ada/Ben/Cy"] and tab.is_visible("Change a circle")
  })
}

test "thirty couples are entered with one paste" {
  play(() => {
    party = empty_party()
    names = List.filled_by(60, at => "Guest {at + 1}")
    party.add_guests(names.join("\n"))
    tab = party.open(party.organizer, "relations")
    tab.click("Paste many at once")
    tab.type("Circles, one on each line", names.chunks(2).map(it => it.join(" & ")).join("\n"))
    tab.click("Add the circles")
    expect tab.count(css(".circles li")) == 30 and names_in(party)[29] == "Guest 59/Guest 60"
  })
}

test "if an older dinner lists a name twice, a pasted circle has the guest who's spelled that way" {
  lines = "o'brien, Guest 3\no’brien, Guest 3\nOʼBrien, Guest 3\nO’Brien & O'Brien"
  expect read_circles(plan_with_namesakes(), lines).map(it => it.guests.map(id => Int(id)))
    == [[1, 3], [2, 3], [1, 3], [2, 1]]
}
