import test_tabs { css }
import server/scenarios { becomes_true, wait }
import ../share/plan { Guest, Name, Table }
import ./account { joined, signed_in }
import ./main { play }
import ./courses
import ./guests
import ./party { Party, seated_party }
import ./seats
import ./tables

with scenarios

// A scene starts on 2027-03-01, just after 09:00 UTC.
pub fn details(title: Str, date: Str = "2027-03-20") -> Details {
  Details { title, date: time.Date.parse(date) else panic("not a date"), place: "The Boathouse" }
}

test "an organizer plans a dinner, but not for a day that has passed" with test_tabs {
  play(() => {
    tab = signed_in("admin").open_tab("/")
    expect tab.is_visible("No dinners are coming up")
    tab.click("Plan a dinner")
    tab.type("Name", "Spring Supper")
    tab.type("Date", "2026-03-20")
    tab.click("Create the dinner")
    expect tab.is_visible("That date has already passed.")
    tab.type("Date", "2027-03-20")
    tab.click("Create the dinner")
    expect tab.texts(css("hgroup > *")) == ["Spring Supper", "Saturday, March 20, 2027"]
  })
}

test "a day can be chosen until it's over in every time zone" {
  play(() => {
    admin = signed_in("admin")
    _ = admin.send(Server.dinners.add(details("Luau", "2027-02-28")))
    wait(3h)
    expect admin.send(Server.dinners.add(details("Luau", "2027-02-28"))) fails e
      and e.message == "That date has already passed."
  })
}

test "the next dinner is listed first, and past ones go below" with test_tabs {
  play(() => {
    admin = signed_in("admin")
    for (title, day) in [("Later", "09"), ("Oldest", "01"), ("Tonight", "03"), ("Last", "02")] {
      _ = admin.send(Server.dinners.add(details(title, "2027-03-{day}")))
    }

    wait(48h)
    tab = admin.open_tab("/")
    expect tab.texts(css(".coming h3")) == ["Tonight", "Later"]
    expect tab.texts(css(".past h3")) == ["Last", "Oldest"]
  })
}

test "a member can't plan a dinner, and sees none" with test_tabs {
  play(() => {
    _ = signed_in("admin").send(Server.dinners.add(details("Spring Supper")))
    member = joined("mal")
    expect not member.open_tab("/").is_visible("Plan a dinner")
    expect member.send(Server.dinners.add(details("Mine"))) fails e and e.kind is :forbidden
    expect member.send(Server.dinners.list()).is_empty()
  })
}

test "a past dinner can be renamed and deleted" with test_tabs {
  play(() => {
    admin = signed_in("admin")
    _ = admin.send(Server.dinners.add(details("Supper", "2027-03-01")))
    wait(72h)
    tab = admin.open_tab("/")
    tab.click("Supper")
    tab.click("Manage the dinner")
    tab.click("Edit the details")
    tab.type("Name", "Winter Supper")
    tab.click("Save")
    expect tab.texts(css("h1")) == ["Winter Supper"]

    tab.click("Manage the dinner")
    tab.click("Delete the dinner")
    tab.click("Delete")
    expect tab.address() == "/" and admin.send(Server.dinners.list()).is_empty()
  })
}

test "an organizer whose screen is behind can't undo another's edit, or delete what they edited" {
  play(() => {
    admin = signed_in("admin")
    seen = details("Supper")
    id = admin.send(Server.dinners.add(seen))
    _ = admin.send(Server.dinners.update(id, Edit.of(seen, details("Gala"))))
    expect admin.send(Server.dinners.update(id, Edit.of(seen, details("Lunch")))) fails e
      and e.code == "changed_elsewhere"
    expect admin.send(Server.dinners.delete(id, Seen.of(seen))) fails e
      and e.code == "changed_elsewhere"
  })
}

test "nobody can change or delete a plan while it's locked" with test_tabs {
  play(() => {
    party = seated_party()
    hana = party.host("hana", "Main")
    (office, tab) = (party.open(party.organizer, "tables"), party.open(hana, "seating"))
    office.click("Lock the plan")
    expect becomes_true(2s, () => tab.is_visible("The plan is locked, so nobody can be moved."))
    expect hana.send(Server.dinners.set_locked(party.id, false)) fails e and e.kind is :forbidden

    refusal = "The plan is locked. An organizer has to unlock it first."
    expect hana.send(party.arranging("Main", "fed cba")) fails e and e.message == refusal
    deleting = Server.dinners.delete(party.id, Seen.of(details("Spring Supper")))
    expect party.organizer.send(party.pinning('a', 1, 1)) fails e and e.message == refusal
    for call in [Server.guests.add(party.id, "Gus"), deleting] {
      expect party.organizer.send(call) fails e and e.message == refusal
    }

    office.click("Add tables")
    expect office.is_visible(refusal)
    office.click("Unlock")
    hana.send(party.arranging("Main", "fed cba"))
  })
}

test "each change to a plan is refused with the reason while it's locked, and made once it isn't" {
  play(() => {
    party = seated_party()
    (organizer, id, main_id) = (party.organizer, party.id, party.course("Main").id)
    check_waits_for_unlock(
      party,
      Server.seats.improve(id, main_id, party.seats_in("abd cef"), party.seats_in("abf ced")),
    )
    check_waits_for_unlock(party, party.arranging("Starter", "fed cba"))

    (ada, card) = (party.guest('a'), Guest { name: "Ada", note: "No fish" })
    check_waits_for_unlock(party, party.pinning('a', 1, 1))
    check_waits_for_unlock(party, party.unpinning('a'))
    check_waits_for_unlock(party, Server.guests.add(id, "Gus"))
    check_waits_for_unlock(
      party,
      Server.guests.update(id, ada, Edit.of(Guest { name: "Ada" }, card)),
    )
    check_waits_for_unlock(party, Server.guests.remove(id, ada, Seen.of(card)))

    (spare, window) =
      (Table { name: "Table 3", seat_count: 2 }, Table { name: "Window", seat_count: 4 })
    check_waits_for_unlock(party, Server.tables.add(id, 1, 2))
    check_waits_for_unlock(
      party,
      Server.tables.update(id, party.table_id(3), Edit.of(spare, window)),
    )
    check_waits_for_unlock(party, Server.tables.remove(id, party.table_id(3), Seen.of(window)))

    check_waits_for_unlock(party, party.marking_away('d', "Dessert"))
    check_waits_for_unlock(party, Server.courses.add(id, "Cheese"))
    check_waits_for_unlock(party, Server.courses.rename(id, main_id, Edit.of<Name>("Main", "Fish")))
    check_waits_for_unlock(party, Server.courses.reorder(id, main_id, none))
    check_waits_for_unlock(party, Server.courses.remove(id, Seen.of(party.course("Dessert"))))
    expect party.sketches() == [".ed cbf", "... ...", ".bf ced"]

    check_waits_for_unlock(party, Server.dinners.delete(id, Seen.of(details("Spring Supper"))))
  })
}

fn check_waits_for_unlock<T: Owned>(party: Party, call: calls.ExportCall<T>) {
  party.set_locked(true)
  expect party.organizer.post_call(call)
    .contains("The plan is locked. An organizer has to unlock it first.")
  party.set_locked(false)
  expect party.organizer.post_call(call).status() == 200
}

test "a locked dinner's details and hosts can still be changed, and it stays locked" {
  play(() => {
    party = seated_party()
    party.set_locked(true)
    postponed = details("Summer Supper", "2027-06-20")
    _ = party.organizer.send(
      Server.dinners.update(party.id, Edit.of(details("Spring Supper"), postponed))
    )
    shown = party.host("hana", "Main").send(Server.dinners.board(party.id))
    expect shown.details == postponed and shown.is_locked and shown.arrangeable.is_empty()
  })
}
