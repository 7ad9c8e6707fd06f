import test_tabs { css }
import server/scenarios
import ./main { play }
import ./names { plan_with_namesakes }
import ./party { empty_party, seated_party }

with scenarios

test "an organizer pastes a list of guests, edits one and removes another" with test_tabs {
  play(() => {
    party = empty_party()
    tab = party.open(party.organizer, "guests")
    tab.type("Names, one on each line", "Cy\n\n  Ada \nBen\n")
    tab.click("Add guests")
    expect tab.texts(css(".guest-name")) == ["Ada", "Ben", "Cy"]
    expect tab.value("Names, one on each line") == ""

    tab.click("Edit Ben")
    tab.type("Name", "cy")
    tab.click("Save")
    expect tab.is_visible("“cy” is already on the list. Give each a name of its own.")
    tab.type("Name", "Benji")
    tab.type("Note for the hosts", "New this year")
    tab.click("Save")
    tab.click("Remove Ada")
    tab.click("Remove")
    expect tab.texts(css(".guest-name")) == ["Benji", "Cy"] and tab.is_visible("New this year")
  })
}

test "a list with a mistake in it adds nobody" {
  (names, refusal) = each(
    ("Ada\nBen\nADA", "“ADA” is already on the list"),
    (" \n\u{a0}\n", "Enter at least one name."),
    ("Ada\n{"Ben, ".repeat(20)}", "Put each name on a line of its own"),
    (List.filled_by(201, at => "Guest {at}").join("\n"), "up to 200 guests"),
  )

  play(() => {
    party = empty_party()
    expect party.add_guests(names) fails e and e.message.contains(refusal)
    expect party.plan().guests.is_empty()
  })
}

test "guests are added once, whatever the network does" with test_tabs {
  play(() => {
    party = empty_party()
    tab = party.open(party.organizer, "guests")
    tab.type("Names, one on each line", "Ada\nBen")
    tab.set_network(each(:lost_request(1), :lost_reply(1), :repeat(5s)))
    tab.click("Add guests")
    scenarios.wait(45s)
    expect tab.texts(css(".guest-name")) == ["Ada", "Ben"]
    expect tab.value("Names, one on each line") == ""
  })
}

test "a host sees how many people each guest meets, and who they are" with test_tabs {
  play(() => {
    party = seated_party()
    party.pin('a', 1, 1)
    tab = party.open(party.host("hana", "Main"), "guests")
    expect tab.texts(css("tbody tr")) == [
      "Ada Table 1, seat 1 4 2",
      "Ben Table 1 → Table 1 → Table 1 4 2",
      "Cy Table 1 → Table 2 → Table 2 4 1",
      "Dot Table 2 → Table 1 → no seat 4 0",
      "Eli Table 2 → Table 2 → Table 1 5 1",
      "Fay Table 2 → Table 2 → Table 2 3 2",
    ]
    expect not tab.is_visible("Add guests") and not tab.is_visible("Remove Ada")

    tab.click("Fay")
    expect tab.is_visible("Fay meets 3 people")
    expect tab.texts(css(".sitting")) == [
      "Starter Table 2, seat 3 Dot Eli",
      "Main Table 2, seat 3 Cy Eli again",
      "Dessert Table 2, seat 2 Cy again",
    ]
  })
}

test "a pasted line that shows nothing is passed over" {
  play(() => {
    party = empty_party()
    party.add_guests("Ada\n\u{200e}\n\u{200b}\nBen")
    expect party.plan().guests.map((_, it) => Text(it.name)) == ["Ada", "Ben"]
  })
}

test "the longest list fits in a call, and the organizer is told if a paste doesn't"
    with test_tabs {
  play(() => {
    party = empty_party()
    tab = party.open(party.organizer, "guests")
    tab.paste("Names, one on each line", "Ada, ".repeat(30_000))
    tab.click("Add guests")
    expect tab.has_text(css("form"), "the request is too large")

    names = List.filled_by(200, at => "{"\u{20bb7}".repeat(59)}{Char(0x20000 + at)}")
    party.add_guests(names.join("\r\n"))
    expect party.plan().guests.size == 200
  })
}

test "the list says which courses a guest is away for, even if they have no seat yet"
    with test_tabs {
  play(() => {
    party = seated_party()
    party.add_guests("Gus\nHal\nIvy")
    party.mark_away('d', "Dessert")
    party.mark_away('g', "Starter")
    party.mark_away('h', "Starter Main Dessert")
    tab = party.open(party.host("hana", "Main"), "guests")
    rows = tab.texts(css("tbody tr"))
    expect rows[3] == "Dot Table 2 → Table 1 → Away 4 0"
    expect rows[6..] == [
      "Gus Away → no seat → no seat 0 0",
      "Hal Away → Away → Away 0 0",
      "Ivy Not seated yet 0 0",
    ]
    tab.click("Gus")
    expect tab.texts(css(".sitting h3"))
      == ["Starter Away", "Main No seat yet", "Dessert No seat yet"]
  })
}

test "a guest whose name an older dinner lists twice can be edited, but not into the other" {
  var plan = plan_with_namesakes()
  for edited in [Guest { name: "O’Brien", note: "Vegan" }, Guest { name: "O’BRIEN" }] {
    put(edit plan, GuestId(2), edited)
    expect plan.guests[GuestId(2)] == edited
  }

  expect put(edit plan, GuestId(2), Guest { name: "O'Brien" }) fails _
  expect put(edit plan, GuestId(3), Guest { name: "O’Brien" }) fails _
  put(edit plan, GuestId(2), Guest { name: "Pat O’Brien" })
}

test "a guest whose name was saved with a line break can be given a note, or a name without one" {
  var plan = plan_with_namesakes()
  plan.guests[GuestId(3)].name = "Ada\nLee"
  for edited in [Guest { name: "Ada\nLee", note: "Vegan" }, Guest { name: "Ada Lee" }] {
    put(edit plan, GuestId(3), edited)
    expect plan.guests[GuestId(3)] == edited
  }
}
