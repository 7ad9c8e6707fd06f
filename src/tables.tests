import test_tabs { css }
import server/scenarios
import ./main { play }
import ./names { plan_with_namesakes }
import ./party { empty_party }

with scenarios

test "an organizer adds, edits and removes tables" with test_tabs {
  play(() => {
    party = empty_party()
    tab = party.open(party.organizer, "tables")
    tab.type("Tables to add", "3")
    tab.type("Seats at each", "25")
    tab.click("Add tables")
    expect tab.is_visible("A table has from 2 to 24 seats.")
    tab.type("Seats at each", "6")
    tab.click("Add tables")

    tab.click("Edit Table 2")
    tab.type("Name", "Window")
    tab.type("Seats", "4")
    tab.click("Save")
    tab.click("Remove Table 1")
    tab.click("Remove")
    expect tab.texts(css(".list li")) == ["Window 4 seats", "Table 3 6 seats"]
    expect tab.is_visible("10 seats for 0 guests")
  })
}

test "no two tables get the same name" {
  play(() => {
    party = empty_party()
    party.organizer.send(Server.tables.add(party.id, 2, 4))
    expect party.edit_table(1, name: "table 2 ") fails e
      and e.message.contains("is already on the list")

    party.remove_table(1)
    party.organizer.send(Server.tables.add(party.id, 1, 4))
    expect party.plan().tables.map((_, it) => Text(it.name)) == ["Table 2", "Table 3"]
  })
}

test "a dinner has at most 50 tables" {
  play(() => {
    party = empty_party()
    party.organizer.send(Server.tables.add(party.id, 50, 4))
    expect party.organizer.send(Server.tables.add(party.id, 1, 4)) fails e
      and e.message == "A dinner can have up to 50 tables."
  })
}

test "a table whose name an older dinner lists twice can still be given more seats" {
  var plan = plan_with_namesakes()
  put(edit plan, TableId(2), Table { name: "O’Brien", seat_count: 8 })
  expect plan.tables[TableId(2)].seat_count == 8
}
