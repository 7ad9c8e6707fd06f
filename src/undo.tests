// These scenes check that Undo is there when a host needs it.
import test_tabs { role }
import server/scenarios { wait }
import ./main { play }
import ./party { Party, seated_party }
import ./tables

with scenarios, test_tabs

test "an Undo that's lost in an outage can be pressed again" {
  play(() => {
    party = seated_party()
    tab = party.open(party.host("hana", "Main"), "seating")
    for button in ["Start over", "Clear the seats"] { tab.click(button) }
    tab.set_network(:offline)
    tab.click("Undo")
    wait(1m)
    tab.set_network(:ok)
    wait(10s)
    expect party.sketches()[1] == "... ..." and tab.is_enabled("Undo")
    tab.click("Undo")
    expect party.sketches()[1] == "abd cef"
  })
}

type Setback = outage | lock

test "whatever a host tries, if it isn't saved then Undo and Redo are as they were" {
  set_time_limit(3m)
  setback = each(Setback.all)
  attempts: List<List<Text>> = [
    ["Ada", "Fay"],
    ["Ada", "Unseat"],
    ["Start over", "Clear the seats"],
    ["Swap to save 1 repeat"],
    ["Undo"],
    ["Redo"],
    ["Ada", "Fay", "Start over", "Clear the seats", "Undo", "Ben", "Cy"],
  ]

  play(() => {
    party = seated_party()
    tab = party.open(party.host("hana", "Main"), "seating")
    for button in ["Ada", "Ben", "Cy", "Eli", "Undo"] { tab.click(role(:button, name: button)) }
    for attempt in attempts {
      tab.set_network(if setback is :outage { :offline } else { :late_request(1s) })
      for button in attempt { tab.click(role(:button, name: button)) }
      party.set_locked(setback is :lock)
      wait(35s)
      party.set_locked(false)
      tab.set_network(:ok)
      wait(10s)
      expect party.sketches()[1] == "bad cef"

      for (button, sketch) in [
        ("Redo", "bad ecf"),
        ("Undo", "bad cef"),
        ("Undo", "abd cef"),
        ("Redo", "bad cef"),
      ] {
        expect tab.is_enabled(role(:button, name: button))
        tab.click(role(:button, name: button))
        expect party.sketches()[1] == sketch
      }
    }
  })
}

test "Undo brings a course back without a guest who has since been struck off" {
  play(() => {
    party = seated_party()
    tab = party.open(party.host("hana", "Main"), "seating")
    for button in ["Start over", "Clear the seats"] { tab.click(button) }
    party.strike_off('a')
    wait(2s)
    tab.click("Undo")
    expect party.sketches()[1] == ".bd cef"
  })
}

// Each change to the guests, tables or pins that leaves a course of "c.. ..." as it is, and what's
// then left of "abd cef".
table Replanning | left: Str {
  guest_added    | "abd cef"
  guest_removed  | "a.d cef"
  table_added    | "abd cef .."
  table_shrunk   | "abd ce"
  table_removed  | "abd"
  pin_added      | "cbd aef"
}

fn Replanning.make(self, party: Party) {
  match self {
    :guest_added => party.add_guests("Gus")
    :guest_removed => party.strike_off('b')
    :table_added => party.organizer.send(Server.tables.add(party.id, 1, 2))
    :table_shrunk => party.edit_table(2, seat_count: 2)
    :table_removed => party.remove_table(2)
    :pin_added => party.pin('c', 1, 1)
  }
}

test "Undo and Redo bring back all that the organizer's changes still allow" {
  set_time_limit(3m)
  change = each(Replanning.all)
  play(() => {
    party = seated_party()
    tab = party.open(party.host("hana", "Main"), "seating")
    for button in ["Start over", "Clear the seats", "Cy", "Table 1, seat 1, empty"] {
      tab.click(button)
    }

    change.make(party)
    wait(2s)
    before = copy party.sketches()[1]

    for _ in 0..2 { tab.click(role(:button, name: "Undo")) }
    expect party.sketches()[1] == change.left
    for _ in 0..2 { tab.click(role(:button, name: "Redo")) }
    expect party.sketches()[1] == before
  })
}

test "Undo takes back the last 100 moves, and no more" {
  set_time_limit(5m)
  play(() => {
    party = seated_party()
    tab = party.open(party.organizer, "seating")
    for _ in 0..101 {
      for name in ["Ada", "Dot"] { tab.click(name) }
    }

    for _ in 0..100 { tab.click(role(:button, name: "Undo")) }
    expect tab.is_disabled(role(:button, name: "Undo")) and party.sketches()[0] == "dbc aef"
  })
}
