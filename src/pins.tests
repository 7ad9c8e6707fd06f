import tasks
import test_tabs
import server/scenarios
import ./main { play }
import ./party { small_party }

with scenarios

test "a pin seats its guest in every course, even one that's added later" {
  play(() => {
    party = small_party()
    party.seat("Starter", "abc def")
    party.seat("Main", ".bc fed")
    party.pin('a', 2, 1)
    party.add_course("Cheese")

    // Dot gets the seat that Ada left. Ada had none in the main course, so Fay has to wait.
    expect party.sketches() == ["dbc aef", ".bc aed", "... a..", "... a.."]
  })
}

test "arranging a course can't move, swap or unseat a pinned guest, whoever tries" {
  play(() => {
    party = small_party()
    party.pin('a', 1, 1)
    for (person, course_name) in [
      (party.host("hana", "Main"), "Main"),
      (copy party.organizer, "Dessert"),
    ] {
      for sketch in [".a. ...", "dbc aef", "... ..."] {
        expect person.send(party.arranging(course_name, sketch)) fails e
          and e.message == "Ada is pinned, and keeps one seat all evening."
      }

      person.send(party.arranging(course_name, "afe dcb"))
    }
  })
}

test "only an organizer can pin or unpin, and an unpinned guest stays until they're moved" {
  play(() => {
    party = small_party()
    hana = party.host("hana", "Main")
    expect hana.send(party.pinning('a', 1, 1)) fails e and e.kind is :forbidden
    party.pin('a', 1, 1)

    unpinning = party.unpinning('a')
    expect hana.send(unpinning) fails e and e.kind is :forbidden
    party.organizer.send(unpinning)
    hana.send(party.arranging("Main", "... a.."))
    expect party.sketches() == ["a.. ...", "... a..", "a.. ..."]
  })
}

test "a pin needs a real seat that nobody else is pinned to, and a screen that's up to date" {
  play(() => {
    party = small_party()
    late = party.pinning('a', 2, 2)
    party.pin('a', 1, 1)
    expect party.organizer.send(late) fails e and e.code == "changed_elsewhere"
    expect party.organizer.send(party.pinning('b', 1, 1)) fails e
      and e.message == "Ada is already pinned to that seat."
    expect party.organizer.send(party.pinning('b', 1, 4)) fails e
      and e.message == "That seat has been removed."
  })
}

test "a pinned seat can't be taken away until its guest is gone" {
  play(() => {
    party = small_party()
    party.pin('a', 1, 3)
    refusal = "Ada is pinned to seat 3 of that table. Unpin them first."
    expect party.remove_table(1) fails e and e.message == refusal
    expect party.edit_table(1, seat_count: 2) fails e and e.message == refusal

    party.strike_off('a')
    party.remove_table(1)
  })
}

test "a pin holds even if a host is moving that guest at the same moment" {
  play(() => {
    party = small_party()
    hana = party.host("hana", "Main")
    (moving, pinning) = (party.arranging("Main", "bcd efa"), party.pinning('a', 1, 1))
    simulate(only: [], () => {
      is_saved = tasks.map_index(2, i => {
        if i == 0 { return hana.post_call(moving).status() == 200 }
        party.organizer.send(pinning) is none
      })

      // Whichever came second wasn't saved, since the organizer had agreed to no moves.
      expect is_saved[0] != is_saved[1]
      expect party.sketches()[1] == if is_saved[0] { "bcd efa" } else { "a.. ..." }
      if is_saved[0] { party.pin('a', 1, 1) }
      expect party.sketches()[1] == if is_saved[0] { "acd efb" } else { "a.. ..." }
    })
  })
}

test "an organizer pins a guest from the list, and unpins them from the plan" with test_tabs {
  play(() => {
    party = small_party()
    tab = party.open(party.organizer, "guests")
    tab.click("Pin Cy")
    tab.type("Table", "Table 2")
    tab.type("Seat", "Seat 3")
    tab.click("Pin")
    expect party.sketches() == ["... ..c", "... ..c", "... ..c"]

    hosts_tab = party.open(party.host("hana", "Main"), "seating")
    hosts_tab.click("Cy")
    expect not hosts_tab.is_visible("Change Cy's pin")

    tab.click("Seating")
    tab.click("Cy")
    tab.click("Change Cy's pin")
    tab.click("Unpin")
    expect party.plan().pins.seats.is_empty() and tab.is_visible("Unseat")
  })
}
