// "Start over" doesn't ask first, so these scenes check that Undo is there when a host needs it.
import calls { Seen }
import test_tabs { role }
import server/scenarios { wait }
import ../share/plan { Guest }
import ./dinners
import ./guests
import ./main { play }
import ./party { seated_party }

with scenarios, test_tabs

test "an Undo that's lost in an outage can be pressed again" {
  play(() => {
    party = seated_party()
    tab = party.open(party.host("hana", "Main"), "seating")
    tab.click("Start over")
    tab.set_network(:offline)
    tab.click("Undo")
    wait(1m)
    tab.set_network(:ok)
    wait(10s)
    expect party.sketches()[1] == "... ..." and tab.is_enabled("Undo")
    tab.click("Undo")
    expect party.sketches()[1] == "abd cef"
  })
}

type Setback = outage | lock

test "whatever a host tries, if it isn't saved then Undo and Redo are as they were" {
  set_time_limit(3m)
  setback = each(Setback.all)
  attempts: List<List<Text>> = [
    ["Ada", "Fay"],
    ["Ada", "Unseat"],
    ["Start over"],
    ["Swap to save 1 repeat"],
    ["Undo"],
    ["Redo"],
    ["Ada", "Fay", "Start over", "Undo", "Ben", "Cy"],
  ]

  play(() => {
    party = seated_party()
    tab = party.open(party.host("hana", "Main"), "seating")
    for button in ["Ada", "Ben", "Cy", "Eli", "Undo"] { tab.click(role(:button, name: button)) }
    for attempt in attempts {
      tab.set_network(if setback is :outage { :offline } else { :late_request(1s) })
      for button in attempt { tab.click(role(:button, name: button)) }
      party.organizer.send(Server.dinners.set_locked(party.id, setback is :lock))
      wait(35s)
      party.organizer.send(Server.dinners.set_locked(party.id, false))
      tab.set_network(:ok)
      wait(10s)
      expect party.sketches()[1] == "bad cef"

      for (button, sketch) in [
        ("Redo", "bad ecf"),
        ("Undo", "bad cef"),
        ("Undo", "abd cef"),
        ("Redo", "bad cef"),
      ] {
        expect tab.is_enabled(role(:button, name: button))
        tab.click(role(:button, name: button))
        expect party.sketches()[1] == sketch
      }
    }
  })
}

test "Undo brings a course back without a guest who has since been struck off" {
  play(() => {
    party = seated_party()
    tab = party.open(party.host("hana", "Main"), "seating")
    tab.click("Start over")
    ada = Seen.of(Guest { name: "Ada" })
    party.organizer.send(Server.guests.remove(party.id, party.guest('a'), ada))
    wait(2s)
    tab.click("Undo")
    expect party.sketches()[1] == ".bd cef"
  })
}
