// "Start over" doesn't ask first, so these scenes check that Undo is there when a host needs it.
import test_tabs
import server/scenarios { wait }
import ./main { play }
import ./party { seated_party }

with scenarios, test_tabs

test "an Undo that's lost in an outage can be pressed again" {
  play(() => {
    party = seated_party()
    tab = party.open(party.host("hana", "Main"), "seating")
    tab.click("Start over")
    tab.set_network(:offline)
    tab.click("Undo")
    wait(1m)
    tab.set_network(:ok)
    wait(10s)
    expect party.sketches()[1] == "... ..." and tab.is_enabled("Undo")
    tab.click("Undo")
    expect party.sketches()[1] == "abd cef"
  })
}
