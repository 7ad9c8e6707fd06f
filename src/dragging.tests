// These scenes drag guests about a room that's too big for the window.
import test_tabs { BrowserTab, css }
import server/scenarios { wait }
import ./guests
import ./main { play }
import ./party { empty_party, Party }
import ./seats
import ./tables

with scenarios, test_tabs

// G1 to G60 are seated for Starter, in that order, at ten tables of six.
fn banquet() -> Party {
  party = empty_party()
  names = List.filled_by(60, at => "G{at + 1}")
  party.organizer.send(Server.guests.add(party.id, names.join("\n")))
  party.organizer.send(Server.tables.add(party.id, 10, 6))
  plan = party.plan()
  in_order = Map.of(List.filled_by(60, at => at), at => (plan.guests.keys()[at], plan.seats()[at]))
  party.organizer.send(Server.seats.arrange(party.id, plan.courses[0].id, Map(), in_order))
  party
}

// Who isn't in the seat that they began in.
fn moved(party: Party) -> List<Text> {
  plan = party.plan()
  (guests, seats) = (plan.guests.keys(), plan.seats())
  List
    .filled_by(60, at => at)
    .filter(at => plan.courses[0].seating.seat_of(guests[at]) != seats[at])
    .map(at => plan.guest_name(guests[at]))
}

fn drag_to_middle(tab: BrowserTab, guest: Str, target: Str) {
  box = tab.bounding_box(target)
  tab.point_at(guest, 20.0, 20.0)
  tab.pointer_down()
  tab.point_at(target, box.width / 2.0, box.height / 2.0)
  expect tab.texts(css(".dragged")) == [Text(guest)]
  tab.pointer_up()
}

test "letting go over the top bar moves nobody, and over a guest who's in view swaps the two" {
  play(() => {
    party = banquet()
    tab = party.open(party.organizer, "seating")
    tab.resize(1280, 900)
    tab.scroll_by(css("h1"), 0.0, 700.0)
    drag_to_middle(tab, "G44", "People")
    expect moved(party) == [] and tab.is_disabled("Undo")
    drag_to_middle(tab, "G44", "G26")
    expect moved(party) == ["G26", "G44"] and tab.is_enabled("Undo")
  })
}
