// These scenes check where things are drawn, on a dinner that's too big for the window.
import test_tabs { css }
import server/scenarios
import ./courses
import ./guests
import ./main { play }
import ./party { empty_party, Party }
import ./tables

with scenarios, test_tabs

// Thirty guests, four tables of eight, and as many courses as a dinner can have.
fn banquet() -> Party {
  party = empty_party()
  names = List.filled_by(30, at => "Guest {at + 1}")
  party.organizer.send(Server.guests.add(party.id, names.join("\n")))
  party.organizer.send(Server.tables.add(party.id, 4, 8))
  for number in 4..=8 {
    party.organizer.send(Server.courses.add(party.id, "Course {number}"))
  }

  party
}

test "the host of the last of eight courses can see which one they're arranging" {
  play(() => {
    party = banquet()
    tab = party.open(party.host("hana", "Course 8"), "seating")
    tab.resize(1280, 800)
    (row, own) = (tab.bounding_box(css(".courses")), tab.bounding_box(css(".host.own")))
    expect own.x + own.width <= row.x + row.width
  })
}
