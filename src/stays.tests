// These scenes read back which guests the seating plan marks as staying.
import calls { Seen }
import test_tabs { BrowserTab, css }
import server/scenarios { becomes_true }
import ./courses
import ./guests
import ./main { play }
import ./party { empty_party, figures, Party }
import ./pins
import ./tables

with scenarios, test_tabs

const course_names: List<Text> = ["Starter", "Main", "Dessert"]

fn party_of(names: Str, table_count: Int, seat_count: Int) -> Party {
  party = empty_party()
  party.organizer.send(Server.guests.add(party.id, names.replace(" ", "\n")))
  party.organizer.send(Server.tables.add(party.id, table_count, seat_count))
  party
}

fn seat_every_course(tab: BrowserTab) {
  for name in course_names {
    tab.click(css(".course-name", text: name))
    tab.click("Seat them for me")
  }
}

fn marked(tab: BrowserTab) -> Text { tab.texts(css(".staying .name")).sorted().join(" ") }

fn marked_in(tab: BrowserTab, course_name: Str) -> Text {
  tab.click(css(".course-name", text: course_name))
  marked(tab)
}

test "guests who stay are marked in every course, but a pinned one only once she's unpinned" {
  play(() => {
    party = party_of("Ada Ben Cy", 1, 3)
    party.pin('a', 1, 1)
    tab = party.open(party.organizer, "seating")
    seat_every_course(tab)
    expect party.sketches() == ["abc", "abc", "abc"]
    for name in course_names { expect marked_in(tab, name) == "Ben Cy" }

    ada = party.guest('a')
    party.organizer.send(Server.pins.unpin(party.id, ada, Seen.of(party.plan().pins.seat_of(ada))))
    expect becomes_true(2s, () => marked(tab) == "Ada Ben Cy")
    for name in course_names { expect marked_in(tab, name) == "Ada Ben Cy" }
  })
}

test "the stays that four tables of four can't avoid are marked, and the key has the mark" {
  play(() => {
    party = party_of(List.filled_by(16, at => "G{at + 1}").join(" "), 4, 4)
    tab = party.open(party.organizer, "seating")
    seat_every_course(tab)
    expect figures(tab) == ["72", "0", "9"] and tab.count(css(".repeated")) == 0
    for name in ["Starter", "Dessert"] { expect marked_in(tab, name).words().list().size == 4 }
    expect tab.count(css(".floor .stay svg")) == 4 and tab.count(css(".legend .stay svg")) == 1
    expect tab.has_text(css(".legend"), "Stays at one table for two courses in a row")
  })
}

test "the marks follow a suggested swap, and a stay that a host makes by hand" {
  play(() => {
    party = party_of("Ada Ben Cy Dot Eli Fay", 3, 2)
    party.seat("Starter", "ab cd ef")
    party.seat("Main", "ab de cf")
    tab = party.open(party.host("hana", "Main"), "seating")
    expect marked_in(tab, "Dessert") == ""
    for name in ["Starter", "Main"] { expect marked_in(tab, name) == "Ada Ben Dot Fay" }

    expect tab.texts(css(".suggested .name")) == ["Ada", "Dot"]
    tab.click("Swap to save 1 repeat")
    for name in ["Starter", "Main"] { expect marked_in(tab, name) == "Ben Fay" }

    tab.click("Eli")
    tab.click("Cy")
    expect party.sketches()[1] == "db ac ef" and marked(tab) == "Ben Cy Eli Fay"
  })
}

test "coming back to a table is no stay, until the two courses are served in a row" {
  play(() => {
    party = party_of("Ada Ben Cy Dot Eli Fay", 3, 2)
    party.seat("Starter", "ab cd ef")
    party.seat("Main", "de af bc")
    party.seat("Dessert", "ac be df")
    tab = party.open(party.organizer, "seating")
    for name in course_names { expect marked_in(tab, name) == "" }

    (main_course, dessert) = (party.course("Main"), party.course("Dessert"))
    party.organizer.send(Server.courses.reorder(party.id, dessert.id, main_course.id))
    expect becomes_true(2s, () => marked(tab) == "Ada Fay")
    for (name, staying) in [("Starter", "Ada Fay"), ("Main", ""), ("Dessert", "Ada Fay")] {
      expect marked_in(tab, name) == staying and not tab.is_visible("Suggested swap")
    }

    party.organizer.send(Server.courses.remove(party.id, Seen.of(dessert)))
    expect becomes_true(2s, () => marked(tab) == "" and tab.count(css(".floor .name")) == 6)
  })
}
