// These scenes read back which guests the seating plan marks as staying.
import test_tabs { BrowserTab, css }
import server/scenarios { becomes_true }
import ./main { play }
import ./party { course_names, figures, fill_in_turn, numbered_names, party_of, show_course }

with scenarios, test_tabs

fn marked(tab: BrowserTab) -> Text { tab.texts(css(".staying .name")).sorted().join(" ") }

fn marked_in(tab: BrowserTab, course_name: Str) -> Text {
  show_course(tab, course_name)
  marked(tab)
}

test "guests who stay are marked in every course, but a pinned one only once she's unpinned" {
  play(() => {
    party = party_of("Ada\nBen\nCy", table_count: 1)
    party.pin('a', 1, 1)
    tab = party.open(party.organizer, "seating")
    fill_in_turn(tab)
    expect party.sketches() == ["abc", "abc", "abc"]
    for name in course_names { expect marked_in(tab, name) == "Ben Cy" }

    party.unpin('a')
    expect becomes_true(2s, () => marked(tab) == "Ada Ben Cy")
    for name in course_names { expect marked_in(tab, name) == "Ada Ben Cy" }
  })
}

test "the stays that four tables of four can't avoid are marked, and the key has the mark" {
  play(() => {
    party = party_of(numbered_names("G", 16), table_count: 4, seat_count: 4)
    tab = party.open(party.organizer, "seating")
    fill_in_turn(tab)
    expect figures(tab) == ["72", "0", "9"] and tab.count(css(".repeated")) == 0
    for name in ["Starter", "Dessert"] { expect marked_in(tab, name).words().list().size == 4 }
    expect tab.count(css(".floor .stay svg")) == 4 and tab.count(css(".legend .stay svg")) == 1
    expect tab.has_text(css(".legend"), "Stays at one table for two courses in a row")
  })
}

test "the marks on stays follow a suggested swap, and a move that a host makes by hand" {
  play(() => {
    party = party_of("Ada\nBen\nCy\nDot\nEli\nFay", table_count: 3, seat_count: 2)
    party.seat("Starter", "ab cd ef")
    party.seat("Main", "ab de cf")
    tab = party.open(party.host("hana", "Main"), "seating")
    expect marked_in(tab, "Dessert") == ""
    for name in ["Starter", "Main"] { expect marked_in(tab, name) == "Ada Ben Dot Fay" }

    expect tab.texts(css(".suggested .name")) == ["Ada", "Dot"]
    tab.click("Swap to save 1 repeat")
    for name in ["Starter", "Main"] { expect marked_in(tab, name) == "Ben Fay" }

    tab.click("Eli")
    tab.click("Cy")
    expect party.sketches()[1] == "db ac ef" and marked(tab) == "Ben Cy Eli Fay"
  })
}

test "coming back to a table is no stay, until the two courses are served in a row" {
  play(() => {
    party = party_of("Ada\nBen\nCy\nDot\nEli\nFay", table_count: 3, seat_count: 2)
    party.seat("Starter", "ab cd ef")
    party.seat("Main", "de af bc")
    party.seat("Dessert", "ac be df")
    tab = party.open(party.organizer, "seating")
    for name in course_names { expect marked_in(tab, name) == "" }

    party.serve_before("Dessert", "Main")
    expect becomes_true(2s, () => marked(tab) == "Ada Fay")
    for (name, staying) in [("Starter", "Ada Fay"), ("Main", ""), ("Dessert", "Ada Fay")] {
      expect marked_in(tab, name) == staying and not tab.is_visible("Suggested swap")
    }

    party.remove_course("Dessert")
    expect becomes_true(2s, () => marked(tab) == "" and tab.count(css(".floor .name")) == 6)
  })
}
