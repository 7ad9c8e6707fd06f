// These scenes read back what the seating plan shows.
import test_tabs { css }
import server/scenarios { becomes_true }
import ./main { play }
import ./party { empty_party, figures, seated_party, show_course, small_party }

with scenarios, test_tabs

test "a host starts at their own course, and sees the evening's figures" {
  play(() => {
    party = seated_party()
    (hana, _) = (party.host("hana", "Main"), party.host("ivo", "Dessert"))
    tab = party.open(hana, "seating")
    expect tab.texts(css(".course-label")) == [
      "Starter No host yet 6 of 6 seated · 2 repeated pairs",
      "Main Your course 6 of 6 seated · 3 repeated pairs",
      "Dessert ivo 5 of 6 seated · 2 repeated pairs",
    ]
    expect figures(tab) == ["12", "4", "3–5"]
    expect tab.texts(css(".floor .seat")) == [
      "Ada meets 4 1 repeated here stays at this table",
      "Ben meets 4 1 repeated here stays at this table",
      "Dot meets 4",
      "Cy meets 4 1 repeated here stays at this table",
      "Eli meets 5 1 repeated here stays at this table",
      "Fay meets 3 2 repeated here stays at this table",
    ]
  })
}

test "each repeated pair is listed, and has a thread between their plates" {
  play(() => {
    party = seated_party()
    tab = party.open(party.organizer, "seating")
    show_course(tab, "Dessert")
    expect tab.texts(css(".repeats li div"))
      == ["Ada & Ben Starter, Main, and Dessert", "Cy & Fay Main and Dessert"]
    expect tab.texts(css(".waiting .name")) == ["Dot"]

    // Ada and Ben have seats 1 and 3, and Cy and Fay have seats 1 and 2.
    expect tab.texts(css(".right .name")) == ["Ada", "Eli", "Cy", "Fay"]
    expect tab.texts(css(".repeated .name")) == ["Ada", "Ben", "Cy", "Fay"]
    expect tab.count(css(".thread")) == 2
    expect tab.attribute(css("[aria-label='Table 1'] .thread"), "d") == "M 79 30 Q 50 60 21 90"
    expect tab.attribute(css("[aria-label='Table 2'] .thread"), "d") == "M 79 30 Q 50 60 79 90"
  })
}

test "choosing a guest marks whom the other courses seat them with" {
  play(() => {
    party = seated_party()
    tab = party.open(party.organizer, "seating")
    tab.click("Dot")
    expect tab.texts(css(".meets-chosen .name")) == ["Ada", "Ben"]
  })
}

test "a host's screen follows the other hosts' work" {
  play(() => {
    party = small_party()
    party.seat("Main", "abc def")
    (hana, ivo) = (party.host("hana", "Main"), party.host("ivo", "Dessert"))
    tab = party.open(hana, "seating")
    expect figures(tab) == ["6", "0", "2"]
    ivo.send(party.arranging("Dessert", "fed cba"))
    expect becomes_true(2s, () => figures(tab) == ["6", "6", "2"])
  })
}

test "a new dinner leads its organizer through the first steps, while a host waits" {
  play(() => {
    party = empty_party()
    tab = party.open(party.host("hana", "Main"), "seating")
    expect tab.has_text(css(".empty"), "once the organizer has entered the guests and tables")

    office = party.open(party.organizer, "seating")
    office.click("Enter the guests")
    office.type("Names, one on each line", "Ada\nBen")
    office.click("Add guests")
    office.click("Seating")
    expect office.texts(css(".step h2"))
      == ["Enter the guests Done", "Set out the tables", "Choose the hosts"]
    office.click("Set out the tables")
    office.click("Add tables")
    expect becomes_true(2s, () => tab.is_visible("Waiting for a seat (2)"))

    tab.click("Dinners")
    expect tab.texts(css(".size")) == ["2 guests, 3 courses"]
  })
}
