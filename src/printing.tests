// These scenes read back what's printed for the night.
import test_tabs { BrowserTab, css, open_tab, role }
import server/scenarios { wait }
import ./account { sign_in_by_form }
import ./main { play }
import ./party { fill_in_turn, Party, party_and_bo, party_of, pick, seated_party, winter_supper }

with scenarios, test_tabs

test "the README's example gives the figures and the card that it says" {
  play(() => {
    tab = open_tab("/")
    sign_in_by_form(tab, "admin", "a-password")
    tab.click("Plan a dinner")
    tab.type("Name", "Spring Supper")
    tab.type("Date", "2027-03-01")
    for button in ["Create the dinner", "Guests"] { tab.click(button) }
    tab.type("Names, one on each line", "Ada\nBen\nCy\nDot\nEli\nFay\nGus\nHal\nIvy")
    tab.click("Add guests")
    tab.click(role(:tab, name: "Tables"))
    tab.type("Tables to add", "3")
    tab.type("Seats at each", "3")
    for button in ["Add tables", "Seating"] { tab.click(button) }
    fill_in_turn(tab)
    expect tab.texts(css(".figures div")) == ["Meetings 27", "Repeats 0", "Each meets 6"]
    expect tab.texts(css(".staying .name")) == ["Ada", "Ben", "Cy"]

    for button in ["Lock the plan", "Print", "Print these"] { tab.click(button) }
    expect tab.count(css(".sheet")) == 9
    expect paper(tab)
      .contains("Gus Starter Table 1, seat 3 Main Table 3, seat 3 Dessert Table 2, seat 2")
  })
}

test "the cards, the tables' lists and the spreadsheet all say where each guest sits" {
  play(() => {
    party = seated_party()
    party.add_guests("Abe")
    tab = party.open(party.host("hana", "Main"), "print")
    expect tab.is_visible("Some guests have no seat yet for Starter, Main, and Dessert.")
    expect tab.texts(css(".sheet h3")) == ["Abe", "Ada", "Ben", "Cy", "Dot", "Eli", "Fay"]
    expect tab.texts(css(".sheet dl"))[4]
      == "Starter Table 2, seat 1 Main Table 1, seat 3 Dessert No seat yet"

    tab.click("Table lists")
    expect tab.texts(css(".sheet")) == [
      "Table 1 Starter Ada Ben Cy Main Ada Ben Dot Dessert Ada Eli Ben",
      "Table 2 Starter Dot Eli Fay Main Cy Eli Fay Dessert Cy Fay —",
    ]

    tab.click("Spreadsheet")
    sheet = tab.downloads()[0].text().replace("\"", "")
    expect tab.downloads()[0].body[..3] == [0xef, 0xbb, 0xbf]
    expect sheet.lines()[0] == "Guest,Starter,Main,Dessert"
    expect sheet.lines()[5] == "Dot,Table 2, seat 1,Table 1, seat 3,"
  })
}

test "a card and the spreadsheet say “Away”, and there's no warning about that seat" {
  play(() => {
    party = seated_party()
    party.mark_away('d', "Dessert")
    tab = party.open(party.host("hana", "Main"), "print")
    expect not tab.has_text(css("main"), "no seat")
    expect tab.texts(css(".sheet dl"))[3]
      == "Starter Table 2, seat 1 Main Table 1, seat 3 Dessert Away"
    tab.click("Spreadsheet")
    expect tab.downloads()[0].text().replace("\"", "").lines()[4]
      == "Dot,Table 2, seat 1,Table 1, seat 3,Away"

    // Someone else who's waiting for that course is still warned of.
    party.seat("Dessert", "aeb c..")
    expect party.open(party.organizer, "print")
      .is_visible("Some guests have no seat yet for Dessert.")
  })
}

test "the spreadsheet quotes a name with a comma or a quote in it, and disarms a formula" {
  play(() => {
    party = party_of("Lee, Ann\n=1+1\nBo \"Bo\" Roe", table_count: 1)
    tab = party.open(party.organizer, "seating")
    for button in ["Seat them for me", "Print", "Spreadsheet"] { tab.click(button) }
    rows = tab.downloads()[0].text().lines()[1..].map(it => Text(it.cut_text(`"Table 1`).0))
    expect rows == [`"'=1+1",`, `"Bo ""Bo"" Roe",`, `"Lee, Ann",`]
  })
}

test "the cards are printed without the app's bar above them" {
  play(() => {
    party = seated_party()
    tab = party.open(party.organizer, "print")
    tab.set_printing(true)
    expect not tab.is_visible("Sign out")
  })
}

test "the paper has the cards or the lists, and nothing else" {
  play(() => {
    party = seated_party()

    // Each of these gives the screen a different notice, or none.
    for (dessert, is_locked) in [("aeb cf.", false), ("aeb cfd", false), ("aeb cfd", true)] {
      party.seat("Dessert", dessert)
      party.set_locked(is_locked)
      tab = party.open(party.organizer, "print")
      for kind in ["Guest cards", "Table lists"] {
        tab.click(kind)
        tab.set_printing(true)
        expect tab.texts(css("body")) == [tab.texts(css(".sheet")).join(" ")]
        tab.set_printing(false)
      }
    }
  })
}

// The words that printing would put on the paper just now.
fn paper(tab: BrowserTab) -> Text {
  tab.set_printing(true)
  words = tab.texts(css("body")).join(" ")
  tab.set_printing(false)
  words
}

// The words on the paper from each tab, with a guest chosen, and then those of the spreadsheet.
fn all_that_is_printed(party: Party) -> List<Text> {
  tab = party.open(party.organizer, "seating")
  tab.click("Cy")
  var printed = List<Text>()
  for section in ["Seating", "Guests", "Relations", "Print"] {
    tab.click(role(:tab, name: section))
    printed.push(paper(tab))
  }

  tab.click("Spreadsheet")
  printed + [tab.downloads()[0].text()]
}

test "nothing that's printed or exported says who knows whom, or who is kept apart" {
  set_time_limit(3m)
  play(() => {
    party = seated_party()
    before = all_that_is_printed(party)
    party.add_circles("abf cde")
    party.keep_apart("cd")
    _ = party.bring_in(winter_supper())
    expect all_that_is_printed(party) == before
  })
}

test "the chosen guest's bar is printed without their reunions, or whom they're kept from" {
  play(() => {
    party = seated_party()
    party.pin('a', 1, 1)
    party.add_circles("ac")
    party.keep_apart("af")
    party.edit_guest('a', "Ada", note: "No fish")
    tab = party.open(party.organizer, "seating")
    tab.click("Ada")
    expect tab.texts(css(".guest-bar p")) == [
      "Meets 4 people · 2 repeats · 1 reunion · Kept from Fay · Pinned for the evening · No fish",
    ]
    tab.set_printing(true)
    expect tab.texts(css(".guest-bar p"))
      == ["Meets 4 people · 2 repeats · Pinned for the evening · No fish"]
  })
}

test "a confirmation about two guests is left off the paper, and is still there afterwards" {
  (button, question) = each(
    ("Stop keeping Ada and Fay apart", "Let Ada and Fay share a table?"),
    ("Remove the circle of Ben and Cy", "Remove the circle of Ben and Cy?"),
  )

  play(() => {
    party = seated_party()
    party.keep_apart("af")
    party.add_circles("bc")
    tab = party.open(party.organizer, "relations")
    tab.click(button)
    expect paper(tab) == "" and tab.is_visible(question)
    tab.click("Cancel")
    expect not tab.is_visible(question)
  })
}

test "the reason for refusing a pin is on the screen, and not on the paper" {
  play(() => {
    party = seated_party()
    party.keep_apart("af")
    party.pin('a', 1, 1)
    tab = party.open(party.organizer, "guests")
    tab.click("Pin Fay")
    tab.type("Seat", "Seat 2")
    tab.click("Pin")
    expect not paper(tab).contains("apart")
    expect tab.is_visible("Ada is pinned at that table, and is kept apart from Fay.")
  })
}

// Ada is pinned at Table 1 and kept from Fay, Ben and Cy are a circle, and a dinner is brought in.
fn party_with_secrets() -> Party {
  party = seated_party()
  party.keep_apart("af")
  party.pin('a', 1, 1)
  party.add_circles("bc")
  _ = party.bring_in(winter_supper())
  party
}

// The labels of the controls on the screen that are about one of these.
fn controls_about(tab: BrowserTab, names: [Str]) -> List<Text> {
  labels = tab.screen().split('[').list()[1..].map(it => Text(it.cut(']').0.cut(':').0))
  labels.filter(label => names.any(it => label.contains(" {it}")))
}

test "whichever button opens a question or a form, the paper is as if nothing were open" {
  set_time_limit(3m)
  (section, least_count) = each(("guests", 4), ("relations", 4), ("tables", 2), ("courses", 3))
  play(() => {
    party = party_with_secrets()
    tab = party.open(party.organizer, section)
    buttons = controls_about(tab, ["Fay", "Cy", "Winter", "Table 2", "Main"])
      .filter(it => not it.starts_with("Move"))
    expect buttons.size >= least_count
    closed = paper(tab)
    for button in buttons {
      tab.click(button)
      expect paper(tab) == closed and tab.is_visible(css("dialog"))
      tab.click("Cancel")
    }
  })
}

// Takes some steps, after which the screen says something that the paper mustn't show in any way.
fn check_is_left_off(tab: BrowserTab, said: Str, steps: fn()) {
  before = paper(tab)
  steps()
  expect paper(tab) == before and tab.has_text(css("body"), said)
}

test "the paper doesn't change for anything that the page says about a pair, on any tab" {
  set_time_limit(3m)
  play(() => {
    party = party_with_secrets()
    tab = party.open(party.organizer, "seating")
    tab.click("Fay")
    check_is_left_off(tab, "Ada and Fay are kept apart", () => tab.click("Ben"))
    check_is_left_off(tab, "is kept apart from Fay", () => {
      tab.click("Pin Fay")
      tab.type("Table", "Table 1")
      tab.type("Seat", "Seat 2")
      tab.click("Pin")
    })

    // Nothing but being kept from Ada would cost Fay her seat.
    guests_tab = party.open(party.organizer, "guests")
    check_is_left_off(guests_tab, "Fay is left with no seat", () => {
      guests_tab.click("Change Ada's pin")
      guests_tab.type("Table", "Table 2")
      guests_tab.click("Pin")
    })

    relations_tab = party.open(party.organizer, "relations")
    check_is_left_off(relations_tab, "Keep Ben and Dot apart?", () => {
      pick(relations_tab, "Two guests to keep apart", ["Ben", "Dot"])
      relations_tab.click("Keep them apart")
    })
  })
}

test "the server's refusal of a move is left off the paper, even once the host is on another tab" {
  play(() => {
    party = party_with_secrets()
    tab = party.open(party.organizer, "seating")
    tab.set_network(:late_request(5s))
    for button in ["Ben", "Dot"] { tab.click(button) }
    party.keep_apart("be")
    tab.click(role(:tab, name: "Relations"))
    check_is_left_off(tab, "Ben and Eli are kept apart", () => wait(8s))
  })
}

test "a suggested swap that's refused too late doesn't put the reason on the paper" {
  play(() => {
    (party, bo) = party_and_bo()
    tab = party.open(bo, "seating")
    tab.set_network(:late_request(1s))
    tab.click("Swap to save 1 repeat")
    party.keep_apart("cd")
    wait(3s)
    expect not paper(tab).contains("apart")
      and tab.has_text(css("body"), "Cy and Dot are kept apart")
  })
}

test "a guest's evening, which says only whom they sit with, is still printed" {
  play(() => {
    party = party_with_secrets()
    tab = party.open(party.organizer, "guests")
    tab.click("Fay")
    expect paper(tab).contains("Fay meets 3 people Starter Table 2, seat 3 Dot Eli")
  })
}
