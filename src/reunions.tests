// These scenes read back what the page says of guests who already know each other.
import test_tabs { css }
import server/scenarios { becomes_true, wait }
import ./main { play }
import ./party { figures, Party, party_and_bo, seated_party, show_course, small_party }
import ./seats

with scenarios, test_tabs

test "a host sees the reunions beside the meetings and repeats, once there are circles" {
  play(() => {
    (party, bo) = party_and_bo()
    tab = party.open(bo, "seating")
    expect not tab.screen().contains("eunion") and not tab.screen().contains("know each other")
    party.add_circles("abf ab")
    expect becomes_true(2s, () => figures(tab) == ["12", "4", "1", "3–5"])
    party.add_circles("cde")
    expect becomes_true(2s, () => figures(tab) == ["12", "4", "3", "3–5"])

    tab.click("Eli")
    expect tab.has_text(css(".guest-bar"), "Meets 5 people · 1 repeat · 2 reunions")
    tab.click("Guests")
    expect tab.texts(css("tbody td:last-child span")) == ["1", "1", "1", "1", "2", "0"]
  })
}

test "reunited pairs are marked and listed apart from the repeats, and a pair may be both" {
  play(() => {
    (party, bo) = party_and_bo()
    party.add_circles("abf cde")
    tab = party.open(bo, "seating")
    expect tab.texts(css(".reunions li div"))
      == ["Ada & Ben Starter, Main, and Dessert", "Cy & Eli Main"]
    expect tab.texts(css(".seat:has(.reunion) .name")) == ["Ada", "Ben", "Cy", "Eli"]
    expect tab.count(css(".reunion-thread")) == 2 and tab.count(css(".thread")) == 3
    expect tab.attribute(css("[aria-label='Table 1'] .reunion-thread"), "d")
      != tab.attribute(css("[aria-label='Table 1'] .thread"), "d")
  })
}

test "a reunited pair are named in the order of their seats, and a repeated pair in the list's" {
  play(() => {
    party = seated_party()
    party.add_circles("be")
    tab = party.open(party.organizer, "seating")
    show_course(tab, "Dessert")
    expect tab.texts(css(".reunions li div")) == ["Eli & Ben Dessert"]
    repeated: List<Text> = ["Ada & Ben Starter, Main, and Dessert", "Cy & Fay Main and Dessert"]
    expect tab.texts(css(".repeats li div")) == repeated

    party.seat("Dessert", "bea fc.")
    wait(2s)
    expect tab.texts(css(".reunions li div")) == ["Ben & Eli Dessert"]
    expect tab.texts(css(".repeats li div")) == repeated
  })
}

test "a pin's question says what it would do to the reunions" {
  play(() => {
    party = seated_party()
    party.add_circles("cd")
    tab = party.open(party.organizer, "guests")
    tab.click("Pin Dot")
    tab.type("Table", "Table 2")
    tab.type("Seat", "Seat 3")
    tab.click("Pin")
    expect tab.is_visible("Reunions: 0 now, 1 afterwards")
  })
}

// Two couples sit side by side, and the later courses are empty.
fn couples_party() -> Party {
  party = small_party()
  party.seat("Starter", "abc def")
  party.add_circles("ab de")
  party
}

test "with no repeat to save, the suggestion saves reunions and says so" {
  play(() => {
    party = couples_party()
    for name in ["Main", "Dessert"] { party.remove_course(name) }

    tab = party.open(party.host("bo", "Starter"), "seating")
    expect figures(tab)[1..3] == ["0", "2"]
    expect tab.texts(css(".suggestion p")) == ["Ada Table 1", "Dot Table 2"]
    expect tab.is_visible("No swap here would save a repeat, and this one adds none.")
    tab.click("Swap to save 2 reunions")
    expect party.sketches() == ["dbc aef"] and figures(tab)[1..3] == ["0", "0"]
    expect tab.is_visible("Everyone has new neighbors for this course.")
  })
}

test "a course with a reunion that no swap can save isn't said to have all new neighbors" {
  play(() => {
    party = couples_party()
    party.add_circles("abcdef")
    expect party.open(party.organizer, "seating").texts(css(".suggestion"))
      == ["No single swap in this course would save a reunion without adding a repeat."]
  })
}

test "a swap that saves a repeat says what it does to the reunions" {
  (circle, note) =
    each(("ad", "It also saves 1 reunion."), ("af", "It adds 1 reunion, but repeats come first."))
  play(() => {
    (party, bo) = party_and_bo()
    party.add_circles(circle)
    tab = party.open(bo, "seating")
    expect tab.is_visible(note)
    tab.click("Swap to save 1 repeat")
    expect party.sketches()[1] == "abf ced"
  })
}

type Meanwhile = adds_a_repeat | saves_no_reunion | saves_only_repeats | still_saves_one

test "a swap for reunions is refused if, on arrival, it would add a repeat or save no reunion" {
  meanwhile = each(Meanwhile.all)
  play(() => {
    party = couples_party()
    tab = party.open(party.host("bo", "Starter"), "seating")
    tab.set_network(:late_request(5s))
    tab.click("Swap to save 2 reunions")
    match meanwhile {
      :adds_a_repeat => party.seat("Main", "db. ...")
      :saves_no_reunion => party.add_circles("db ae")
      :saves_only_repeats => party.seat("Main", "ab. de.")
      :still_saves_one => party.add_circles("db")
    }

    is_saved = meanwhile is :still_saves_one
    wait(6s)
    expect tab.has_text(css("body"), "that swap no longer helps") != is_saved
    expect party.sketches()[0] == if is_saved { "dbc aef" } else { "abc def" }
  })
}

test "a swap for repeats is refused if it would by then save only reunions" {
  play(() => {
    party = couples_party()
    (was, wanted) = (party.seats_in("abc def"), party.seats_in("dbc aef"))
    improving =
      Server.seats.improve(party.id, party.course("Starter").id, was, wanted, aim: :repeats)
    expect party.organizer.send(improving) fails e and e.message.contains("no longer helps")
  })
}

test "each seat says what moving the chosen guest there would do to the reunions" {
  play(() => {
    party = couples_party()
    party.seat("Starter", "abc de.")
    party.add_circles("ce")
    tab = party.open(party.organizer, "seating")
    tab.click("Ada")
    expect tab.texts(css(".effects"))
      == ["−2 in reunions ±0", "−1 in reunions ±0", "−1 in reunions ±0"]
    tab.click("Done")
    tab.click("Cy")
    expect tab.texts(css(".effects")) == ["±0", "−1 in reunions ±0", "+1 in reunions ±0"]
    tab.click("Table 2, seat 3, empty")
    expect figures(tab)[2] == "3"
  })
}
