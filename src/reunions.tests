// These scenes read back what the page says of guests who already know each other.
import test_tabs { css }
import server/scenarios { becomes_true }
import ./main { play }
import ./party { figures, party_and_bo, seated_party }

with scenarios, test_tabs

test "a host sees the reunions beside the meetings and repeats, once there are circles" {
  play(() => {
    (party, bo) = party_and_bo()
    tab = party.open(bo, "seating")
    expect not tab.screen().contains("eunion") and not tab.screen().contains("know each other")
    party.add_circles("abf ab")
    expect becomes_true(2s, () => figures(tab) == ["12", "4", "1", "3–5"])
    party.add_circles("cde")
    expect becomes_true(2s, () => figures(tab) == ["12", "4", "3", "3–5"])

    tab.click("Eli")
    expect tab.has_text(css(".guest-bar"), "Meets 5 people · 1 repeat · 2 reunions")
    tab.click("Guests")
    expect tab.texts(css("tbody td:last-child span")) == ["1", "1", "1", "1", "2", "0"]
  })
}

test "reunited pairs are marked and listed apart from the repeats, and a pair may be both" {
  play(() => {
    (party, bo) = party_and_bo()
    party.add_circles("abf cde")
    tab = party.open(bo, "seating")
    expect tab.texts(css(".reunions li div"))
      == ["Ada & Ben Starter, Main, and Dessert", "Cy & Eli Main"]
    expect tab.texts(css(".seat:has(.reunion) .name")) == ["Ada", "Ben", "Cy", "Eli"]
    expect tab.count(css(".old-thread")) == 2 and tab.count(css(".thread")) == 3
    expect tab.attribute(css("[aria-label='Table 1'] .old-thread"), "d")
      != tab.attribute(css("[aria-label='Table 1'] .thread"), "d")
  })
}

test "a pin's question says what it would do to the reunions" {
  play(() => {
    party = seated_party()
    party.add_circles("cd")
    tab = party.open(party.organizer, "guests")
    tab.click("Pin Dot")
    tab.type("Table", "Table 2")
    tab.type("Seat", "Seat 3")
    tab.click("Pin")
    expect tab.is_visible("Reunions: 0 now, 1 afterwards")
  })
}
