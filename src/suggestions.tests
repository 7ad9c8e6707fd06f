// These scenes use the help that the page offers a host.
import test_tabs { css }
import server/scenarios { becomes_true, wait }
import ./main { play }
import ./party { figures, fill_in_turn, party_of, seated_party, show_course, small_party }
import ./seats

with scenarios, test_tabs

test "a host accepts the suggested swap, which changes only their course" {
  play(() => {
    party = seated_party()
    tab = party.open(party.host("hana", "Main"), "seating")
    expect tab.texts(css(".suggestion p")) == ["Dot Table 1", "Fay Table 2"]
    expect tab.texts(css(".suggested .name")) == ["Dot", "Fay"]

    tab.click("Swap to save 1 repeat")
    expect party.sketches() == ["abc def", "abf ced", "aeb cf."] and figures(tab)[1] == "3"
    expect tab.is_visible("No single swap in this course would lower the repeats.")

    show_course(tab, "Starter")
    expect tab.count(css(".suggestion")) == 0
    show_course(tab, "Main")
    tab.click("Undo")
    expect party.sketches()[1] == "abd cef"
  })
}

test "a suggestion is refused if another course has changed so that it no longer helps" {
  play(() => {
    party = seated_party()
    tab = party.open(party.host("hana", "Main"), "seating")
    spoiling = party.arranging("Starter", "abf ced")
    tab.set_network(:late_request(1s))
    tab.click("Swap to save 1 repeat")
    party.organizer.send(spoiling)
    expect becomes_true(10s, () => tab.has_text(css("body"), "that swap no longer helps"))
    expect party.sketches()[1] == "abd cef"
  })
}

test "a suggestion is no way round a pin or into another host's course" {
  play(() => {
    party = seated_party()
    (hana, ivo) = (party.host("hana", "Main"), party.host("ivo", "Dessert"))
    (was, better) = (party.seats_in("abd cef"), party.seats_in("abf ced"))
    improving = Server.seats.improve(party.id, party.course("Main").id, was, better)
    expect ivo.send(improving) fails e and e.message == "You can only change your own course."
    party.pin('d', 1, 3)
    expect hana.send(improving) fails e and e.message.contains("Dot is pinned")
  })
}

test "a host has the waiting guests seated, and is told if the room is too small" {
  play(() => {
    party = seated_party()
    party.add_guests("Gus\nHal")
    tab = party.open(party.host("ivo", "Dessert"), "seating")
    tab.click("Seat them for me")

    // Dot has met Fay, so the last seat goes to Gus.
    expect party.sketches()[2] == "aeb cfg" and tab.texts(css(".waiting .name")) == ["Dot", "Hal"]
    expect tab.is_visible("The room is 2 seats short.") and not tab.is_visible("Seat them for me")
  })
}

test "a course is only called free of repeats once everyone has a seat" {
  play(() => {
    party = small_party()
    tab = party.open(party.host("hana", "Main"), "seating")
    expect tab.count(css(".suggestion")) == 0
    tab.click("Seat them for me")
    expect tab.is_visible("Everyone has new neighbors for this course.")
  })
}

test "a swap that leaves as many repeats isn't saved as an improvement" {
  play(() => {
    party = seated_party()
    (was, no_better) = (party.seats_in("abd cef"), party.seats_in("bad cef"))
    improving = Server.seats.improve(party.id, party.course("Main").id, was, no_better)
    expect party.organizer.send(improving) fails e and e.message.contains("no longer helps")
    expect party.sketches()[1] == "abd cef"
  })
}

test "a dinner with a pin, circles, a pair kept apart and a guest away is filled seat for seat" {
  play(() => {
    party = party_of("Ada\nBen\nCy\nDot\nEli\nFay\nGus\nHal\nIvy", table_count: 4)
    party.pin('a', 1, 1)
    party.add_circles("bc de")
    party.keep_apart("fg")
    party.mark_away('i', "Dessert")
    tab = party.open(party.organizer, "seating")
    fill_in_turn(tab)
    expect party.sketches() == ["afh beg cdi ...", "agi bdf ceh ...", "abc dhg ef. ..."]
    expect figures(tab) == ["25", "0", "1", "4–6"]
  })
}

test "a guest who's kept from all the others is given a table alone, and the third stays empty" {
  play(() => {
    party = party_of("Ada\nBen\nCy\nDot\nEli\nFay\nGus", table_count: 3, seat_count: 6)
    for pair in "ag bg cg dg eg fg".words() { party.keep_apart(pair) }
    tab = party.open(party.organizer, "seating")
    fill_in_turn(tab)
    expect party.sketches()
      == ["g..... abcdef ......", "abcdef g..... ......", "g..... abcdef ......"]
    expect figures(tab)[..2] == ["15", "30"]
  })
}
