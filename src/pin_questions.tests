// These scenes pin guests who already have seats, or whose seats are taken.
import test_tabs { BrowserTab, css }
import server/scenarios { wait }
import ./main { play }
import ./party { as_seated, figures, Party, party_and_bo, small_party }

with scenarios, test_tabs

fn submit_seat(tab: BrowserTab, table_number: Int, number: Int) {
  tab.type("Table", "Table {table_number}")
  tab.type("Seat", "Seat {number}")
  tab.click("Pin")
}

type Place = guests | seating

// Tries to pin a guest, from the list of guests or from the seating plan.
fn try_pin(party: Party, place: Place, name: Str, table_number: Int, number: Int) -> BrowserTab {
  tab = party.open(party.organizer, place.name)
  if place is :seating { tab.click(name) }
  tab.click("Pin {name}")
  submit_seat(tab, table_number, number)
  tab
}

// The question's title, courses, moves and repeats, or nothing if none is open.
fn asked(tab: BrowserTab) -> List<Text> {
  tab.texts(css(".pin-question :is(h2, h3, li, .repeats)"))
}

const about_dot: List<Text> = [
  "Pin Dot to Table 2, seat 3?",
  "Starter",
  "Dot goes to Table 2, seat 3",
  "Fay goes to Table 2, seat 1",
  "Main hosted by bo",
  "Dot goes to Table 2, seat 3",
  "Fay goes to Table 1, seat 3",
  "Repeats: 4 now, 5 afterwards",
]

test "a pin that disturbs no course is saved with no question" {
  place = each(Place.all)
  play(() => {
    (party, _) = party_and_bo()
    tab = try_pin(party, place, "Ada", 1, 1)
    expect tab.count(css("dialog[open]")) == 0
    expect party.plan().is_pinned(party.guest('a')) and party.sketches() == as_seated
  })
}

test "with nobody seated, a pin is made and changed with no question" {
  play(() => {
    party = small_party()
    tab = try_pin(party, :guests, "Ada", 1, 1)
    expect party.sketches() == ["a.. ...", "a.. ...", "a.. ..."]
    tab.click("Change Ada's pin")
    submit_seat(tab, 2, 2)
    expect party.sketches() == ["... .a.", "... .a.", "... .a."]
  })
}

test "a pin that disturbs a course shows the moves, and is saved once the organizer agrees" {
  place = each(Place.all)
  play(() => {
    (party, _) = party_and_bo()
    before = party.plan()
    tab = try_pin(party, place, "Dot", 2, 3)
    expect asked(tab) == about_dot and party.plan() == before

    tab.click("Agree and pin")
    expect tab.count(css("dialog[open]")) == 0 and party.plan().is_pinned(party.guest('d'))
    expect party.sketches() == ["abc fed", "abf ced", "aeb cfd"]
    tab.click("Seating")
    expect figures(tab)[..2] == ["13", "5"]
  })
}

test "an organizer who declines a pin's moves changes nothing, and can choose another seat" {
  (place, uses_escape) = (each(Place.all), each(false, true))
  play(() => {
    (party, _) = party_and_bo()
    before = party.plan()
    tab = try_pin(party, place, "Dot", 2, 3)
    if uses_escape { tab.press("escape") } else { tab.click("Choose another seat") }
    expect asked(tab) == [] and party.plan() == before

    submit_seat(tab, 1, 1)
    expect asked(tab) == [
      "Pin Dot to Table 1, seat 1?",
      "Starter",
      "Dot goes to Table 1, seat 1",
      "Ada goes to Table 2, seat 1",
      "Main hosted by bo",
      "Dot goes to Table 1, seat 1",
      "Ada goes to Table 1, seat 3",
      "Dessert",
      "Ada is left with no seat",
      "Repeats: 4 now, 4 afterwards",
    ]
    expect tab.count(css(".pin-question .alert")) == 0 and party.plan() == before
  })
}

test "Enter agrees to no pin, and Escape closes just the question, with the guest still chosen" {
  play(() => {
    (party, _) = party_and_bo()
    tab = try_pin(party, :seating, "Dot", 2, 3)
    tab.press("enter")
    expect tab.is_focused(css(".pin-question h2")) and asked(tab) == about_dot
    tab.press("escape")
    expect asked(tab) == [] and tab.is_visible("Keep Dot in one seat")
    expect tab.texts(css(".guest-bar h3")) == ["Dot"] and party.sketches() == as_seated
  })
}

test "a changed pin asks about those who have its new seat" {
  play(() => {
    (party, _) = party_and_bo()
    tab = try_pin(party, :guests, "Ada", 1, 1)
    tab.click("Change Ada's pin")
    submit_seat(tab, 2, 3)
    expect asked(tab)[1..5] == [
      "Starter",
      "Fay goes to Table 1, seat 1",
      "Main hosted by bo",
      "Fay goes to Table 1, seat 1",
    ]
    expect party.sketches() == as_seated
    tab.click("Agree and pin")
    expect party.sketches() == ["fbc dea", "fbd cea", ".eb cfa"]
  })
}

test "if a host changes a pin's moves meanwhile, agreeing saves nothing and asks again" {
  place = each(Place.all)
  play(() => {
    (party, bo) = party_and_bo()
    tab = try_pin(party, place, "Dot", 2, 3)
    bo.send(party.arranging("Main", "abd fec"))
    before = party.plan()
    wait(2s)
    expect asked(tab) == about_dot

    tab.double_click("Agree and pin")
    expect party.plan() == before and tab.has_text(css(".pin-question"), "the pin wasn't saved")
    expect asked(tab)[4..7]
      == ["Main hosted by bo", "Dot goes to Table 2, seat 3", "Cy goes to Table 1, seat 3"]
    tab.click("Agree and pin")
    expect party.sketches() == ["abc fed", "abc fed", "aeb cfd"]
  })
}

test "a host's change that leaves the moves the same doesn't stop the pin" {
  play(() => {
    (party, bo) = party_and_bo()
    tab = try_pin(party, :guests, "Dot", 2, 3)
    bo.send(party.arranging("Main", "bad cef"))
    wait(2s)
    tab.click("Agree and pin")
    expect party.sketches() == ["abc fed", "baf ced", "aeb cfd"]
  })
}

test "a pin that disturbed nothing on a screen that was behind asks too" {
  play(() => {
    (party, bo) = party_and_bo()
    tab = party.open(party.organizer, "guests")
    tab.set_network(:offline)
    party.add_guests("Gus")
    bo.send(party.arranging("Main", "gbd cef"))
    before = party.plan()
    tab.click("Pin Ada")
    submit_seat(tab, 1, 1)
    expect not tab.is_visible("Gus")
    tab.set_network(:ok)
    wait(10s)
    expect party.plan() == before
      and asked(tab) == [
        "Pin Ada to Table 1, seat 1?",
        "Main hosted by bo",
        "Gus is left with no seat",
        "Repeats: 3 now, 4 afterwards",
      ]
  })
}

test "the organizer is asked again even if the pin would now disturb nobody" {
  play(() => {
    (party, bo) = party_and_bo()
    bo.send(party.arranging("Main", "bad cef"))
    tab = try_pin(party, :guests, "Ada", 1, 1)
    bo.send(party.arranging("Main", "abd cef"))
    tab.click("Agree and pin")
    expect asked(tab) == ["Pin Ada to Table 1, seat 1?", "Repeats: 4 now, 4 afterwards"]
    expect tab.is_visible("It would disturb nobody.") and party.plan().pins.seats.is_empty()
    wait(1s)
    tab.click("Agree and pin")
    expect party.plan().is_pinned(party.guest('a'))
  })
}

test "a pin's question lists courses in serving order, and a new order doesn't stop the pin" {
  play(() => {
    (party, _) = party_and_bo()
    party.serve_before("Main", "Starter")
    tab = try_pin(party, :guests, "Dot", 2, 3)
    expect tab.texts(css(".pin-question h3")) == ["Main hosted by bo", "Starter"]
    party.serve_before("Starter", "Main")
    tab.click("Agree and pin")
    expect party.sketches() == ["abc fed", "abf ced", "aeb cfd"]
  })
}

test "a pin that was agreed to is still refused if the plan is locked or its seat is pinned" {
  is_locked = each(true, false)
  play(() => {
    (party, _) = party_and_bo()
    tab = try_pin(party, :guests, "Dot", 2, 3)
    if is_locked { party.set_locked(true) } else { party.pin('f', 2, 3) }

    before = party.plan()
    tab.click("Agree and pin")
    refusal = if is_locked { "The plan is locked." } else { "Fay is already pinned to that seat." }
    expect tab.has_text(css(".pin-question"), refusal) and party.plan() == before
  })
}

test "a pin that's on its way can't be declined, and a lost reply doesn't ask again" {
  play(() => {
    (party, _) = party_and_bo()
    tab = try_pin(party, :guests, "Dot", 2, 3)
    tab.set_network(each(:late_request(2s), :lost_reply(1)))
    tab.click("Agree and pin")
    tab.press("escape")
    expect asked(tab) == about_dot
    tab.click("Choose another seat")
    expect asked(tab) == about_dot
    wait(20s)
    expect tab.count(css("dialog[open]")) == 0
    expect party.sketches() == ["abc fed", "abf ced", "aeb cfd"]
  })
}

test "a pin asks about the seats that keeping guests apart would cost, and is refused at a pinned one's table" {
  play(() => {
    (party, _) = party_and_bo()
    party.keep_apart("cd")
    tab = try_pin(party, :guests, "Dot", 2, 3)
    expect asked(tab)
      == about_dot[..7] + [
        "Cy is left with no seat",
        "Dessert",
        "Cy is left with no seat",
        "Repeats: 4 now, 4 afterwards",
      ]
    expect party.sketches() == as_seated
    tab.click("Agree and pin")
    expect party.sketches() == ["abc fed", "abf .ed", "aeb .fd"]
    expect figures(party.open(party.organizer, "seating"))[..2] == ["10", "4"]

    tab.click("Pin Cy")
    submit_seat(tab, 2, 1)
    expect asked(tab) == []
      and tab.is_visible("Dot is pinned at that table, and is kept apart from Cy.")
    for number in 1..=3 {
      expect party.organizer.send(party.pinning('c', 2, number)) fails e and e.kind is :invalid
    }
  })
}

test "a pin asks again if, meanwhile, the guests it displaces have been kept from others" {
  play(() => {
    (party, _) = party_and_bo()
    tab = try_pin(party, :guests, "Ada", 2, 1)
    party.keep_apart("cd")
    tab.click("Agree and pin")
    expect party.sketches() == as_seated
    expect tab.texts(css(".pin-question li")).filter(it => not it.starts_with("Ada"))
      == ["Dot is left with no seat", "Cy is left with no seat", "Cy goes to Table 1, seat 1"]
  })
}
