// These scenes arrange a course for which guests are away.
import test_tabs { BrowserTab, css, role }
import server/scenarios { becomes_true, wait }
import ./main { play }
import ./party { figures, party_and_bo, show_course }

with scenarios, test_tabs

const refusal = "Dot is away for Main, and can't have a seat in it."

// Each course's count, such as "5 of 6 seated".
fn counts(tab: BrowserTab) -> List<Text> {
  tab.texts(css(".progress")).map(it => Text(it.cut_text(" ·").0))
}

fn waiting_and_away(tab: BrowserTab) -> (List<Text>, List<Text>) {
  (tab.texts(css(".waiting .name")), tab.texts(css(".away .name")))
}

test "a guest who's away is listed as that, and not as waiting, and the figures are the same" {
  play(() => {
    (party, bo) = party_and_bo()
    tab = party.open(bo, "seating")
    show_course(tab, "Dessert")
    expect waiting_and_away(tab) == (["Dot"], []) and not tab.is_visible(css(".away"))

    party.mark_away('d', "Dessert")
    expect becomes_true(2s, () => waiting_and_away(tab) == ([], ["Dot"]))
    expect counts(tab) == ["6 of 6 seated", "6 of 6 seated", "5 of 5 seated"]
    expect figures(tab)[..2] == ["12", "4"] and tab.is_visible("Away (1)")
    tab.click("Dot")
    expect tab.has_text(css(".guest-bar"), "Away for Dessert")
    show_course(tab, "Main")
    tab.click("Dot")
    expect tab.texts(css(".guest-bar dd")) == ["Eli, Fay", "Away"]
  })
}

test "“Seat them for me” seats the guest who's waiting, and not the one who's away" {
  play(() => {
    (party, _) = party_and_bo()
    party.mark_away('b', "Main Dessert")
    tab = party.open(party.organizer, "seating")
    expect counts(tab) == ["6 of 6 seated", "5 of 5 seated", "4 of 5 seated"]
    expect figures(tab)[..2] == ["10", "2"]
    show_course(tab, "Dessert")
    expect waiting_and_away(tab) == (["Dot"], ["Ben"])
    tab.click("Seat them for me")
    expect waiting_and_away(tab) == ([], ["Ben"]) and party.sketches()[2] == "aed cf."
  })
}

test "a guest who's no longer away is shown as waiting, and the host can seat them" {
  play(() => {
    (party, bo) = party_and_bo()
    tab = party.open(bo, "seating")
    for missed in ["Main", ""] { party.mark_away('b', missed) }
    wait(2s)
    expect waiting_and_away(tab) == (["Ben"], []) and counts(tab)[1] == "5 of 6 seated"
    for button in ["Ben", "Table 1, seat 2, empty"] { tab.click(button) }
    expect party.sketches()[1] == "abd cef"
  })
}

test "the room isn't short of a seat for a guest who's away" {
  play(() => {
    (party, bo) = party_and_bo()
    party.add_guests("Gus\nHal")
    party.mark_away('g', "Main")
    expect party.open(bo, "seating").is_visible("The room is 1 seat short.")
  })
}

test "a guest who's away can't be given an empty seat, or anyone else's" {
  seat = each("Table 1, seat 3, empty", "Cy")
  play(() => {
    (party, bo) = party_and_bo()
    party.mark_away('d', "Main")
    tab = party.open(bo, "seating")
    tab.click("Dot")
    expect tab.count(css(".effects")) == 0
    tab.click(seat)
    expect tab.is_visible(refusal) and party.sketches()[1] == "ab. cef"
    expect tab.is_disabled("Undo")
  })
}

test "a move that arrives after the guest is marked as away is refused, naming them" {
  play(() => {
    (party, bo) = party_and_bo()
    (tab, marking) = (party.open(bo, "seating"), party.marking_away('d', "Main"))
    for button in ["Dot", "Unseat", "Dot"] { tab.click(button) }
    tab.set_network(:late_request(1s))
    tab.click("Table 1, seat 3, empty")
    _ = party.organizer.send(marking)
    wait(5s)
    expect tab.has_text(css("body"), refusal) and party.sketches()[1] == "ab. cef"
    expect waiting_and_away(tab) == ([], ["Dot"]) and tab.is_visible("Table 1, seat 3, empty")
  })
}

test "no table is opened for those who are away, and they follow a course that's renamed and moved" {
  play(() => {
    (party, _) = party_and_bo()
    party.add_course("Coffee")
    for initial in "abc".bytes { party.mark_away(initial, "Coffee") }
    tab = party.open(party.organizer, "seating")
    show_course(tab, "Coffee")
    tab.click("Seat them for me")
    expect party.sketches()[3] == "def ..." and figures(tab)[..2] == ["12", "7"]

    party.rename_course("Coffee", "Port")
    party.serve_before("Port", "Starter")
    wait(2s)
    expect tab.texts(css(".course-name"))[0] == "Port" and party.away() == ["abc", "", "", ""]
    expect waiting_and_away(tab) == ([], ["Ada", "Ben", "Cy"]) and counts(tab)[0] == "3 of 3 seated"
  })
}

test "Undo and Redo bring a seating back without a guest who has been marked as away since" {
  play(() => {
    (party, bo) = party_and_bo()
    tab = party.open(bo, "seating")
    for button in ["Dot", "Unseat", "Ada", "Cy"] { tab.click(button) }
    expect party.sketches()[1] == "cb. aef"
    party.mark_away('d', "Main")
    wait(2s)
    for _ in 0..2 { tab.click(role(:button, name: "Undo")) }
    expect party.sketches()[1] == "ab. cef" and waiting_and_away(tab) == ([], ["Dot"])
    expect tab.is_disabled(role(:button, name: "Undo")) and not tab.has_text(css("body"), refusal)
    for _ in 0..2 { tab.click(role(:button, name: "Redo")) }
    expect party.sketches()[1] == "cb. aef"
  })
}

test "Redo makes the rest of a move that had seated a guest who's now away" {
  play(() => {
    (party, bo) = party_and_bo()
    tab = party.open(bo, "seating")
    for button in ["Dot", "Unseat", "Dot", "Cy", "Undo"] { tab.click(button) }
    party.mark_away('d', "Main")
    wait(2s)
    tab.click("Redo")
    expect party.sketches()[1] == "ab. .ef" and waiting_and_away(tab) == (["Cy"], ["Dot"])
  })
}
