// These scenes arrange a course in which two guests are kept apart.
import test_tabs { css }
import server/scenarios { becomes_true, wait }
import ./main { play }
import ./party { party_and_bo, show_course }

with scenarios, test_tabs

const refusal = "Cy and Dot are kept apart, and can't share a table."

test "a swap that would join two who are kept apart isn't suggested, and is marked and refused" {
  play(() => {
    (party, bo) = party_and_bo()
    tab = party.open(bo, "seating")
    expect tab.texts(css(".suggested .name")) == ["Dot", "Fay"]
    party.keep_apart("cd")
    expect becomes_true(2s, () => tab.count(css(".suggested, .offered")) == 0)

    // Ada may go anywhere, but Cy would have to take her seat.
    tab.click("Ada")
    expect tab.texts(css(".seat:has(.kept-apart) .name")) == ["Cy"]
    tab.click("Cy")
    expect tab.is_visible(refusal) and party.sketches()[1] == "abd cef"

    tab.click("Done")
    tab.click("Cy")
    expect tab.texts(css(".seat:has(.kept-apart) .name")) == ["Ada", "Ben"]
    tab.click("Dot")
    expect party.sketches()[1] == "abc def"
  })
}

test "a waiting guest can take the seat of someone they're kept from, but no other at that table" {
  play(() => {
    (party, _) = party_and_bo()
    party.keep_apart("cd")
    tab = party.open(party.organizer, "seating")
    show_course(tab, "Dessert")
    tab.click("Dot")
    expect tab.texts(css(".seat:has(.kept-apart) .name")) == ["Fay"]
    expect tab.texts(css(".vacant")) == ["Empty Not here"]
      and tab.has_text(css(".guest-bar"), "Kept from Cy")
    tab.click("Table 2, seat 3, empty")
    expect tab.is_visible(refusal)
    tab.click("Cy")
    expect party.sketches()[2] == "aeb df."
  })
}

test "a move or a suggestion is refused, naming both, if it joins two who have just been kept apart" {
  presses = each("Ada|Cy", "Swap to save 1 repeat")
  play(() => {
    (party, bo) = party_and_bo()
    (tab, keeping) = (party.open(bo, "seating"), party.keeping_apart("cd"))
    tab.set_network(:late_request(1s))
    for button in presses.split('|') { tab.click(button) }
    expect party.organizer.send(keeping) is none
    wait(3s)
    expect tab.has_text(css("body"), refusal) and party.sketches()[1] == "abd cef"
  })
}

test "Redo brings a seating back without two who have been kept apart since" {
  play(() => {
    (party, bo) = party_and_bo()
    tab = party.open(bo, "seating")
    for button in ["Ada", "Cy", "Undo"] { tab.click(button) }
    party.keep_apart("cd")
    wait(2s)
    tab.click("Redo")
    expect party.sketches()[1] == ".b. aef" and tab.texts(css(".waiting .name")) == ["Cy", "Dot"]
    tab.click("Undo")
    expect party.sketches()[1] == "abd cef"
  })
}

test "“Seat them for me” says why it leaves a guest waiting, for as long as that's so" {
  play(() => {
    (party, bo) = party_and_bo()
    party.keep_apart("ef")
    tab = party.open(bo, "seating")
    tab.click("Seat them for me")
    expect party.sketches()[1] == "abd ce." and tab.texts(css(".waiting .name")) == ["Fay"]
    expect tab.texts(css(".reasons p"))
      == ["Fay is left waiting. The only free seat is at Eli's table, and they're kept apart."]

    // Once Dot is waiting too, she can take that seat and leave hers to Fay.
    for button in ["Dot", "Unseat"] { tab.click(button) }
    expect tab.count(css(".reasons")) == 0
    tab.click("Seat them for me")
    expect party.sketches()[1] == "abf ced"
  })
}
