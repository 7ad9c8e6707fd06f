// These scenes arrange a course through the page.
import test_tabs { css }
import server/scenarios { becomes_true, wait }
import ./main { play }
import ./party { as_seated, figures, seated_party, show_course }

with scenarios, test_tabs

test "a host sees what each swap would do, makes one, and can undo and redo it" {
  play(() => {
    party = seated_party()
    tab = party.open(party.host("hana", "Main"), "seating")
    tab.click("Ada")
    expect tab.texts(css(".guest-bar p")) == ["Meets 4 people · 2 repeats"]
    expect tab.texts(css(".guest-bar dl div")) == ["Starter Ben, Cy", "Dessert Eli, Ben"]
    tab.press("escape")
    tab.click("Dot")
    expect tab.texts(css(".effect")) == ["+3", "+2", "−1"]
    expect tab.texts(css(".better")) == ["−1"] and tab.texts(css(".worse")) == ["+3", "+2"]

    tab.click("Fay")
    expect party.sketches()[1] == "abf ced" and figures(tab) == ["13", "3", "3–5"]
    expect tab.is_focused("Dot")
    tab.click("Undo")
    expect party.sketches()[1] == "abd cef" and tab.is_disabled("Undo")
    tab.click("Redo")
    expect party.sketches()[1] == "abf ced"
  })
}

test "a host seats a guest who's waiting, unseats another, and starts over" {
  play(() => {
    party = seated_party()
    party.pin('a', 1, 1)
    tab = party.open(party.host("ivo", "Dessert"), "seating")
    tab.click("Dot")
    tab.click("Table 2, seat 3, empty")
    tab.click("Ben")
    tab.click("Unseat")
    expect party.sketches()[2] == "ae. cfd"
    tab.click("Start over")
    tab.click("Clear the seats")
    expect party.sketches() == ["abc def", "abd cef", "a.. ..."]
  })
}

test "the page moves no pinned guest, and nobody in another host's course" {
  play(() => {
    party = seated_party()
    party.pin('a', 1, 1)
    (hana, _) = (party.host("hana", "Main"), party.host("ivo", "Dessert"))
    tab = party.open(hana, "seating")
    expect tab.has_text("Ada", "pinned") and tab.count(css(".pinned")) == 1
    tab.click("Ada")
    expect not tab.is_visible("Unseat") and tab.count(css(".effect")) == 0
    tab.click("Cy")
    tab.click("Ada")
    expect tab.is_visible("Ada is pinned, and keeps one seat all evening.")

    show_course(tab, "Dessert")
    expect tab.is_visible("Only ivo can change this course.") and not tab.is_visible("Start over")
    tab.click("Ben")
    tab.click("Cy")
    expect party.sketches() == as_seated
  })
}

test "quick moves on a bad network all show at once, and are all saved" {
  play(() => {
    party = seated_party()
    tab = party.open(party.host("hana", "Main"), "seating")
    tab.set_network(each(:lost_reply(1), :late_request(2s)))
    for name in ["Ada", "Cy", "Ada", "Ben"] { tab.click(name) }
    expect tab.texts(css(".floor .name")) == ["Cy", "Ada", "Dot", "Ben", "Eli", "Fay"]
    wait(20s)
    expect party.sketches()[1] == "cad bef" and tab.is_enabled("Undo")
  })
}

test "a move that a pin overtakes goes back, and the host is told" {
  play(() => {
    party = seated_party()
    tab = party.open(party.host("hana", "Main"), "seating")
    tab.set_network(:late_request(1s))
    for name in ["Ada", "Cy"] { tab.click(name) }
    party.pin('a', 1, 1)
    expect becomes_true(10s, () => tab.has_text(css("body"), "Ada is pinned"))
    expect tab.texts(css(".floor .name")) == ["Ada", "Ben", "Dot", "Cy", "Eli", "Fay"]
  })
}

test "Undo can't take back a change from another device" {
  play(() => {
    party = seated_party()
    hana = party.host("hana", "Main")
    tab = party.open(hana, "seating")
    for name in ["Ada", "Cy"] { tab.click(name) }
    hana.send(party.arranging("Main", "fed cba"))
    expect becomes_true(2s, () => tab.is_disabled("Undo"))
  })
}

test "a guest can be dragged to a seat, unless they're pinned" {
  play(() => {
    party = seated_party()
    party.pin('a', 1, 1)
    tab = party.open(party.host("ivo", "Dessert"), "seating")
    tab.drag("Dot", "Table 2, seat 3, empty")
    tab.drag("Ben", "Cy")
    tab.drag("Ada", "Fay")
    tab.drag("Eli", css("h1"))
    expect party.sketches()[2] == "aec bfd" and tab.count(css(".dragged")) == 0
  })
}
