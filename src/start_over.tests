// These scenes answer the question that "Start over" asks.
import test_tabs { BrowserTab, css }
import server/scenarios { wait }
import ./main { play }
import ./party { Party, seated_party }

with scenarios, test_tabs

// Ada is pinned to the seat that she already has, and Bo hosts Main.
fn party_and_tab() -> (Party, BrowserTab) {
  party = seated_party()
  party.pin('a', 1, 1)
  tab = party.open(party.host("bo", "Main"), "seating")
  (party, tab)
}

fn is_asking(tab: BrowserTab, title: Str, detail: Str) -> Bool {
  tab.is_visible(title) and tab.has_text(css("dialog"), detail)
}

test "“Start over” says how many would lose their seats, and can be undone after agreeing" {
  play(() => {
    (party, tab) = party_and_tab()
    tab.click("Start over")
    expect is_asking(tab, "Start Main over?", "5 guests would lose their seats.")
    expect party.sketches()[1] == "abd cef"
    tab.click("Clear the seats")
    expect party.sketches() == ["abc def", "a.. ...", "aeb cf."]
    tab.click("Undo")
    expect party.sketches()[1] == "abd cef"
  })
}

test "“Start over” doesn't count guests who have no seat" {
  play(() => {
    party = seated_party()
    party.seat("Dessert", "... .f.")
    tab = party.open(party.host("ivo", "Dessert"), "seating")
    tab.click("Start over")
    expect is_asking(tab, "Start Dessert over?", "1 guest would lose their seat.")
  })
}

test "declining “Start over” leaves the course, Undo and Redo as they were" {
  uses_escape = each(false, true)
  play(() => {
    (party, tab) = party_and_tab()
    for button in ["Ben", "Cy", "Dot", "Eli", "Undo", "Start over"] { tab.click(button) }
    if uses_escape { tab.press("escape") } else { tab.click("Cancel") }
    expect party.sketches()[1] == "acd bef"
    for (button, sketch) in [("Redo", "ace bdf"), ("Undo", "acd bef"), ("Undo", "abd cef")] {
      tab.click(button)
      expect party.sketches()[1] == sketch
    }

    expect tab.is_disabled("Undo")
  })
}

test "“Start over” asks with the focus on Cancel, and Enter or Escape leaves the guest chosen" {
  key = each("enter", "escape")
  play(() => {
    (party, tab) = party_and_tab()
    for button in ["Ben", "Start over"] { tab.click(button) }
    expect tab.is_focused("Cancel")
    tab.press(key)
    expect not tab.is_visible("Start Main over?") and party.sketches()[1] == "abd cef"
    expect tab.texts(css(".guest-bar h3")) == ["Ben"]
  })
}

// The last two leave every seat as it is, but change who would lose theirs.
type Meanwhile = guest_struck_off | guest_displaced | pinned_in_place | unpinned

fn Meanwhile.make(self, party: Party) {
  match self {
    :guest_struck_off => party.strike_off('e')
    :guest_displaced => party.pin('d', 2, 3)
    :pinned_in_place => party.pin('b', 1, 2)
    :unpinned => party.unpin('a')
  }
}

test "“Start over” clears nothing if the course has changed since it asked, and the host is told" {
  change = each(Meanwhile.all)
  play(() => {
    (party, tab) = party_and_tab()
    tab.click("Start over")
    change.make(party)
    before = party.plan()
    wait(2s)
    tab.click("Clear the seats")
    expect party.plan() == before and tab.is_disabled("Undo")
    expect tab.has_text(css("body"), "Main has changed since you were asked")
  })
}

test "“Start over” clears nothing after a change that the host's screen hasn't heard of" {
  change = each(Meanwhile.guest_struck_off, Meanwhile.guest_displaced)
  play(() => {
    (party, tab) = party_and_tab()
    tab.click("Start over")
    tab.set_network(:offline)
    change.make(party)
    before = party.plan()
    tab.click("Clear the seats")
    tab.set_network(:ok)
    wait(5s)
    expect party.plan() == before and tab.is_disabled("Undo")
    expect tab.has_text(css("body"), "This course has changed since you saw it.")
  })
}

test "a change to another course doesn't stop “Start over”" {
  play(() => {
    (party, tab) = party_and_tab()
    tab.click("Start over")
    party.seat("Starter", "afe dcb")
    wait(2s)
    tab.click("Clear the seats")
    expect party.sketches() == ["afe dcb", "a.. ...", "aeb cf."]
  })
}

test "“Start over” stops asking if its course is removed, and doesn't clear the one that's shown next" {
  play(() => {
    party = seated_party()
    party.seat("Main", "abc def")
    tab = party.open(party.organizer, "seating")
    tab.click("Start over")
    party.remove_course("Starter")
    wait(2s)
    expect not tab.is_visible("Clear the seats") and party.sketches() == ["abc def", "aeb cf."]
  })
}

test "after a pin is lifted unseen, “Start over” clears no more seats than the host was told" {
  play(() => {
    (party, tab) = party_and_tab()
    tab.click("Start over")
    tab.set_network(:offline)
    Meanwhile.unpinned.make(party)
    tab.click("Clear the seats")
    tab.set_network(:ok)
    wait(5s)
    expect party.sketches()[1] == "a.. ..."
  })
}
