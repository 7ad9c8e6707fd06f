// In these scenes, the organizer says which courses a guest misses.
import test_tabs { BrowserTab, css }
import server/scenarios { wait }
import ./main { play }
import ./party { as_seated, party_and_bo }
import ./people { invited }

with scenarios, test_tabs

fn tick(tab: BrowserTab, course_name: Str) { tab.click(css(".away-form label", text: course_name)) }

fn losses(tab: BrowserTab) -> List<Text> { tab.texts(css(".away-form li")) }

test "the organizer is told which seats being away costs, and nothing changes until they save" {
  button = each("Cancel", "Save")
  play(() => {
    (party, _) = party_and_bo()
    tab = party.open(party.organizer, "guests")
    tab.click("Say when Ben is away")
    expect tab.has_text(
      css(".away-form"),
      "They give up their seat in each course that you tick, even if it has a host.",
    )
    expect losses(tab) == []
    for name in ["Dessert", "Starter", "Main", "Starter"] { tick(tab, name) }
    expect losses(tab) == ["Main, hosted by bo (Table 1, seat 2)", "Dessert (Table 1, seat 3)"]
    expect party.sketches() == as_seated

    tab.click(button)
    expect tab.count(css(".away-form")) == 0
    if button == "Save" {
      expect party.sketches() == ["abc def", "a.d cef", "ae. cf."]
        and party.away() == ["", "b", "b"]
    } else {
      expect party.sketches() == as_seated and party.away() == ["", "", ""]
      tab.click("Say when Ben is away")
      expect losses(tab) == []
    }
  })
}

test "an organizer takes an absence back from the seating plan, where a host can't" {
  play(() => {
    (party, bo) = party_and_bo()
    party.mark_away('b', "Starter Main")
    (tab, hosts_tab) = (party.open(party.organizer, "seating"), party.open(bo, "seating"))
    for it in [tab, hosts_tab] { it.click("Ben") }
    expect not hosts_tab.is_visible("Say when Ben is away")
    expect not party.open(bo, "guests").is_visible("Say when Ben is away")

    tab.click("Say when Ben is away")
    tick(tab, "Starter")
    tab.click("Save")
    expect party.away() == ["", "b", ""] and tab.texts(css(".waiting .name")) == ["Ben"]
  })
}

test "a seat that a host gives a guest while their away form is open is added to what they'd give up" {
  play(() => {
    (party, bo) = party_and_bo()
    bo.send(party.arranging("Main", "ab. cef"))
    tab = party.open(party.organizer, "guests")
    tab.click("Say when Dot is away")
    tick(tab, "Main")
    expect losses(tab) == []
    bo.send(party.arranging("Main", "abc def"))
    wait(2s)
    expect losses(tab) == ["Main, hosted by bo (Table 2, seat 1)"]
    tab.click("Save")
    expect party.sketches()[1] == "abc .ef"
  })
}

test "the away form says why it can't be saved, for a pinned guest or a locked plan" {
  is_locked = each(false, true)
  play(() => {
    (party, _) = party_and_bo()
    party.pin('a', 1, 1)
    party.set_locked(is_locked)
    tab = party.open(party.organizer, "guests")
    tab.click(if is_locked { "Say when Ben is away" } else { "Say when Ada is away" })
    tick(tab, "Main")
    tab.click("Save")
    expect tab.is_visible(
      if is_locked {
        "The plan is locked. An organizer has to unlock it first."
      } else {
        "Ada is pinned, and keeps one seat all evening. Unpin them first."
      }
    )

    expect party.sketches() == as_seated and party.away() == ["", "", ""]
  })
}

test "the away form saves the other courses if one that's ticked is removed while it's open" {
  play(() => {
    (party, _) = party_and_bo()
    tab = party.open(party.organizer, "guests")
    tab.click("Say when Ben is away")
    for name in ["Main", "Dessert"] { tick(tab, name) }
    party.remove_course("Dessert")
    wait(2s)
    tab.click("Save")
    expect party.away() == ["", "b"]
  })
}

test "an away form that was opened earlier doesn't undo another organizer's change unnoticed" {
  play(() => {
    (party, _) = party_and_bo()
    tab = party.open(invited("olga", :organizer).0, "guests")
    tab.click("Say when Ben is away")
    tick(tab, "Starter")
    party.mark_away('b', "Dessert")
    wait(2s)
    tab.click("Save")
    expect party.away() == ["", "", "b"] and tab.has_text(css(".away-form"), "That wasn't saved")

    tab.click("Use theirs")
    tick(tab, "Starter")
    tab.click("Save")
    expect party.away() == ["b", "", "b"]
  })
}
