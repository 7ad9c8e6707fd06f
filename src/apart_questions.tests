// These scenes keep guests apart from the Relations tab.
import test_tabs { BrowserTab, css }
import server/scenarios { wait }
import ./main { play }
import ./party { figures, Party, party_and_bo, pick }

with scenarios, test_tabs

fn try_keeping(party: Party, first: Str, second: Str) -> BrowserTab {
  tab = party.open(party.organizer, "relations")
  pick(tab, "Two guests to keep apart", [first, second])
  tab.click("Keep them apart")
  tab
}

// The question's title, loser and courses, or nothing if none is open.
fn asked(tab: BrowserTab) -> List<Text> { tab.texts(css(".apart-question :is(h2, .loss, li)")) }

test "two who share no table are kept apart with no question, and a host reads that until it's lifted" {
  play(() => {
    (party, bo) = party_and_bo()
    tab = try_keeping(party, "Dot", "Cy")
    expect asked(tab) == [] and tab.texts(css(".apart li")) == ["Cy and Dot"]
    hosts_tab = party.open(bo, "relations")
    expect hosts_tab.texts(css(".apart li")) == ["Cy and Dot"]
    expect hosts_tab.count(css(".relations :is(button, form)")) == 0

    tab.click("Stop keeping Cy and Dot apart")
    tab.click("Let them")
    expect party.plan().apart.is_empty() and tab.is_visible("Nobody is kept apart.")
  })
}

test "keeping two apart, the organizer chooses who gives way, sees where, and may decline" {
  (name, main_after, total) = each(("Fay", "abd ce.", "10 2"), ("Eli", "abd c.f", "9 3"))
  play(() => {
    (party, _) = party_and_bo()
    before = party.plan()
    tab = try_keeping(party, "Eli", "Fay")
    expect tab.is_disabled("Agree and keep apart")
    tab.click(css(".apart-question label", text: name))
    expect asked(tab) == [
      "Keep Eli and Fay apart?",
      "{name} would lose their seat in:",
      "Starter",
      "Main, hosted by bo",
    ]
    tab.click("Cancel")
    expect asked(tab) == [] and party.plan() == before

    wait(1s)
    tab.click("Keep them apart")
    tab.click(css(".apart-question label", text: name))
    tab.click("Agree and keep apart")
    expect asked(tab) == [] and party.sketches()[1] == main_after
    tab.click("Seating")
    expect figures(tab)[..2].join(" ") == total and tab.texts(css(".waiting .name")) == [name]
  })
}

test "keeping two apart asks again if their shared courses have changed, even to none" {
  play(() => {
    (party, bo) = party_and_bo()
    tab = try_keeping(party, "Eli", "Fay")
    tab.click(css(".apart-question label", text: "Fay"))
    bo.send(party.arranging("Main", "abf ced"))
    tab.click("Agree and keep apart")
    expect asked(tab)[2..] == ["Starter"]
      and tab.has_text(css(".apart-question"), "nothing was saved")

    party.seat("Starter", "abe dcf")
    wait(1s)
    tab.click(css(".apart-question label", text: "Fay"))
    tab.click("Agree and keep apart")
    expect party.plan().apart.is_empty()
      and tab.has_text(css(".apart-question"), "nobody would lose a seat")

    wait(1s)
    tab.click("Agree and keep apart")
    expect party.plan().apart.size == 1 and party.sketches() == ["abe dcf", "abf ced", "aeb cf."]
  })
}

test "a pinned guest can't be chosen to give way, even if they're pinned after they were" {
  play(() => {
    (party, _) = party_and_bo()
    tab = try_keeping(party, "Ada", "Cy")
    tab.click(css(".apart-question label", text: "Ada"))
    party.pin('a', 1, 1)
    tab.click("Agree and keep apart")
    expect tab.is_visible("Ada is pinned, and can't give way.") and party.plan().apart.is_empty()

    tab.click("Cancel")
    wait(1s)
    tab.click("Keep them apart")
    expect tab.is_disabled("Ada (pinned)") and asked(tab)[1] == "Cy would lose their seat in:"
    tab.click("Agree and keep apart")
    expect party.sketches()[0] == "ab. def"
  })
}

test "Enter leaves the question on keeping apart open, and Escape closes it with the two still chosen" {
  play(() => {
    (party, _) = party_and_bo()
    before = party.plan()
    tab = try_keeping(party, "Ada", "Ben")
    tab.press("enter")
    expect tab.is_focused(css(".apart-question h2")) and asked(tab)[0] == "Keep Ada and Ben apart?"
    tab.press("escape")
    expect asked(tab) == [] and party.plan() == before

    wait(1s)
    tab.click("Keep them apart")
    expect asked(tab)[0] == "Keep Ada and Ben apart?"
  })
}
