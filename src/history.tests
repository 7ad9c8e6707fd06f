import calls { Seen }
import test_tabs { css }
import server/scenarios { wait }
import ../share/plan { Recipe }
import ../share/tally
import ./dinners { details }
import ./main { play }
import ./names { plan_with_namesakes }
import ./party { empty_party, figures, Party, party_and_bo, seated_party, winter_supper }

with scenarios, test_tabs

fn reunions(party: Party) -> Int { tally.of_dinner(party.plan()).reunions }

fn who_has_met(party: Party) -> List<Text> {
  plan = party.plan()
  plan.met_before.map((id, others) => {
    "{plan.guest_name(id)}: {others.map(it => plan.guest_name(it)).join(" ")}"
  })
}

fn sources(party: Party) -> List<Text> {
  party.organizer.send(Server.history.list(party.id)).map(it => "{it.title} {it.matched_count}")
}

test "a dinner that's brought in outlasts its deletion and a guest's renaming, until it's dropped" {
  play(() => {
    (party, winter) = (seated_party(), winter_supper())
    expect party.bring_in(winter) == 4 and reunions(party) == 1
    party.organizer.send(Server.dinners.delete(winter.id, Seen.of(details("Winter Supper"))))
    party.edit_guest('c', "Cyril")
    expect reunions(party) == 1 and who_has_met(party) == ["Ada: Cyril", "Ben: Fay"]
    expect sources(party) == ["Winter Supper 4"]

    party.organizer.send(Server.history.drop(party.id, winter.id))
    expect reunions(party) == 0 and not party.plan().some_know_each_other() and sources(party) == []
  })
}

test "a dinner's copy changes only when it's brought in again, and leaves the others' pairs alone" {
  play(() => {
    (party, winter, another) = (seated_party(), winter_supper(), winter_supper())
    another.seat("Starter", "ac. ...")
    expect party.bring_in(winter) == 4 and party.bring_in(another) == 4
    winter.seat("Starter", "abz cf.")
    expect who_has_met(party) == ["Ada: Cy", "Ben: Fay"]
    expect party.bring_in(winter) == 4 and who_has_met(party) == ["Ada: Ben Cy", "Cy: Fay"]
    party.organizer.send(Server.history.drop(party.id, winter.id))
    expect who_has_met(party) == ["Ada: Cy"]
  })
}

test "whom a struck-off guest met before is forgotten, even if their name is added again" {
  play(() => {
    party = seated_party()
    _ = party.bring_in(winter_supper())
    party.strike_off('c')
    expect who_has_met(party) == ["Ben: Fay"]
    party.add_guests("Cy")
    _ = party.bring_in(empty_party("Lunch"))
    expect who_has_met(party) == ["Ben: Fay"] and sources(party) == ["Winter Supper 3", "Lunch 0"]
  })
}

test "a host is sent the same bytes for any dinners that brought the same pairs together" {
  play(() => {
    ((party, bo), winter, first_half, second_half) =
      (party_and_bo(), winter_supper(), winter_supper(), winter_supper())
    winter.seat("Starter", "cba zf.")
    _ = party.bring_in(winter)
    sent = bo.post_call(Server.dinners.board(party.id)).body
    expect ["Winter", "Zed", "ADA", winter.id].all(it => not sent.contains(it))
    expect bo.send(Server.history.list(party.id)) fails e and e.kind is :forbidden
    expect bo.send(Server.dinners.board(winter.id)) fails e and e.kind is :not_found

    party.organizer.send(Server.history.drop(party.id, winter.id))
    first_half.seat("Starter", "... bc.")
    second_half.seat("Starter", "ca. ...")
    second_half.seat("Main", "zab ...")
    expect party.bring_in(first_half) == 4 and party.bring_in(second_half) == 4
    expect bo.post_call(Server.dinners.board(party.id)).body == sent
  })
}

test "a host can't bring a dinner in or drop one, and nor can the organizer once the plan is locked" {
  is_locked = each(false, true)
  play(() => {
    ((party, bo), winter) = (party_and_bo(), winter_supper())
    winter.set_locked(true)
    _ = party.bring_in(winter)
    party.set_locked(is_locked)
    caller = if is_locked { party.organizer } else { bo }
    kind: calls.CallErrorKind = if is_locked { :invalid } else { :forbidden }
    expect caller.send(Server.history.bring_in(party.id, winter.id)) fails e and e.kind == kind
    expect caller.send(Server.history.drop(party.id, winter.id)) fails e and e.kind == kind
  })
}

test "up to 24 other dinners can be brought in, and each of those again" {
  play(() => {
    party = seated_party()
    others =
      List.filled_by(25, at => party.organizer.send(Server.dinners.add(details("Lunch {at}"))))
    for other in others[..24] + others[..1] {
      _ = party.organizer.send(Server.history.bring_in(party.id, other))
    }

    for (source_id, why) in [(others[24], "Up to 24"), (party.id, "itself")] {
      expect party.organizer.send(Server.history.bring_in(party.id, source_id)) fails e
        and e.message.contains(why)
    }
  })
}

test "two guests have met before exactly if their namesakes shared a table" (
  ours: Recipe,
  theirs: Recipe,
) {
  var plan = ours.plan()
  source = Dinner { details: details("Lunch"), plan: theirs.plan_with_known_pairs() }

  // Names are given out backwards, so that a guest's id is no guide to their namesake's.
  namesakes = Map.of(plan.guests.keys(), id => (id, GuestId(plan.guests.size + 1 - Int(id))))
  for id, namesake in namesakes { plan.guests[id].name = "GUEST  {Int(namesake)}" }
  copied = copy_for(plan, source)
  expect copied.matched.size == min(plan.guests.size, source.plan.guests.size)
  note_who_met_before(edit plan, Map.of_pairs([(Text("1"), copied)]))
  for a, a_there in namesakes {
    for b, b_there in namesakes {
      expect plan.known_to(a).has(b) == (tally.times_together(source.plan, a_there, b_there) > 0)
    }
  }
}

test "the organizer brings a dinner in and drops it, while a host sees only who has met" {
  play(() => {
    (party, bo) = party_and_bo()
    tab = party.open(party.organizer, "relations")
    expect tab.is_visible("The club has no other dinner to bring in.")
    _ = winter_supper()
    wait(2s)
    tab.type("Another dinner", "Winter Supper, Mar 20, 2027")
    tab.click("Bring it in")
    expect tab.is_visible("4 guests matched.")
    expect tab.texts(css(".sources li")) == ["Winter Supper, Mar 20, 2027 4 guests matched"]

    hosts_tab = party.open(bo, "relations")
    expect hosts_tab.texts(css("tbody tr")) == ["Ada Cy", "Ben Fay", "Cy Ada", "Fay Ben"]
    expect not hosts_tab.screen().contains("Winter")
      and hosts_tab.count(css(".forms, .sources")) == 0
    hosts_tab.click("Seating")
    expect figures(hosts_tab) == ["12", "4", "1", "3–5"]

    tab.click("Drop Winter Supper")
    tab.click("Drop")
    wait(2s)
    expect tab.count(css(".sources")) == 0 and figures(hosts_tab) == ["12", "4", "3–5"]
  })
}

test "two spellings in an older dinner each match their own, or else count as one guest" {
  source = Dinner { details: details("Lunch"), plan: plan_with_namesakes() }
  var plan = plan_with_namesakes()
  for (matched_count, met_by_first) in [(4, [3]), (3, [3, 4])] {
    copied = copy_for(plan, source)
    note_who_met_before(edit plan, Map.of_pairs([(Text("1"), copied)]))
    expect copied.matched.size == matched_count
    expect plan.known_to(GuestId(1)).map(it => Int(it)) == met_by_first
    plan.guests.retain((id, _) => id != GuestId(2))
  }
}
