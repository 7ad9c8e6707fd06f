import tasks
import server/scenarios
import ../share/plan { plan_of }
import ../share/tally { Tally }
import ./main { play }
import ./party { as_seated, Party, party_and_bo, seated_party }

with scenarios

fn kept_apart(party: Party) -> List<Text> {
  plan = party.plan()
  plan.apart.map(it => "{plan.guest_name(it.first)}/{plan.guest_name(it.second)}")
}

test "two guests who share no table are kept apart at once, and no move may join them" {
  play(() => {
    (party, bo) = party_and_bo()
    for pair in ["dc", "cd"] { party.keep_apart(pair) }
    expect kept_apart(party) == ["Cy/Dot"] and party.sketches() == as_seated
    expect bo.send(party.arranging("Main", "cbd aef")) fails e
      and e.message == "Cy and Dot are kept apart, and can't share a table."
    bo.send(party.arranging("Main", "abc def"))

    party.organizer.send(Server.apart.lift(party.id, party.plan().apart[0]))
    bo.send(party.arranging("Main", "cbd aef"))
  })
}

test "two guests are kept apart only once the organizer agrees to just the courses that they share" {
  play(() => {
    (party, _) = party_and_bo()
    (eli, fay, before) = (party.guest('e'), party.guest('f'), party.plan())
    ids = before.courses.map(it => it.id)
    for agreed in [ids[..0], ids[..1], ids[1..], ids[..]] {
      asked =
        party.organizer.send(Server.apart.keep(party.id, eli, fay, agreed)) else panic("it asks")
      expect asked.courses.map(it => "{it.name} {it.host_name else "-"}")
        == ["Starter -", "Main bo"]
      expect party.plan() == before
    }

    expect party.organizer.send(Server.apart.keep(party.id, eli, fay, [ids[1], ids[0]])) is none
    expect party.sketches() == ["abc de.", "abd ce.", "aeb cf."]
    expect tally.of_dinner(party.plan()) == Tally { meetings: 10, repeats: 2 }
  })
}

test "a pinned guest can't give way, and two who are pinned at one table can't be kept apart" {
  play(() => {
    party = seated_party()
    party.pin('a', 1, 1)
    party.pin('b', 1, 2)
    party.pin('f', 2, 3)
    expect party.organizer.send(
      Server.apart.keep(party.id, party.guest('a'), party.guest('b'), [])
    ) fails e and e.message == "Ada and Ben are both pinned at one table. Unpin one of them first."
    expect party.organizer.send(party.keeping_apart("ca")) fails e
      and e.message == "Ada is pinned, and can't give way."
    expect party.organizer.send(party.keeping_apart("cc")) fails e
      and e.message == "Choose two different guests."
    for pair in ["ac", "af"] { party.keep_apart(pair) }
    expect kept_apart(party) == ["Ada/Cy", "Ada/Fay"] and party.sketches()[0] == "ab. def"
  })
}

test "being kept apart follows a renamed guest, and forgets one who's struck off" {
  play(() => {
    party = seated_party()
    for pair in ["cd", "af"] { party.keep_apart(pair) }
    party.edit_guest('c', "Cyril")
    late = party.keeping_apart("bf")
    party.strike_off('f')
    expect party.organizer.send(late) fails e and e.message.contains("no longer on the list")
    expect kept_apart(party) == ["Cyril/Dot"]
  })
}

test "a host can't keep guests apart or lift that, and nor can the organizer once the plan is locked" {
  is_locked = each(false, true)
  play(() => {
    (party, bo) = party_and_bo()
    party.keep_apart("cd")
    party.set_locked(is_locked)
    caller = if is_locked { party.organizer } else { bo }
    kind: calls.CallErrorKind = if is_locked { :invalid } else { :forbidden }
    expect caller.send(party.keeping_apart("af")) fails e and e.kind == kind
    expect caller.send(Server.apart.lift(party.id, party.plan().apart[0])) fails e
      and e.kind == kind
  })
}

test "up to 300 pairs can be kept apart" {
  var plan = plan_of([".."], guest_count: 26)
  ids = plan.guests.keys()
  for at, first in ids[..25] {
    for second in ids[..at] { expect keep_if_agreed(edit plan, first, second, []) }
  }

  expect plan.apart.size == 300 and keep_if_agreed(edit plan, ids[0], ids[1], [])
  expect keep_if_agreed(edit plan, ids[0], ids[25], []) fails e and e.message.contains("300")
}

test "of a keeping apart, a move and a pin that come at once, none that's saved joins the two" {
  play(() => {
    (party, bo) = party_and_bo()
    (keeping, moving, pinning) =
      (party.keeping_apart("cd"), party.arranging("Main", "cbd aef"), party.pinning('d', 1, 1))
    simulate(only: [], () => {
      is_saved = tasks.map_index(3, i => match i {
        0 => party.organizer.send(keeping) is none
        1 => bo.post_call(moving).status() == 200
        else => party.organizer.send(pinning) is none
      })

      // The move and the pin would each join them, so the first to come stops the keeping apart.
      expect is_saved[0] == not (is_saved[1] or is_saved[2])
      expect kept_apart(party).is_empty() != is_saved[0]
      if is_saved[0] { expect party.sketches() == as_seated }
    })
  })
}
