import tasks
import server/scenarios
import ../share/tally { Tally }
import ./main { play }
import ./party { party_and_bo }
import ./seats

with scenarios

test "a guest who's away gives up those seats, even in a host's course, and nobody else moves" {
  play(() => {
    (party, _) = party_and_bo()
    party.mark_away('b', "Main Dessert")
    expect party.sketches() == ["abc def", "a.d cef", "ae. cf."] and party.away() == ["", "b", "b"]
    expect tally.of_dinner(party.plan()) == Tally { meetings: 10, repeats: 2 }
  })
}

test "a guest who's no longer away has no seat, and the host can seat them again" {
  play(() => {
    (party, bo) = party_and_bo()
    party.mark_away('b', "Main Dessert")
    party.mark_away('d', "Dessert")
    party.mark_away('b', "Dessert")
    expect party.sketches() == ["abc def", "a.d cef", "ae. cf."] and party.away() == ["", "", "bd"]
    bo.send(party.arranging("Main", "abd cef"))
  })
}

test "a seating with a guest who's away is refused by name, whether or not the host saw them go" {
  play(() => {
    (party, bo) = party_and_bo()
    (before, swapped) = (party.seats_in("abd cef"), party.seats_in("abf ced"))
    party.mark_away('d', "Main")
    for call in [
      party.arranging("Main", "abd cef"),
      party.arranging("Main", "dba cef"),
      Server.seats.arrange(party.id, party.course("Main").id, before, swapped),
      Server.seats.improve(party.id, party.course("Main").id, before, swapped),
    ] {
      expect bo.send(call) fails e
        and e.message == "Dot is away for Main, and can't have a seat in it."
    }

    expect party.sketches()[1] == "ab. cef"
    party.seat("Dessert", "aeb cfd")
  })
}

test "a host can't mark anyone as away or take it back, and nor can the organizer once it's locked" {
  is_locked = each(false, true)
  play(() => {
    (party, bo) = party_and_bo()
    party.mark_away('d', "Main")
    party.set_locked(is_locked)
    (caller, before) = (if is_locked { party.organizer } else { bo }, party.plan())
    kind: calls.CallErrorKind = if is_locked { :invalid } else { :forbidden }
    for call in [party.marking_away('b', "Main"), party.marking_away('d', "")] {
      expect caller.send(call) fails e and e.kind == kind
    }

    expect party.plan() == before
  })
}

test "a pinned guest can't be away, and a guest who's away can't be pinned" {
  play(() => {
    (party, _) = party_and_bo()
    party.pin('a', 1, 1)
    party.mark_away('d', "Dessert")
    before = party.plan()
    expect party.organizer.send(party.marking_away('a', "Dessert")) fails e
      and e.message == "Ada is pinned, and keeps one seat all evening. Unpin them first."
    expect party.organizer.send(party.pinning('d', 2, 3)) fails e
      and e.message == "Dot is away for Dessert, and a pin would seat them in every course."
    expect party.plan() == before

    party.mark_away('d', "")
    party.pin('d', 2, 3)
  })
}

test "no absence is saved if a course or the guest has gone, or another organizer got there first" {
  play(() => {
    (party, _) = party_and_bo()
    organizer = party.organizer
    (ben, cy, dot) = (
      party.marking_away('b', "Main Dessert"),
      party.marking_away('c', "Main"),
      party.marking_away('d', "Starter"),
    )

    party.remove_course("Dessert")
    party.strike_off('c')
    party.mark_away('d', "Main")
    before = party.plan()
    expect organizer.send(ben) fails e and e.message == "That course has been removed."
    expect organizer.send(cy) fails e and e.message == "That guest is no longer on the list."
    expect organizer.send(dot) fails e and e.message.contains("changed")
    expect party.plan() == before
  })
}

test "being away follows a renamed guest and a course that's moved, and forgets one who's struck off" {
  play(() => {
    (party, _) = party_and_bo()
    for initial in ['c', 'd'] { party.mark_away(u8(initial), "Dessert") }
    party.edit_guest('d', "Zed")
    party.rename_course("Dessert", "Fruit")
    party.serve_before("Fruit", "Starter")
    party.add_course("Coffee")
    expect party.away() == ["cz", "", "", ""]

    party.strike_off('c')
    expect party.course("Fruit").away == Set.of([party.guest('z')])
  })
}

test "of a marking, a move and a pin that come at once, none that's saved seats a guest who's away" {
  play(() => {
    (party, bo) = party_and_bo()
    party.seat("Starter", "abc .ef")
    bo.send(party.arranging("Main", "ab. cef"))
    (marking, moving, pinning) = (
      party.marking_away('d', "Main"),
      party.arranging("Main", "abd cef"),
      party.pinning('d', 2, 3),
    )
    simulate(only: [], () => {
      is_saved = tasks.map_index(3, i => match i {
        0 => party.organizer.post_call(marking).status() == 200
        1 => bo.post_call(moving).status() == 200
        else => (party.organizer.send(pinning) is none) catch _ { false }
      })

      // Only a pin that comes first stops the marking.
      expect is_saved[0] != is_saved[2]
      expect (party.away()[1], party.sketches()[1])
        == if is_saved[0] { ("d", "ab. cef") } else { ("", "ab. ced") }
    })
  })
}
