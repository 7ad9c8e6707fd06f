// These scenes call the server directly, as anyone could.
import calls { Seen }
import tasks
import server/scenarios { anonymous, kill, start }
import ./account { joined }
import ./main { play }
import ./party { small_party }
import ./people { invited }
import ./dinners

with scenarios

test "a host can arrange their own course, and no other" {
  play(() => {
    party = small_party()
    (hana, _) = (party.host("hana", "Main"), party.host("ivo", "Dessert"))
    hana.send(party.arranging("Main", "abc def"))
    for course_name in ["Starter", "Dessert"] {
      expect hana.send(party.arranging(course_name, "abc def")) fails e
        and e.message == "You can only change your own course."
    }

    expect party.sketches() == ["... ...", "abc def", "... ..."]
  })
}

test "hosting one dinner's course gives no say in another's, and a stranger has none at all" {
  play(() => {
    (party, other) = (small_party(), small_party())
    call = party.arranging("Main", "abc def")
    expect other.host("hana", "Main").send(call) fails e and e.kind is :not_found
    expect joined("mal").send(call) fails e and e.kind is :not_found
    expect anonymous().send(call) fails e and e.kind is :signed_out
  })
}

test "an organizer arranges a course only while nobody else hosts it" {
  play(() => {
    party = small_party()
    _ = party.host("hana", "Main")
    expect party.seat("Main", "abc def") fails e and e.kind is :forbidden
    party.give("Main", none)
    party.seat("Main", "abc def")
  })
}

test "a seating is refused if it has a shared seat, a seat that doesn't exist or a gatecrasher" {
  play(() => {
    party = small_party()
    (ada, ben, first_table) = (party.guest('a'), party.guest('b'), party.table_id(1))
    for (who, number, refusal) in [
      (ben, 1, "can't share"),
      (ben, 0, "removed"),
      (ben, 4, "removed"),
      (GuestId(99), 2, "removed"),
    ] {
      wanted = Map.of_pairs([
        (ada, Seat { table_id: first_table, number: 1 }),
        (who, Seat { table_id: first_table, number }),
      ])
      call = Server.seats.arrange(party.id, party.course("Main").id, Map(), wanted)
      expect party.organizer.send(call) fails e and e.message.contains(refusal)
    }
  })
}

test "hosts who work at once keep all their changes, but only one of two devices wins a course" {
  play(() => {
    party = small_party()
    (hana, ivo) = (party.host("hana", "Main"), party.host("ivo", "Dessert"))
    work = [
      (copy hana, party.arranging("Main", "abc def")),
      (copy hana, party.arranging("Main", "fed cba")),
      (copy ivo, party.arranging("Dessert", "ace bdf")),
    ]

    simulate(only: [], () => {
      is_saved = tasks.map_index(3, i => work[i].0.post_call(work[i].1).status() == 200)
      expect is_saved[0] != is_saved[1] and is_saved[2]
      winner = if is_saved[0] { "abc def" } else { "fed cba" }
      expect party.sketches() == ["... ...", winner, "ace bdf"]
    })
  })
}

test "a seating is saved once, even if the server crashes or its disk fails" {
  play(() => {
    party = small_party()
    hana = party.host("hana", "Main").with_header("idempotency-key", "first-move")
    call = party.arranging("Main", "abc def")
    _ = simulate(() => hana.post_call(call))
    hana.send(call)
    kill()
    start([])
    expect party.sketches()[1] == "abc def"
  })
}

test "removing a guest, a seat or a table empties just those seats, in every course" {
  play(() => {
    party = small_party()
    party.seat("Starter", "abc def")
    party.seat("Dessert", "fda cbe")
    party.strike_off('a')
    expect party.sketches() == [".bc def", "... ...", "fd. cbe"]

    party.edit_table(2, seat_count: 2)
    party.remove_table(1)
    expect party.sketches() == ["de", "..", "cb"]
  })
}

test "a course isn't removed if it has been arranged since the organizer saw it" {
  play(() => {
    party = small_party()
    removing = Server.courses.remove(party.id, Seen.of(party.course("Main")))
    party.seat("Main", "abc def")
    expect party.organizer.send(removing) fails e and e.code == "changed_elsewhere"
  })
}

test "a request that names one guest twice can't give them two seats" {
  play(() => {
    party = small_party()
    (ada, first_table) = (Int(party.guest('a')), Int(party.table_id(1)))
    both = [1, 2].map(number => "[{ada},\{\"table_id\":{first_table},\"number\":{number}}]")
    course = "\"id\":\"{party.id}\",\"course_id\":{Int(party.course("Main").id)}"
    body = "\{{course},\"seen\":[],\"wanted\":[{both.join(",")}]}"
    expect party.organizer.post("/_calls/seats/arrange", body).contains("appears twice")
    expect party.sketches()[1] == "... ..."
  })
}

test "an organizer who hosts a course arranges it and those with no host, but not another's" {
  play(() => {
    party = small_party()
    (olga, olga_id) = invited("olga", :organizer)
    party.give("Starter", olga_id)
    _ = party.host("hana", "Main")
    olga.send(party.arranging("Starter", "abc def"))
    olga.send(party.arranging("Dessert", "ace bdf"))
    expect olga.send(party.arranging("Main", "abc def")) fails e and e.kind is :forbidden
    expect party.seat("Starter", "fed cba") fails e and e.kind is :forbidden
    expect party.sketches() == ["abc def", "... ...", "ace bdf"]
    expect olga.send(Server.dinners.board(party.id)).arrangeable
      == [party.course("Starter").id, party.course("Dessert").id]
  })
}
