// Pinning a guest to one seat for the whole evening.
import calls { Seen }
import server/backend { Staff }
import ../share/pinning { Move, Question }
import ../share/plan { Plan, stays_sound }
import ../share/seating { GuestId, Seat }
import ./access
import ./guests
import ./hosts
import ./state { dinner_in, State }

// `seen` is the guest's pin as the organizer saw it, and `agreed` has the moves that they were
// shown, which at first are none. Unless the pin would make just those, it isn't saved, and this
// returns the question to ask.
export mutation pin(
  organizer: Staff,
  edit db: State,
  id: Text,
  guest_id: GuestId,
  seen: Seen<Seat?>,
  seat: Seat,
  agreed: List<Move>,
) -> Question? {
  spec was = dinner_in((old db).dinners.row(id), id)?.plan
  claim if succeeds and was is some(plan) {
    (result is none) == pinning.are_moves_of(agreed, plan, guest_id, seat)
  }

  claim if succeeds and result is none {
    dinner_in(db.dinners.row(id), id) is some(now) and now.plan.pins.seats.get(guest_id) == seat
  }

  claim if succeeds and result is some(question) {
    identical(db, old db)
      and was is some(plan)
      and pinning.are_moves_of(question.moves(), plan, guest_id, seat)
  }

  claim if succeeds and was is some(plan) {
    dinner_in(db.dinners.row(id), id) is some(now) and moves_only(agreed, plan, now.plan)
  }

  var saved = access.to_replan(db, organizer, id)
  seen.check_unchanged(saved.plan.pins.seat_of(guest_id))
  if not pin_if_agreed(edit saved.plan, guest_id, seat, agreed) {
    host_names = hosts.names_by_course(saved, db.names)
    return pinning.question(saved.plan, host_names, guest_id, seat)
  }

  db.save(id, saved)
  none
}

// The harm to rule out, said without pinning.stet's idea of a move: a guest who wasn't pinned is
// still in their seat, unless where they are now was agreed to.
spec fn moves_only(agreed: [Move], was: Plan, now: Plan) -> Bool {
  now.courses.size == was.courses.size and every at in 0..was.courses.size {
    every guest_id, seat in was.courses[at].seating.seats {
      to = now.courses[at].seating.seats.get(guest_id)
      to == seat
        or was.pins.seats.has(guest_id)
        or agreed.has(Move { course_id: was.courses[at].id, guest_id, to })
    }
  }
}

// The guest stays where they are, until a host moves them.
export mutation unpin(
  organizer: Staff,
  edit db: State,
  id: Text,
  guest_id: GuestId,
  seen: Seen<Seat?>,
) {
  var saved = access.to_replan(db, organizer, id)
  seen.check_unchanged(saved.plan.pins.seat_of(guest_id))
  release(edit saved.plan, guest_id)
  db.save(id, saved)
}

fn check_available(plan: Plan, guest_id: GuestId, seat: Seat) {
  claim if succeeds {
    plan.guests.has(guest_id)
      and plan.has_seat(seat)
      and (every other, theirs in plan.pins.seats { other == guest_id or theirs != seat })
      and plan.keeps_apart(plan.pins.with_guest_in(guest_id, seat))
      and every course in plan.courses { not course.away.has(guest_id) }
  }

  _ = guests.find(plan, guest_id)
  if plan.courses.first_where(it => it.away.has(guest_id)) is some(missed) {
    fail calls.invalid(
      "{plan.guest_name(guest_id)} is away for {missed.name}, and a pin would seat them in every course."
    )
  }

  if not plan.has_seat(seat) { fail calls.invalid("That seat has been removed.") }
  if plan.pins.guest_in(seat) is some(holder) and holder != guest_id {
    fail calls.invalid("{plan.guest_name(holder)} is already pinned to that seat.")
  }

  if plan.pair_not_kept_apart(plan.pins.with_guest_in(guest_id, seat)) is some(pair) {
    other = if pair.first == guest_id { pair.second } else { pair.first }
    fail calls.invalid(
      "{plan.guest_name(other)} is pinned at that table, and is kept apart from {plan.guest_name(guest_id)}."
    )
  }
}

fn pin_if_agreed(edit plan: Plan, guest_id: GuestId, seat: Seat, agreed: [Move]) -> Bool {
  claim if succeeds {
    result == pinning.are_moves_of(agreed, old plan, guest_id, seat)
  }

  claim if succeeds and result { plan.pins.seats.get(guest_id) == seat }
  claim if succeeds and not result { identical(plan, old plan) }
  claim if succeeds { moves_only(agreed, old plan, plan) }
  claim if succeeds { plan.has_courses_of(old plan) }
  claim if succeeds { plan.leaves_all_alone(old plan) }
  claim if succeeds and (old plan).is_sound() { plan.is_sound() }

  check_available(plan, guest_id, seat)
  if not pinning.makes_just(plan, guest_id, seat, agreed) { return false }
  plan = pinning.pinned(plan, guest_id, seat)

  // The courses are the same ones, and whoever moved had to. Without these the proof is slow.
  prove identical(plan.courses.map(it => it.id), (old plan).courses.map(it => it.id))
  prove every at, course in (old plan).courses { plan.forces(course.seating, plan.courses[at]) }
  proof stays_sound(old plan, plan)
  true
}

fn release(edit plan: Plan, guest_id: GuestId) {
  claim identical(plan.courses, old plan.courses)
  claim if (old plan).is_sound() { plan.is_sound() }

  plan.pins = plan.pins.without(guest_id)
}
