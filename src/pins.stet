// Pinning a guest to one seat for the whole evening.
import calls { Seen }
import server/backend { Staff }
import ../share/pinning { Move, Question }
import ../share/plan { Plan }
import ../share/seating { GuestId, Seat }
import ./access
import ./account
import ./guests
import ./state { State }

// `seen` is the guest's pin as the organizer saw it, and `agreed` has the moves that they were
// shown, which at first are none. Unless the pin would make just those, it isn't saved, and this
// returns the question to ask.
export mutation pin(
  organizer: Staff,
  edit db: State,
  id: Text,
  guest_id: GuestId,
  seen: Seen<Seat?>,
  seat: Seat,
  agreed: List<Move>,
) -> Question? {
  var saved = access.to_replan(db, organizer, id)
  seen.check_unchanged(saved.plan.pins.seat_of(guest_id))
  if not pin_if_agreed(edit saved.plan, guest_id, seat, agreed) {
    host_names = Map.of_pairs(
      saved.hosts.map((host_id, hosted) => (hosted, Text(account.name_of(db.names, host_id))))
    )
    return pinning.question(saved.plan, host_names, guest_id, seat)
  }

  db.save(id, saved)
  none
}

// The guest stays where they are, until a host moves them.
export mutation unpin(
  organizer: Staff,
  edit db: State,
  id: Text,
  guest_id: GuestId,
  seen: Seen<Seat?>,
) {
  var saved = access.to_replan(db, organizer, id)
  seen.check_unchanged(saved.plan.pins.seat_of(guest_id))
  release(edit saved.plan, guest_id)
  db.save(id, saved)
}

fn check_available(plan: Plan, guest_id: GuestId, seat: Seat) {
  _ = guests.find(plan, guest_id)
  if not plan.has_seat(seat) { fail calls.invalid("That seat has been removed.") }
  if plan.pins.guest_in(seat) is some(holder) and holder != guest_id {
    fail calls.invalid("{plan.guest_name(holder)} is already pinned to that seat.")
  }
}

fn pin_if_agreed(edit plan: Plan, guest_id: GuestId, seat: Seat, agreed: [Move]) -> Bool {
  claim if succeeds { plan.has_courses_of(old plan) }
  claim if succeeds { plan.leaves_all_alone(old plan) }
  claim if succeeds and (old plan).is_sound() { plan.is_sound() }

  check_available(plan, guest_id, seat)
  if not pinning.makes_just(plan, guest_id, seat, agreed) { return false }
  plan = pinning.pinned(plan, guest_id, seat)

  prove if (old plan).is_sound() { plan.fits(plan.pins) }
  prove if (old plan).is_sound() {
    every course in plan.courses { plan.fits(course.seating) }
  }

  prove if (old plan).is_sound() {
    every course in plan.courses { plan.keeps_pins(course.seating) }
  }

  true
}

fn release(edit plan: Plan, guest_id: GuestId) {
  claim identical(plan.courses, old plan.courses)
  claim if (old plan).is_sound() { plan.is_sound() }

  plan.pins = plan.pins.without(guest_id)
}
