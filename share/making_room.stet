// Finds a place for a guest who was left waiting because they're kept from others.
part proofs/making_room

import ./free_seats { all_free, free_at_tables_in_use, is_free }
import ./outlook { keeps_apart_at, move_keeps_apart, Outlook }
import ./plan { Course, Plan }
import ./seating { GuestId, Seat, Seating }
import ./trading { only_moves }

// The guest takes the free seat, or else `mover` does, and the guest takes theirs.
data Place { guest: GuestId, free: Seat, mover: GuestId? }

spec fn Place.keeps_apart(self, plan: Plan, seating: Seating) -> Bool {
  other = @mover else return keeps_apart_at(plan, seating, @guest, @free.table_id, none)
  seating.seats.has(other)
    and keeps_apart_at(plan, seating, @guest, seating.table_of(other), other)
    and keeps_apart_at(plan, seating, other, @free.table_id, none)
    and seating.table_of(other) != @free.table_id
}

// Whether the guest can't take this free seat, nor the seat of a newcomer who can.
spec fn has_no_place_by(
  plan: Plan,
  seating: Seating,
  newcomers: [GuestId],
  free: Seat,
  guest: GuestId,
) -> Bool {
  not Place { guest, free, mover: none }.keeps_apart(plan, seating)
    and every mover in newcomers { not Place { guest, free, mover }.keeps_apart(plan, seating) }
}

spec fn has_no_place(
  plan: Plan,
  seating: Seating,
  newcomers: [GuestId],
  free: [Seat],
  guest: GuestId,
) -> Bool {
  every seat in free { has_no_place_by(plan, seating, newcomers, seat, guest) }
}

// Whether no newcomer who's waiting can be seated by way of these seats.
pub spec fn is_stuck(plan: Plan, seating: Seating, newcomers: [GuestId], free: [Seat]) -> Bool {
  every guest in newcomers {
    seating.seats.has(guest) or has_no_place(plan, seating, newcomers, free, guest)
  }
}

// Whether none can be seated by way of any free seat in the room.
pub spec fn is_stuck_everywhere(plan: Plan, seating: Seating, newcomers: [GuestId]) -> Bool {
  every guest in newcomers {
    seating.seats.has(guest) or every seat: Seat {
      if is_free(seat, plan, seating) { has_no_place_by(plan, seating, newcomers, seat, guest) }
    }
  }
}

pub spec fn can_seat(outlook: Outlook, plan: Plan, newcomers: [GuestId]) -> Bool {
  outlook.tracks_who_is_apart()
    and identical(plan, outlook.plan)
    and every guest in newcomers { plan.guests.has(guest) }
}

// Seats one more of the newcomers, and opens no table to do it. It's false if it can't.
pub fn seat_at_table_in_use(edit outlook: Outlook, plan: Plan, newcomers: [GuestId]) -> Bool {
  proved require can_seat(outlook, plan, newcomers)
  claim only_moves(newcomers, old outlook.seating, outlook.seating)
  claim outlook.carries_on_from(old outlook)
  claim result or identical(outlook, old outlook)

  seat_one_more(edit outlook, newcomers, free_at_tables_in_use(plan, outlook.seating))
}

// Seats one more of the newcomers, by way of one of the `free` seats. It's false if it can't.
pub fn seat_one_more(edit outlook: Outlook, newcomers: [GuestId], free: [Seat]) -> Bool {
  proved require outlook.tracks_who_is_apart()
  proved require every seat in free { is_free(seat, outlook.plan, outlook.seating) }
  proved require every guest in newcomers { outlook.plan.guests.has(guest) }
  claim only_moves(newcomers, old outlook.seating, outlook.seating)
  claim outlook.carries_on_from(old outlook)
  claim result
    or (identical(outlook, old outlook)
      and is_stuck(outlook.plan, outlook.seating, newcomers, free))

  for at, guest in newcomers {
    invariant identical(outlook, old outlook)
    invariant every it in newcomers[..at] {
      outlook.seating.seats.has(it)
        or has_no_place(outlook.plan, outlook.seating, newcomers, free, it)
    }

    if outlook.seating.seats.has(guest) { continue }
    place = place_for(outlook, newcomers, free, guest) else continue
    take_place(edit outlook, newcomers, place)
    return true
  }

  false
}

fn place_for(outlook: Outlook, newcomers: [GuestId], free: [Seat], guest: GuestId) -> Place? {
  proved require outlook.tracks_who_is_apart()
  claim if result is some(place) {
    place.guest == guest
      and free.has(place.free)
      and (if place.mover is some(mover) { newcomers.has(mover) })
      and place.keeps_apart(outlook.plan, outlook.seating)
  } else {
    has_no_place(outlook.plan, outlook.seating, newcomers, free, guest)
  }

  if free.first_where(it => outlook.may_join(guest, it.table_id)) is some(seat) {
    return Place { guest, free: seat, mover: none }
  }

  for at, mover in newcomers {
    invariant every seat in free {
      every it in newcomers[..at] {
        not Place { guest, free: seat, mover: it }.keeps_apart(outlook.plan, outlook.seating)
      }
    }

    left = outlook.seating.table_of(mover) else continue
    if not outlook.may_join(guest, left, leaver: mover) { continue }
    seat = free.first_where(it => it.table_id != left and outlook.may_join(mover, it.table_id))
      else continue
    return Place { guest, free: seat, mover }
  }

  none
}

fn take_place(edit outlook: Outlook, newcomers: [GuestId], place: Place) {
  proved require is_free(place.free, outlook.plan, outlook.seating),
    place.keeps_apart(outlook.plan, outlook.seating)
  proved require newcomers.has(place.guest), not outlook.seating.seats.has(place.guest)
  proved require if place.mover is some(mover) { newcomers.has(mover) }
  proved require every guest in newcomers { outlook.plan.guests.has(guest) }
  claim only_moves(newcomers, old outlook.seating, outlook.seating)
  claim outlook.carries_on_from(old outlook)

  var seat = copy place.free
  if place.mover is some(mover) {
    seat = outlook.seating.seats[mover]
    proof if outlook.plan.keeps_apart(outlook.seating) {
      move_keeps_apart(outlook.plan, outlook.seating, mover, place.free)
    }

    outlook.move(mover, place.free)
  }

  prove outlook.carries_on_from(old outlook) and not outlook.seating.is_taken(seat)
  prove keeps_apart_at(outlook.plan, outlook.seating, place.guest, seat.table_id, none)
  proof if outlook.plan.keeps_apart(outlook.seating) {
    move_keeps_apart(outlook.plan, outlook.seating, place.guest, seat)
  }

  outlook.move(place.guest, seat)
}

// A sentence or two for each waiting guest who can't have any of the free seats, if there are some.
pub fn why_waiting(plan: Plan, course: Course) -> List<Text> {
  seating = course.seating
  free = all_free(plan, seating)
  if free.is_empty() { return [] }
  tables = Set.of(free.map(it => it.table_id))
  seats = if free.size == 1 { "The only free seat is" } else { "The only free seats are" }
  plan.waiting(course)
    .filter(guest => tables.all(it => plan.is_kept_from_table(seating, guest, it)))
    .map(guest => {
      in_the_way = plan.guests.keys().filter(other => {
        seating.table_of(other) is some(table_id)
          and tables.has(table_id)
          and plan.are_kept_apart(guest, other)
      })

      whose = in_the_way.map(other => "{plan.guest_name(other)}'s").join(" or ")
      "{plan.guest_name(guest)} is left waiting. {seats} at {whose} table, and they're kept apart."
    })
}
