// Lemmas about how many guests a filled course has, and the swaps that are left in it.
part of filling

spec fn is_complete(plan: Plan, course: Course, seating: Seating) -> Bool {
  (every guest, _ in plan.guests { course.away.has(guest) or seating.seats.has(guest) })
    or every seat: Seat {
      if plan.has_seat(seat) { seating.is_taken(seat) }
    }
}

spec fn numbered_seats(table_id: TableId, count: Size) -> [Seat] {
  claim result.size == count and result.all_distinct(it => it)
  claim every seat: Seat {
    result.has(seat) == (seat.table_id == table_id and 1 <= seat.number <= count)
  }

  if count == 0 {
    []
  } else {
    numbered_seats(table_id, count - 1) + [Seat { table_id, number: count }]
  }
}

spec fn seats_of(plan: Plan, table_ids: [TableId]) -> [Seat] {
  first = table_ids.first() else return []
  numbered_seats(first, plan.tables.get(first)?.seat_count else 0) + seats_of(plan, table_ids[1..])
}

proof fn each_seat_once(plan: Plan, table_ids: [TableId]) {
  require table_ids.all_distinct(it => it)

  spec seats = seats_of(plan, table_ids)
  claim seats.size == table_ids.sum(id => plan.tables.get(id)?.seat_count else 0)
  claim every seat: Seat {
    seats.has(seat) == (table_ids.has(seat.table_id) and plan.has_seat(seat))
  }

  claim seats.all_distinct(it => it)

  if table_ids.size > 0 { each_seat_once(plan, table_ids[1..]) }
}

// What holds of a course once it's filled.
spec fn is_filled(plan: Plan, course: Course, filled: Seating, newcomers: [GuestId]) -> Bool {
  is_stuck_everywhere(plan, filled, newcomers)
    and (every guest, _ in plan.guests {
      course.seating.seats.has(guest) or course.away.has(guest) or newcomers.has(guest)
    })
    and every guest, _ in course.seating.seats { filled.seats.has(guest) }
}

proof fn nobody_else_fits(plan: Plan, course: Course, filled: Seating, newcomers: [GuestId]) {
  require is_filled(plan, course, filled, newcomers)
  claim every other: Seating {
    if is_allowed(plan, course, other) { not seats_one_more(course, filled, other) }
  }

  prove every other: Seating {
    every guest: GuestId {
      every mover: GuestId {
        if is_allowed(plan, course, other) { not makes_place(course, filled, other, guest, mover) }
      }
    }
  } by {
    if makes_place(course, filled, other, guest, mover) {
      making_room.place_would_be_found(plan, filled, other, newcomers, guest, mover)
    }
  }
}

proof fn stuck_is_complete(plan: Plan, course: Course, filled: Seating, newcomers: [GuestId]) {
  require is_filled(plan, course, filled, newcomers), plan.apart.is_empty()
  claim is_complete(plan, course, filled)

  making_room.all_fit_if_none_are_kept_apart(plan, filled, newcomers)
}

proof fn complete_seating_size(plan: Plan, course: Course, filled: Seating) {
  require plan.fits(filled), course.leaves_out_the_away(filled), is_complete(plan, course, filled)
  claim filled.seats.size
    == min(plan.guests.keys().count(it => not course.away.has(it)), plan.seat_count())

  expected = plan.guests.keys().filter(it => not course.away.has(it))
  (seated, taken, room) =
    (filled.seats.keys(), filled.seats.values(), seats_of(plan, plan.tables.keys()))
  each_seat_once(plan, plan.tables.keys())
  pigeonhole(seated, it => it, expected)
  pigeonhole(taken, it => it, room)
  if every guest in expected { filled.seats.has(guest) } {
    pigeonhole(expected, it => it, seated)
  } else {
    pigeonhole(room, it => it, taken)
  }
}

proof fn no_swap_is_better(outlook: Outlook, course: Course, newcomers: [GuestId]) {
  require outlook.is_accurate(),
    outlook.course_id == course.id,
    outlook.has_no_helpful_swap(newcomers, :all_three)
  require every guest, _ in outlook.seating.seats {
    course.seating.seats.has(guest) or newcomers.has(guest)
  }

  claim every other: Seating {
    if swaps_newcomers(course, outlook.seating, other) and outlook.plan.keeps_apart(other) {
      not is_better(outlook.plan, course.id, other, outlook.seating)
    }
  }

  prove every other: Seating {
    every a: GuestId {
      every b: GuestId {
        if not course.seating.seats.has(a)
            and not course.seating.seats.has(b)
            and other.is_swap_of(outlook.seating, a, b)
            and outlook.plan.keeps_apart(other) {
          not is_better(outlook.plan, course.id, other, outlook.seating)
        }
      }
    }
  } by {
    swaps_save_what_they_seem_to(outlook)
    swap_keeps_apart(outlook, other, a, b)
    prove newcomers.has(a) and newcomers.has(b)
  }
}
