// Seats the guests who are still waiting, and leaves everyone else where their host put them.
part proofs/filling

import ./free_seats { are_free, room_without_last_table, seats_to_fill, tables_in_use }
import ./making_room { is_stuck_everywhere, seat_anywhere, seat_at_table_in_use }
import ./outlook {
  is_better, Outlook, move_keeps_apart, swap_keeps_apart, swaps_save_what_they_seem_to,
}
import ./plan { Course, Plan }
import ./seating { GuestId, Seat, Seating, TableId }
import ./swapping { is_filling, search_for_swaps, swap_while_it_helps }
import ./trading { only_moves }

// Fills one seat at a time with whoever knows the fewest there, and then swaps the newcomers for as
// long as that helps. The result is good, but may not be the best possible.
//
// Before it opens a spare table, it does all that it would in a room without that one, swaps and
// all, since a swap can make a place. So each table that it opens gets more guests a seat.
pub fn seat_the_rest(plan: Plan, course: Course) -> Seating {
  claim every guest, seat in course.seating.seats { result.seats.get(guest) == seat }
  claim if plan.fits(course.seating) { plan.fits(result) }

  claim if plan.keeps_apart(course.seating) { plan.keeps_apart(result) }
  claim if course.leaves_out_the_away(course.seating) { course.leaves_out_the_away(result) }

  // It leaves a guest waiting only if there's no place for them, even by moving one whom it seated.
  claim every other: Seating {
    if is_allowed(plan, course, other) { not seats_one_more(course, result, other) }
  }

  // So if nobody is kept apart, it seats everyone who isn't away, or else fills the room.
  claim if is_allowed(plan, course, course.seating) and plan.apart.is_empty() {
    result.seats.size
      == min(plan.guests.keys().count(it => not course.away.has(it)), plan.seat_count())
  }

  // No allowed swap of two guests whom it seated would be better.
  claim every other: Seating {
    if plan.is_sound_with(course)
        and swaps_newcomers(course, result, other)
        and plan.keeps_apart(other) {
      not is_better(plan, course.id, other, result)
    }
  }

  newcomers = plan.waiting(course)
  start = Outlook(plan, course)
  var outlook = at_fewest_tables(start, plan, newcomers)
  tables_before = tables_in_use(outlook.seating).size
  swap_and_seat_leftovers(edit outlook, plan, course, newcomers)
  tables_after = tables_in_use(outlook.seating).size
  if tables_after > tables_before
      and dealt_again(start, plan, newcomers, tables_after) is some(fresh) {
    outlook = fresh
    swap_and_seat_leftovers(edit outlook, plan, course, newcomers)
  }

  proof nobody_else_fits(plan, course, outlook.seating, newcomers)
  proof if is_allowed(plan, course, course.seating) and plan.apart.is_empty() {
    stuck_is_complete(plan, course, outlook.seating, newcomers)
    complete_seating_size(plan, course, outlook.seating)
  }

  proof if plan.is_sound_with(course) { no_swap_is_better(outlook, course, newcomers) }
  outlook.seating
}

spec fn is_allowed(plan: Plan, course: Course, seating: Seating) -> Bool {
  plan.fits(seating) and plan.keeps_apart(seating) and course.leaves_out_the_away(seating)
}

// Whether one more guest has a seat, with nobody else moved but one who had none in the course.
spec fn seats_one_more(course: Course, before: Seating, after: Seating) -> Bool {
  any guest: GuestId {
    any mover: GuestId { makes_place(course, before, after, guest, mover) }
  }
}

spec fn makes_place(
  course: Course,
  before: Seating,
  after: Seating,
  guest: GuestId,
  mover: GuestId,
) -> Bool {
  not before.seats.has(guest)
    and after.seats.has(guest)
    and not course.seating.seats.has(mover)
    and (mover == guest or after.seats.has(mover) == before.seats.has(mover))
    and every other: GuestId {
      other == guest or other == mover or after.seats.get(other) == before.seats.get(other)
    }
}

// Whether two guests who had no seat in the course have been swapped.
spec fn swaps_newcomers(course: Course, before: Seating, after: Seating) -> Bool {
  any a: GuestId {
    any b: GuestId {
      not course.seating.seats.has(a)
        and not course.seating.seats.has(b)
        and after.is_swap_of(before, a, b)
    }
  }
}

// Opens enough tables for everyone, or fewer if those whom it can seat would fit without the last.
fn at_fewest_tables(start: Outlook, plan: Plan, newcomers: [GuestId]) -> Outlook {
  proved require can_deal(start, plan, newcomers)
  claim only_moves(newcomers, start.seating, result.seating)
  claim result.carries_on_from(start)

  var count: Int = newcomers.size
  loop {
    outlook = dealt(start, plan, newcomers, count, 0)
    count = room_without_last_table(plan, start.seating, count) else return outlook
    if outlook.seating.seats.size - start.seating.seats.size > count { return outlook }
  }
}

// A table that's opened late has only those who were left over. So this starts again, with the
// guests who are hardest to place, and looks for a way to share everyone out among `limit` tables
// or fewer.
fn dealt_again(start: Outlook, plan: Plan, newcomers: [GuestId], limit: Int) -> Outlook? {
  proved require can_deal(start, plan, newcomers)
  claim if result is some(outlook) {
    only_moves(newcomers, start.seating, outlook.seating) and outlook.carries_on_from(start)
  }

  present = Set.of(newcomers + start.seating.seats.keys())
  feuds = plan.apart.filter(it => present.has(it.first) and present.has(it.second))
  hardest_first =
    newcomers.sorted_by(guest => -feuds.count(it => it.first == guest or it.second == guest))
  for extra in 0..limit {
    outlook = dealt(start, plan, hardest_first, newcomers.size, extra)
    if newcomers.all(it => outlook.seating.seats.has(it)) { return outlook }
    if tables_in_use(outlook.seating).size >= limit { break }
  }

  none
}

spec fn can_deal(start: Outlook, plan: Plan, newcomers: [GuestId]) -> Bool {
  start.knows_who_is_apart() and identical(plan, start.plan) and every guest in newcomers {
    plan.guests.has(guest) and not start.seating.seats.has(guest)
  }
}

// Seats as many as it can at the tables that `count` guests need, and `extra` more.
fn dealt(start: Outlook, plan: Plan, newcomers: [GuestId], count: Int, extra: Int) -> Outlook {
  proved require can_deal(start, plan, newcomers)
  claim only_moves(newcomers, start.seating, result.seating)
  claim result.carries_on_from(start)

  var outlook = copy start
  seat_in_turn(edit outlook, newcomers, seats_to_fill(plan, start.seating, count, extra))
  while seat_at_table_in_use(edit outlook, plan, newcomers) {
    invariant only_moves(newcomers, start.seating, outlook.seating)
    invariant outlook.carries_on_from(start)
  }

  outlook
}

fn seat_in_turn(edit outlook: Outlook, newcomers: [GuestId], seats: [Seat]) {
  proved require are_free(seats, outlook.plan, outlook.seating)
  proved require every guest in newcomers {
    outlook.plan.guests.has(guest) and not outlook.seating.seats.has(guest)
  }

  claim only_moves(newcomers, old outlook.seating, outlook.seating)
  claim outlook.carries_on_from(old outlook)

  var waiting: List<GuestId> = newcomers
  for at, seat in seats {
    invariant only_moves(newcomers, old outlook.seating, outlook.seating)
    invariant outlook.carries_on_from(old outlook)
    invariant every it in waiting { newcomers.has(it) and not outlook.seating.seats.has(it) }
    invariant every it: Seat {
      if outlook.seating.is_taken(it) { (old outlook.seating).is_taken(it) or seats[..at].has(it) }
    }

    welcome = waiting.filter(it => outlook.may_join(it, seat.table_id))
    guest = copy (welcome.min_by(it => outlook.repeats.known(it, seat.table_id)) else continue)
    waiting.retain(it => it != guest)
    spec before = outlook.seating
    prove not before.is_taken(seat) and not before.seats.has(guest)
    proof if outlook.plan.keeps_apart(before) {
      move_keeps_apart(outlook.plan, before, guest, seat)
    }

    outlook.move(guest, seat)
    proof one_more_seat_is_taken(before, outlook.seating, guest, seat)
  }
}

// Swaps the newcomers about, and finds a seat for any who were left over. A spare table is the last
// resort.
fn swap_and_seat_leftovers(
  edit outlook: Outlook,
  plan: Plan,
  course: Course,
  newcomers: [GuestId],
) {
  proved require is_filling(outlook, plan, course, newcomers)
  proved require every guest in newcomers { plan.guests.has(guest) and not course.away.has(guest) }
  claim is_filling(outlook, plan, course, newcomers)
  claim if plan.is_sound_with(course) {
    outlook.is_accurate() and outlook.has_no_helpful_swap(newcomers, :all_three)
  }

  claim is_stuck_everywhere(plan, outlook.seating, newcomers)

  search_for_swaps(edit outlook, plan, course, newcomers)
  spec searched = outlook
  loop {
    invariant only_moves(newcomers, searched.seating, outlook.seating)
    invariant outlook.carries_on_from(searched)

    // A swap can make a place for a guest who's waiting, and seating them can make a swap help.
    swap_while_it_helps(edit outlook, newcomers, :all_three)
    if seat_at_table_in_use(edit outlook, plan, newcomers) { continue }
    if not seat_anywhere(edit outlook, plan, newcomers) { return }
  }
}
