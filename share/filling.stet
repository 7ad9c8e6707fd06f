// "Seat them for me". It seats the guests who are still waiting, who are called the newcomers, and
// leaves everyone else where their host put them. This file has the steps in order.
// spare_tables.stet chooses the tables, dealing.stet and making_room.stet give out the seats, and
// swapping.stet looks for better ones.
part proofs/filling

import ./free_seats { tables_in_use }
import ./making_room { is_stuck_everywhere, seat_at_table_in_use }
import ./outlook { is_better, Outlook, swap_keeps_apart, swaps_save_what_they_seem_to }
import ./plan { Course, Plan }
import ./seating { GuestId, Seat, Seating, TableId }
import ./spare_tables { deal_again_within, deal_at_fewest_tables, open_table_for_leftover }
import ./swapping { is_filling, search_for_swaps, swap_while_it_helps }
import ./trading { only_moves }

// The result is good, but may not be the best possible.
pub fn seat_the_rest(plan: Plan, course: Course) -> Seating {
  claim every guest, seat in course.seating.seats { result.seats.get(guest) == seat }
  claim if plan.fits(course.seating) { plan.fits(result) }

  claim if plan.keeps_apart(course.seating) { plan.keeps_apart(result) }
  claim if course.leaves_out_the_away(course.seating) { course.leaves_out_the_away(result) }

  // It leaves a guest waiting only if there's no place for them, even by moving one whom it seated.
  claim every other: Seating {
    if is_allowed(plan, course, other) { not seats_one_more(course, result, other) }
  }

  // So if nobody is kept apart, it seats everyone who isn't away, or else fills the room.
  claim if is_allowed(plan, course, course.seating) and plan.apart.is_empty() {
    result.seats.size
      == min(plan.guests.keys().count(it => not course.away.has(it)), plan.seat_count())
  }

  // No allowed swap of two guests whom it seated would be better.
  claim every other: Seating {
    if plan.is_sound_with(course)
        and swaps_newcomers(course, result, other)
        and plan.keeps_apart(other) {
      not is_better(plan, course.id, other, result)
    }
  }

  newcomers = plan.waiting(course)
  start = Outlook(plan, course)

  // First, deal the newcomers out among as few tables as will hold them.
  var outlook = deal_at_fewest_tables(start, plan, newcomers)
  dealt_tables = tables_in_use(outlook.seating).size

  // Second, swap them about, and seat any who were left over.
  swap_and_seat_leftovers(edit outlook, plan, course, newcomers)
  needed_tables = tables_in_use(outlook.seating).size

  // If that took another table, only the leftovers are at it. Now that the number of tables is
  // settled, both steps are taken once more, to share everyone out evenly if that can be done.
  if needed_tables > dealt_tables
      and deal_again_within(start, plan, newcomers, needed_tables) is some(shared_out) {
    outlook = shared_out
    swap_and_seat_leftovers(edit outlook, plan, course, newcomers)
  }

  proof nobody_else_fits(plan, course, outlook.seating, newcomers)
  proof if is_allowed(plan, course, course.seating) and plan.apart.is_empty() {
    stuck_is_complete(plan, course, outlook.seating, newcomers)
    complete_seating_size(plan, course, outlook.seating)
  }

  proof if plan.is_sound_with(course) { no_swap_is_better(outlook, course, newcomers) }
  outlook.seating
}

// A spare table is the last resort here, so this does all that it would in a room without one
// first.
fn swap_and_seat_leftovers(
  edit outlook: Outlook,
  plan: Plan,
  course: Course,
  newcomers: [GuestId],
) {
  proved require is_filling(outlook, plan, course, newcomers)
  proved require every guest in newcomers { plan.guests.has(guest) and not course.away.has(guest) }
  claim is_filling(outlook, plan, course, newcomers)
  claim if plan.is_sound_with(course) {
    outlook.is_accurate() and outlook.has_no_helpful_swap(newcomers, :all_three)
  }

  claim is_stuck_everywhere(plan, outlook.seating, newcomers)

  search_for_swaps(edit outlook, plan, course, newcomers)
  spec searched = outlook
  loop {
    invariant only_moves(newcomers, searched.seating, outlook.seating)
    invariant outlook.carries_on_from(searched)

    // A swap can make a place for a guest who's waiting, and seating them can make a swap help.
    swap_while_it_helps(edit outlook, newcomers, :all_three)
    if seat_at_table_in_use(edit outlook, plan, newcomers) { continue }
    if not open_table_for_leftover(edit outlook, plan, newcomers) { return }
  }
}

spec fn is_allowed(plan: Plan, course: Course, seating: Seating) -> Bool {
  plan.fits(seating) and plan.keeps_apart(seating) and course.leaves_out_the_away(seating)
}

// Whether one more guest has a seat, with nobody else moved but one who had none in the course.
spec fn seats_one_more(course: Course, before: Seating, after: Seating) -> Bool {
  any guest: GuestId {
    any mover: GuestId { makes_place(course, before, after, guest, mover) }
  }
}

spec fn makes_place(
  course: Course,
  before: Seating,
  after: Seating,
  guest: GuestId,
  mover: GuestId,
) -> Bool {
  not before.seats.has(guest)
    and after.seats.has(guest)
    and not course.seating.seats.has(mover)
    and (mover == guest or after.seats.has(mover) == before.seats.has(mover))
    and every other: GuestId {
      other == guest or other == mover or after.seats.get(other) == before.seats.get(other)
    }
}

// Whether two guests who had no seat in the course have been swapped.
spec fn swaps_newcomers(course: Course, before: Seating, after: Seating) -> Bool {
  any a: GuestId {
    any b: GuestId {
      not course.seating.seats.has(a)
        and not course.seating.seats.has(b)
        and after.is_swap_of(before, a, b)
    }
  }
}
