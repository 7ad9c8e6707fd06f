// Seats the guests who are still waiting, and leaves everyone else where their host put them.
part proofs/filling

import random
import ./free_seats { are_free, seats_to_fill }
import ./outlook { Goal, is_better, Outlook, Saving, swaps_save_what_they_seem_to }
import ./plan { Course, Plan }
import ./seating { GuestId, Seat, Seating, TableId }
import ./trading { only_moves, seats_the_same_guests, with_tables_traded }

// Fills one seat at a time with whoever knows the fewest there, and then swaps the newcomers for as
// long as that helps. Reunions are left until the repeats are as low as they'll go, and stays until
// the reunions are, so that neither costs what matters more. The result is good, but may not be the
// best possible.
pub fn seat_the_rest(plan: Plan, course: Course) -> Seating {
  claim every guest, seat in course.seating.seats { result.seats.get(guest) == seat }
  claim if plan.fits(course.seating) { plan.fits(result) }

  // It seats everyone, or else fills the room.
  claim if plan.fits(course.seating) {
    result.seats.size == min(plan.guests.size, plan.seat_count())
  }

  // No swap of two guests whom it seated would be better.
  claim every other: Seating {
    if plan.is_sound_with(course) and swaps_newcomers(course, result, other) {
      not is_better(plan, course.id, other, result)
    }
  }

  newcomers = plan.waiting(course.seating)
  var outlook = Outlook(plan, course)
  seat_in_turn(edit outlook, newcomers, seats_to_fill(plan, course.seating, newcomers.size))
  spec filled = outlook.seating
  prove if plan.fits(course.seating) { plan.fits(filled) and is_complete(plan, filled) }
  swap_while_it_helps(edit outlook, newcomers, :repeats_alone)
  if plan.has_acquaintances() {
    wander(edit outlook, newcomers, :repeats_alone)
    swap_while_it_helps(edit outlook, newcomers, :repeats_then_reunions)
    wander(edit outlook, newcomers, :repeats_then_reunions)
    swap_while_it_helps(edit outlook, newcomers, :repeats_then_reunions)
  }

  traded = with_tables_traded(outlook, plan, newcomers)
  outlook = Outlook(plan, Course { ..course, seating: traded })
  swap_while_it_helps(edit outlook, newcomers, :all_three)
  proof if plan.fits(course.seating) { complete_seating_size(plan, filled, outlook.seating) }
  proof if plan.is_sound_with(course) { no_swap_is_better(outlook, course, newcomers) }
  outlook.seating
}

// Whether two guests who had no seat in the course have been swapped.
spec fn swaps_newcomers(course: Course, before: Seating, after: Seating) -> Bool {
  any a: GuestId {
    any b: GuestId {
      not course.seating.seats.has(a)
        and not course.seating.seats.has(b)
        and after.is_swap_of(before, a, b)
    }
  }
}

fn seat_in_turn(edit outlook: Outlook, newcomers: [GuestId], seats: [Seat]) {
  proved require are_free(seats, outlook.plan, outlook.seating)
  proved require every guest in newcomers {
    outlook.plan.guests.has(guest) and not outlook.seating.seats.has(guest)
  }

  claim only_moves(newcomers, old outlook.seating, outlook.seating)
  claim outlook.carries_on_from(old outlook)
  claim every seat: Seat {
    if (old outlook.seating).is_taken(seat) { outlook.seating.is_taken(seat) }
  }

  claim (every guest in newcomers { outlook.seating.seats.has(guest) })
    or (seats.size < newcomers.size and every seat in seats { outlook.seating.is_taken(seat) })

  var waiting: List<GuestId> = newcomers
  for at, seat in seats {
    invariant only_moves(newcomers, old outlook.seating, outlook.seating)
    invariant outlook.carries_on_from(old outlook)
    invariant every it: GuestId {
      waiting.has(it) == (newcomers.has(it) and not outlook.seating.seats.has(it))
    }

    invariant waiting.size <= newcomers.size - at
    invariant every it: Seat {
      outlook.seating.is_taken(it) == ((old outlook.seating).is_taken(it) or seats[..at].has(it))
    }

    guest = copy (waiting.min_by(it => outlook.repeats.known(it, seat.table_id)) else break)
    waiting.retain(it => it != guest)
    spec before = outlook.seating
    prove not before.is_taken(seat) and not before.seats.has(guest)
    outlook.move(guest, seat)
    proof one_more_seat_is_taken(before, outlook.seating, guest, seat)
  }
}

fn swap_while_it_helps(edit outlook: Outlook, newcomers: [GuestId], goal: Goal) {
  claim only_moves(newcomers, old outlook.seating, outlook.seating)
  claim seats_the_same_guests(old outlook.seating, outlook.seating)
  claim outlook.carries_on_from(old outlook)
  claim if outlook.is_accurate() { outlook.has_no_helpful_swap(newcomers, goal) }

  while outlook.best_swap(newcomers, goal) is some(swap) {
    invariant only_moves(newcomers, old outlook.seating, outlook.seating)
    invariant seats_the_same_guests(old outlook.seating, outlook.seating)
    invariant outlook.carries_on_from(old outlook)

    outlook.move(swap.pair.first, copy outlook.seating.seats[swap.pair.second])
  }
}

// These keep the largest dinner quick on a phone.
const max_tries = 40_000
const max_swaps = 1_000

const just_below_nothing: Saving = (0, 0, -1)

// Parting friends leaves the tables in no neat pattern, and the swaps that help soon run out. So
// this also makes swaps that change nothing, which lead on to others that help.
fn wander(edit outlook: Outlook, newcomers: [GuestId], goal: Goal) {
  claim only_moves(newcomers, old outlook.seating, outlook.seating)
  claim seats_the_same_guests(old outlook.seating, outlook.seating)
  claim outlook.carries_on_from(old outlook)

  var rng = random.new(1), swap_count = 0
  for tries in 0..max_tries {
    invariant only_moves(newcomers, old outlook.seating, outlook.seating)
    invariant seats_the_same_guests(old outlook.seating, outlook.seating)
    invariant outlook.carries_on_from(old outlook)

    if swap_count == max_swaps { break }
    if tries % 100 == 0 and newcomers.all(it => outlook.is_well_placed(it, goal)) { break }
    (first, second) = (newcomers[rng.below(newcomers.size)], newcomers[rng.below(newcomers.size)])
    from = outlook.seating.seat_of(first)?.table_id else continue
    to = outlook.seating.seat_of(second) else continue
    if from != to.table_id
        and outlook.saving_above(just_below_nothing, goal, first, from, second, to.table_id)
          is not none {
      outlook.move(first, to)
      swap_count += 1
    }
  }
}
