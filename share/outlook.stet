// What one course's host needs to know about the others: whom they've already brought together,
// and where, and so what each move would do to the repeats and the stays.
part proofs/outlook

import ./acquaintances { Acquaintances, met_outside }
import ./plan { Course, CourseId, Plan }
import ./reseating { acquaintances_at, meet_in_another, repeats_with }
import ./seating { GuestId, Seat, Seating, TableId }
import ./stays { stays_made, stays_with, tables_to_avoid, times_listed }
import ./tally { Pair }

// Seating a pair together here adds one repeat if they meet in any other course, however many.
pub type Outlook {
  pub readonly seating: Seating,
  met_elsewhere: Acquaintances,
  known_at: Map<(GuestId, TableId), Int> = Map(),
  to_avoid: Map<GuestId, List<TableId>>,
  // What it was worked out from. Only claims read these.
  pub readonly plan: ProofOnly<Plan>,
  pub readonly course_id: ProofOnly<CourseId>,
}

spec fn Outlook.knows_who_met(self) -> Bool {
  every a: GuestId {
    every b: GuestId {
      @meet_elsewhere(a, b) == meet_in_another(@plan, @course_id, a, b)
    }
  }
}

spec fn Outlook.knows_the_stays(self) -> Bool {
  opaque

  every guest, _ in @plan.guests {
    @to_avoid.get(guest) is some(tables) and every table_id: TableId {
      times_listed(tables, table_id) == stays_made(@plan, @course_id, guest, table_id)
    }
  }
}

// Whether all that it has stored is what a recount would find.
pub spec fn Outlook.is_accurate(self) -> Bool {
  @plan.has_one_course(@course_id)
    and (every guest, _ in @seating.seats { @plan.guests.has(guest) })
    and @knows_who_met()
    and @knows_the_stays()
    and every guest: GuestId {
      every table_id: TableId {
        @known(guest, table_id) == acquaintances_at(@plan, @course_id, @seating, guest, table_id)
      }
    }
}

// How many repeats the dinner would gain if the course had this seating.
pub spec fn Outlook.repeats_gained(self, seating: Seating) -> Int {
  repeats_with(@plan, @course_id, seating) - repeats_with(@plan, @course_id, @seating)
}

pub spec fn Outlook.stays_gained(self, seating: Seating) -> Int {
  stays_with(@plan, @course_id, seating) - stays_with(@plan, @course_id, @seating)
}

pub data Swap { pair: Pair, repeats_saved: Int }

pub type Goal = repeats_alone | repeats_then_stays

pub fn Outlook.new(plan: Plan, course: Course) -> Outlook {
  claim identical(result.seating, course.seating)
  claim identical(result.plan, plan) and result.course_id == course.id
  claim if plan.is_sound_with(course) { result.is_accurate() }
  claim every guest, _ in plan.guests {
    result.to_avoid.get(guest) == tables_to_avoid(plan, course.id, guest)
  }

  to_avoid = Map.of(plan.guests.keys(), id => (id, tables_to_avoid(plan, course.id, id)))
  var outlook = Outlook {
    seating: course.seating,
    met_elsewhere: met_outside(plan, course.id),
    to_avoid,
    plan: proof_only(plan),
    course_id: proof_only(course.id),
  }

  guests = plan.guests.keys()
  spec empty = outlook
  for at, guest in guests {
    invariant identical(outlook, Outlook { ..empty, known_at: outlook.known_at })
    invariant every other: GuestId {
      every table_id: TableId {
        outlook.known(other, table_id) == guests[..at].count(
          it => course.seating.table_of(it) == table_id and empty.meet_elsewhere(it, other)
        )
      }
    }

    outlook.count_in(guest, 1)
  }

  outlook
}

// Adds a guest to their table's counts, or with -1 takes them out.
fn Outlook.count_in(edit self, guest: GuestId, step: Int) {
  claim identical(self, Outlook { ..old self, known_at: @known_at })
  claim every other: GuestId {
    every table_id: TableId {
      @known(other, table_id)
        == (old self).known(other, table_id)
          + if @seating.table_of(guest) == table_id and @meet_elsewhere(guest, other) {
            step
          } else {
            0
          }
    }
  }

  seat = @seating.seat_of(guest) else return
  acquaintances = @met_elsewhere.get(guest) else return
  for acquaintance in acquaintances {
    invariant every other: GuestId {
      every table_id: TableId {
        @known(other, table_id)
          == (old self).known(other, table_id)
            + if seat.table_id == table_id and acquaintances.has(other) and not _rest.has(other) {
              step
            } else {
              0
            }
      }
    }

    @known_at.get_or_insert((acquaintance, seat.table_id), 0) += step
  }
}

// Whether moves have left it about the same course, and as trustworthy as it was.
pub spec fn Outlook.carries_on_from(self, earlier: Outlook) -> Bool {
  identical(@plan, earlier.plan)
    and @course_id == earlier.course_id
    and (if @plan.fits(earlier.seating) { @plan.fits(@seating) })
    and if earlier.is_accurate() { @is_accurate() }
}

pub fn Outlook.move(edit self, guest: GuestId, seat: Seat) {
  claim identical(self, Outlook {
    ..old self,
    seating: (old @seating).with_guest_in(guest, seat),
    known_at: @known_at,
  })

  claim if (old self).is_accurate() and @plan.guests.has(guest) { @is_accurate() }

  displaced = if @seating.seat_of(guest) == seat { none } else { @seating.guest_in(seat) }
  @count_in(guest, -1)
  if displaced is some(other) { @count_in(other, -1) }
  @seating = @seating.with_guest_in(guest, seat)
  @count_in(guest, 1)
  if displaced is some(other) { @count_in(other, 1) }

  prove every other: GuestId {
    every table_id: TableId {
      if (old self).is_accurate() and @plan.guests.has(guest) {
        @known(other, table_id) == acquaintances_at(@plan, @course_id, @seating, other, table_id)
      }
    }
  } by {
    reseating.move_changes_acquaintances(
      @plan,
      @course_id,
      old @seating,
      guest,
      seat,
      other,
      table_id,
    )
  }
}

pub fn Outlook.meet_elsewhere(self, a: GuestId, b: GuestId) -> Bool {
  @met_elsewhere.get(a)?.has(b) else false
}

// How many of the people who are at this table now the guest meets in another course.
pub fn Outlook.known(self, guest: GuestId, table_id: TableId) -> Int {
  @known_at.get((guest, table_id)) else 0
}

// How many stays the guest makes by being at this table.
pub fn Outlook.stays_at(self, guest: GuestId, table_id: TableId) -> Int {
  claim if @knows_the_stays() and @plan.guests.has(guest) {
    result == stays_made(@plan, @course_id, guest, table_id)
  }

  times_listed(@to_avoid[guest], table_id)
}

// How many repeats the dinner would gain if the guest took this seat. It's negative for a good
// move.
pub fn Outlook.effect_of(self, guest: GuestId, seat: Seat) -> Int {
  claim if @is_accurate() and @plan.guests.has(guest) {
    result == @repeats_gained(@seating.with_guest_in(guest, seat))
  } by {
    reseating.move_changes_repeats(@plan, @course_id, @seating, guest, seat)
  }

  from = @seating.seat_of(guest)?.table_id
  @effect_of_trade(guest, from, @seating.guest_in(seat), seat.table_id)
}

fn Outlook.effect_of_trade(
  self,
  guest: GuestId,
  from: TableId?,
  displaced: GuestId?,
  to: TableId,
) -> Int {
  if from == to { return 0 }
  gain = @known(guest, to) - (from.map(left => @known(guest, left)) else 0)
  other = displaced else return gain

  // Each of the two would count the other at their new table, who has just left it.
  each_other = if @meet_elsewhere(guest, other) { 1 } else { 0 }
  other_gain = (from.map(left => @known(other, left) - each_other) else 0) - @known(other, to)
  gain - each_other + other_gain
}

// How many stays a guest saves by changing tables. It's negative for a bad move.
pub fn Outlook.stays_saved(self, guest: GuestId, from: TableId, to: TableId) -> Int {
  claim if @is_accurate() and @seating.seats.has(guest) {
    result == stays_made(@plan, @course_id, guest, from) - stays_made(@plan, @course_id, guest, to)
  }

  @stays_at(guest, from) - @stays_at(guest, to)
}

// Whether a guest has neither a repeat nor a stay where they are.
fn Outlook.is_well_placed(self, guest: GuestId) -> Bool {
  claim if @is_accurate() and result { @has_nothing_to_save(guest) }

  @seating.seat_of(guest) is some(seat)
    and @known(guest, seat.table_id) == 0
    and @stays_at(guest, seat.table_id) == 0
}

pub spec fn Outlook.has_no_helpful_swap(self, movable: [GuestId], goal: Goal) -> Bool {
  every a in movable {
    every b in movable { @does_no_more_than(none, goal, a, b) }
  }
}

// The swap between two of these guests that does the most for the goal, if any helps.
pub fn Outlook.best_swap(self, movable: [GuestId], goal: Goal) -> Swap? {
  claim if result is some(swap) {
    movable.has(swap.pair.first) and movable.has(swap.pair.second)
  }

  claim if result is some(swap) { @seating.seats.has(swap.pair.first) }

  claim if @is_accurate() {
    @has_true_figure(result) and every a in movable {
      every b in movable { @does_no_more_than(result, goal, a, b) }
    }
  }

  is_well_placed = movable.map(guest => @is_well_placed(guest))
  var best: Swap? = none, most_saved = (0, 0)
  proof swaps_that_save_nothing(self, goal)
  for at, first in movable {
    invariant if @is_accurate() { @is_best_so_far(best, goal, most_saved) }
    invariant if @is_accurate() {
      every i in 0..at {
        every j in i + 1..movable.size { @saves_at_most(most_saved, goal, movable[i], movable[j]) }
      }
    }

    from = @seating.seat_of(first)?.table_id else continue
    for later in at + 1..movable.size {
      invariant if @is_accurate() { @is_best_so_far(best, goal, most_saved) }
      invariant if @is_accurate() {
        every i in 0..at {
          every j in i + 1..movable.size {
            @saves_at_most(most_saved, goal, movable[i], movable[j])
          }
        }
      }

      invariant if @is_accurate() {
        every j in at + 1..later { @saves_at_most(most_saved, goal, first, movable[j]) }
      }

      if is_well_placed[at] and is_well_placed[later] { continue }  // They have nothing to save.
      second = movable[later]
      to = @seating.seat_of(second)?.table_id else continue
      repeats_saved = -@effect_of_trade(first, from, second, to)
      prove if @is_accurate() { repeats_saved == @repeats_saved_by(first, second) }
      if repeats_saved < most_saved.0 { continue }
      stays_saved = match goal {
        :repeats_alone => 0
        :repeats_then_stays => @stays_saved(first, from, to) + @stays_saved(second, to, from)
      }

      prove if @is_accurate() { stays_saved == @stays_saved_by(goal, first, second) }
      if (repeats_saved, stays_saved) > most_saved {
        most_saved = (repeats_saved, stays_saved)
        best = Swap { pair: Pair { first, second }, repeats_saved }
      }
    }
  }

  best
}

// Whether swapping two guests who aren't pinned would give this seating.
spec fn Outlook.is_one_swap_from(self, other: Seating) -> Bool {
  any a: GuestId {
    any b: GuestId {
      not @plan.pins.seats.has(a)
        and not @plan.pins.seats.has(b)
        and other.is_swap_of(@seating, a, b)
    }
  }
}

spec fn Swap.leads(self, from: Seating, to: Seating) -> Bool {
  to.is_swap_of(from, @pair.first, @pair.second)
}

// Stays only decide between swaps that save as many repeats.
pub fn Outlook.suggestion(self, plan: Plan) -> Swap? {
  claim if result is some(swap) {
    not plan.pins.seats.has(swap.pair.first) and not plan.pins.seats.has(swap.pair.second)
  }

  spec applies = @is_accurate() and identical(plan, @plan)

  // It lowers the dinner's repeats, by just as many as it says.
  claim if applies and result is some(swap) {
    @seating.seats.has(swap.pair.first)
      and @seating.seats.has(swap.pair.second)
      and swap.repeats_saved > 0
      and every after: Seating {
        if swap.leads(@seating, after) { @repeats_gained(after) == -swap.repeats_saved }
      }
  }

  // No other swap saves more. So if there's no suggestion, no swap saves any.
  claim every other: Seating {
    if applies and @is_one_swap_from(other) {
      @repeats_gained(other) >= -(result?.repeats_saved else 0)
    }
  }

  // No swap that saves as many leaves fewer stays.
  claim every after: Seating {
    every other: Seating {
      if applies
          and result is some(swap)
          and swap.leads(@seating, after)
          and @is_one_swap_from(other) {
        @repeats_gained(other) > @repeats_gained(after)
          or @stays_gained(other) >= @stays_gained(after)
      }
    }
  }

  proof swaps_save_what_they_seem_to(self)
  unpinned = plan.guests.keys().filter(guest => not plan.is_pinned(guest))
  best = @best_swap(unpinned, :repeats_then_stays)
  prove every guest, _ in @seating.seats {
    if applies { plan.pins.seats.has(guest) or unpinned.has(guest) }
  }

  prove every other: Seating {
    if applies and @is_one_swap_from(other) { @is_no_better_than(best, other) }
  } by {
    best_beats_any_swap(self, unpinned, best, other)
  }

  if best is some(swap) and swap.repeats_saved > 0 { best } else { none }
}

pub fn Swap.made_in(self, seating: Seating) -> Seating {
  claim if seating.seats.has(@pair.first) { @leads(seating, result) }

  seat = seating.seat_of(@pair.second) else panic("only seated guests are swapped")
  seating.with_guest_in(@pair.first, seat)
}
