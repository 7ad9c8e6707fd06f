// What one course's host needs to know about the others: whom they've already brought together,
// and where, and so what each move would do to the repeats, the reunions and the stays.
part proofs/outlook

import ./pair_sets {
  PairSet, is_pair_in, who_are_kept_apart, who_know_each_other_except, who_meet_in_another_course,
}
import ./ledger { Ledger }
import ./plan { Course, CourseId, Plan }
import ./reseating { true_count_at, total_with, would_count }
import ./seating { GuestId, Pair, Seat, Seating, TableId }
import ./stays { stays_made, stays_with, tables_to_avoid, times_listed }
import ./tally { Measure }

pub type Outlook {
  pub readonly seating: Seating,
  // Seating a pair together here adds one repeat if they meet in any other course, however many.
  pub readonly repeats: Ledger,
  // If they don't, it adds a reunion if they know each other.
  pub readonly reunions: Ledger,
  to_avoid: Map<GuestId, List<TableId>>,
  kept_apart: PairSet,
  // What it was worked out from. Only claims read these.
  pub readonly plan: ProofOnly<Plan>,
  pub readonly course_id: ProofOnly<CourseId>,
}

spec fn Outlook.tracks_the_stays(self) -> Bool {
  opaque

  every guest, _ in @plan.guests {
    @to_avoid.get(guest) is some(tables) and every table_id: TableId {
      times_listed(tables, table_id) == stays_made(@plan, @course_id, guest, table_id)
    }
  }
}

pub spec fn Outlook.tracks_who_is_apart(self) -> Bool {
  opaque

  every a: GuestId {
    every b: GuestId {
      a == b or is_pair_in(@kept_apart, a, b) == @plan.are_kept_apart(a, b)
    }
  }
}

// Whether all that it has stored is what a recount would find.
pub spec fn Outlook.is_accurate(self) -> Bool {
  @plan.has_one_course(@course_id)
    and (every guest, _ in @seating.seats { @plan.guests.has(guest) })
    and @tracks_the_stays()
    and @tracks_who_is_apart()
    and is_true_count(@repeats, @plan, @course_id, :repeats, @seating)
    and is_true_count(@reunions, @plan, @course_id, :reunions, @seating)
}

// How many repeats the dinner would gain if the course had this seating.
pub spec fn Outlook.repeats_gained(self, seating: Seating) -> Int { @gained(:repeats, seating) }

pub spec fn Outlook.reunions_gained(self, seating: Seating) -> Int { @gained(:reunions, seating) }

pub spec fn Outlook.gained(self, measure: Measure, seating: Seating) -> Int {
  total_with(@plan, @course_id, measure, seating) - total_with(@plan, @course_id, measure, @seating)
}

pub spec fn Outlook.stays_gained(self, seating: Seating) -> Int {
  stays_with(@plan, @course_id, seating) - stays_with(@plan, @course_id, @seating)
}

// Whether the course would be better off with one seating than with another. Repeats come first,
// then reunions, and then stays.
pub spec fn is_better(plan: Plan, course_id: CourseId, one: Seating, other: Seating) -> Bool {
  more_repeats =
    total_with(plan, course_id, :repeats, one) - total_with(plan, course_id, :repeats, other)
  more_reunions =
    total_with(plan, course_id, :reunions, one) - total_with(plan, course_id, :reunions, other)
  more_stays = stays_with(plan, course_id, one) - stays_with(plan, course_id, other)
  more_repeats < 0
    or (more_repeats == 0 and (more_reunions < 0 or (more_reunions == 0 and more_stays < 0)))
}

pub data Swap { pair: Pair, repeats_saved: Int, reunions_saved: Int = 0 }

// What a suggestion is offered for.
pub fn Swap.aim(self) -> Measure {
  if @repeats_saved > 0 { :repeats } else { :reunions }
}

pub type Goal = repeats_alone | repeats_then_reunions | all_three

pub fn Outlook.new(plan: Plan, course: Course) -> Outlook {
  claim identical(result.seating, course.seating)
  claim identical(result.plan, plan) and result.course_id == course.id
  claim result.tracks_who_is_apart()
  claim if plan.is_sound_with(course) { result.is_accurate() }
  claim every guest, _ in plan.guests {
    result.to_avoid.get(guest) == tables_to_avoid(plan, course.id, guest)
  }

  guests = plan.guests.keys()
  meeting_elsewhere = who_meet_in_another_course(plan, course.id)
  reunions = Ledger(who_know_each_other_except(plan, meeting_elsewhere), guests, course.seating)
  repeats = Ledger(meeting_elsewhere, guests, course.seating)
  proof if plan.is_sound() {
    new_count_is_true(repeats, plan, course.id, :repeats, course.seating)
    new_count_is_true(reunions, plan, course.id, :reunions, course.seating)
  }

  Outlook {
    seating: course.seating,
    repeats,
    reunions,
    to_avoid: Map.of(guests, id => (id, tables_to_avoid(plan, course.id, id))),
    kept_apart: who_are_kept_apart(plan),
    plan: proof_only(plan),
    course_id: proof_only(course.id),
  }
}

// Whether moves have left it about the same course, and as trustworthy as it was.
pub spec fn Outlook.carries_on_from(self, earlier: Outlook) -> Bool {
  identical(@plan, earlier.plan)
    and @course_id == earlier.course_id
    and (if @plan.fits(earlier.seating) { @plan.fits(@seating) })
    and (if earlier.tracks_who_is_apart() { @tracks_who_is_apart() })
    and (if earlier.tracks_who_is_apart() and @plan.keeps_apart(earlier.seating) {
      @plan.keeps_apart(@seating)
    })
    and if earlier.is_accurate() { @is_accurate() }
}

pub fn Outlook.move(edit self, guest: GuestId, seat: Seat) {
  claim identical(self, Outlook {
    ..old self,
    seating: (old @seating).with_guest_in(guest, seat),
    repeats: @repeats,
    reunions: @reunions,
  })

  claim if (old self).tracks_who_is_apart() { @tracks_who_is_apart() }
  claim if (old self).is_accurate() and @plan.guests.has(guest) { @is_accurate() }

  after = @seating.with_guest_in(guest, seat)
  displaced = if @seating.seat_of(guest) == seat { none } else { @seating.guest_in(seat) }
  @repeats.follow_move(@seating, after, guest, displaced)
  @reunions.follow_move(@seating, after, guest, displaced)
  proof if (old self).is_accurate() and @plan.guests.has(guest) {
    moved_count_is_true(old @repeats, @repeats, @plan, @course_id, :repeats, @seating, guest, seat)
    moved_count_is_true(
      old @reunions,
      @reunions,
      @plan,
      @course_id,
      :reunions,
      @seating,
      guest,
      seat,
    )
  }

  @seating = after
}

// Whether nobody who is kept from the guest is at this table, apart from one who is leaving it.
pub spec fn keeps_apart_at(
  plan: Plan,
  seating: Seating,
  guest: GuestId,
  table_id: TableId?,
  leaver: GuestId?,
) -> Bool {
  opaque

  table_id is none or every other: GuestId {
    not plan.are_kept_apart(guest, other) or other == leaver or seating.table_of(other) != table_id
  }
}

pub fn Outlook.may_join(self, guest: GuestId, table_id: TableId, leaver: GuestId? = none) -> Bool {
  claim if @tracks_who_is_apart() {
    result == keeps_apart_at(@plan, @seating, guest, table_id, leaver)
  }

  others = @kept_apart.get(guest) else return true
  others.all(other => other == guest or other == leaver or @seating.table_of(other) != table_id)
}

// Whether the guest can take this seat, with nobody ending up beside someone they're kept from.
pub fn Outlook.allows(self, guest: GuestId, seat: Seat) -> Bool {
  claim if @tracks_who_is_apart() and @plan.keeps_apart(@seating) {
    result == @plan.keeps_apart(@seating.with_guest_in(guest, seat))
  } by {
    move_keeps_apart(@plan, @seating, guest, seat)
  }

  displaced = @seating.guest_in(seat)
  if not @may_join(guest, seat.table_id, leaver: displaced) { return false }
  other = displaced else return true
  from = @seating.table_of(guest) else return true
  @may_join(other, from, leaver: guest)
}

// How many stays the guest makes by being at this table.
pub fn Outlook.stays_at(self, guest: GuestId, table_id: TableId) -> Int {
  claim if @tracks_the_stays() and @plan.guests.has(guest) {
    result == stays_made(@plan, @course_id, guest, table_id)
  }

  times_listed(@to_avoid[guest], table_id)
}

// How many repeats or reunions the dinner would gain if the guest took this seat. It's negative for
// a good move.
pub fn Outlook.effect_of(self, measure: Measure, guest: GuestId, seat: Seat) -> Int {
  claim if @is_accurate() and @plan.guests.has(guest) {
    result == @gained(measure, @seating.with_guest_in(guest, seat))
  } by {
    reseating.move_changes_total(@plan, @course_id, measure, @seating, guest, seat)
  }

  (from, displaced) = (@seating.seat_of(guest)?.table_id, @seating.guest_in(seat))
  match measure {
    :repeats => @repeats.effect_of_trade(guest, from, displaced, seat.table_id)
    :reunions => @reunions.effect_of_trade(guest, from, displaced, seat.table_id)
  }
}

// How many stays a guest saves by changing tables. It's negative for a bad move.
pub fn Outlook.stays_saved(self, guest: GuestId, from: TableId, to: TableId) -> Int {
  claim if @is_accurate() and @seating.seats.has(guest) {
    result == stays_made(@plan, @course_id, guest, from) - stays_made(@plan, @course_id, guest, to)
  }

  @stays_at(guest, from) - @stays_at(guest, to)
}

// Whether a guest has nothing that the goal cares about to save by leaving where they are.
pub fn Outlook.is_well_placed(self, guest: GuestId, goal: Goal) -> Bool {
  claim if @is_accurate() and result { @has_nothing_to_save(guest, goal) }

  @seating.seat_of(guest) is some(seat)
    and @repeats.count_at(guest, seat.table_id) == 0
    and (goal is :repeats_alone or @reunions.count_at(guest, seat.table_id) == 0)
    and (goal is not :all_three or @stays_at(guest, seat.table_id) == 0)
}

// The repeats, reunions and stays that a swap saves. Of two, the greater is the better.
pub type Saving = (Int, Int, Int)

// What two guests at these tables would save by trading seats, as far as the goal cares, if they
// may trade and that's more than `to_beat`. Most swaps fall short on their repeats alone.
pub fn Outlook.saving_above(
  self,
  to_beat: Saving,
  goal: Goal,
  first: GuestId,
  from: TableId,
  second: GuestId,
  to: TableId,
) -> Saving? {
  claim if result is not none
      and @tracks_who_is_apart()
      and @seating.table_of(first) == from
      and @seating.table_of(second) == to {
    @may_swap(first, second)
  }

  claim if @is_accurate() and @seating.table_of(first) == from and @seating.table_of(second) == to {
    if result is some(saving) {
      saving > to_beat and @is_saving_of(saving, goal, first, second)
    } else {
      @saves_at_most(to_beat, goal, first, second)
    }
  }

  repeats = -@repeats.effect_of_trade(first, from, second, to)
  prove if @is_accurate() and @seating.table_of(first) == from and @seating.table_of(second) == to {
    repeats == @saved_by(:repeats, first, second)
  }

  if repeats < to_beat.0 { return none }
  reunions = if goal is :repeats_alone {
    0
  } else {
    -@reunions.effect_of_trade(first, from, second, to)
  }

  prove if @is_accurate() and @seating.table_of(first) == from and @seating.table_of(second) == to {
    reunions == @reunions_saved_by(goal, first, second)
  }

  stays = if goal is :all_three {
    @stays_saved(first, from, to) + @stays_saved(second, to, from)
  } else {
    0
  }

  prove if @is_accurate() and @seating.table_of(first) == from and @seating.table_of(second) == to {
    stays == @stays_saved_by(goal, first, second)
  }

  if (repeats, reunions, stays) <= to_beat { return none }
  if not @may_join(first, to, leaver: second) or not @may_join(second, from, leaver: first) {
    return none
  }

  (repeats, reunions, stays)
}

pub spec fn Outlook.has_no_helpful_swap(self, movable: [GuestId], goal: Goal) -> Bool {
  every a in movable {
    every b in movable { @does_no_more_than(none, goal, a, b) }
  }
}

// The swap between two of these guests that does the most for the goal, if any helps.
pub fn Outlook.best_swap(self, movable: [GuestId], goal: Goal) -> Swap? {
  claim if result is some(swap) {
    movable.has(swap.pair.first) and movable.has(swap.pair.second)
  }

  claim if result is some(swap) { @seating.seats.has(swap.pair.first) }
  claim if result is some(swap) and @tracks_who_is_apart() {
    @may_swap(swap.pair.first, swap.pair.second)
  }

  claim if @is_accurate() {
    @has_true_figures(result, goal) and every a in movable {
      every b in movable { @does_no_more_than(result, goal, a, b) }
    }
  }

  is_well_placed = movable.map(guest => @is_well_placed(guest, goal))
  var best: Swap? = none, most_saved: Saving = (0, 0, 0)
  proof swaps_that_save_nothing(self, goal)
  for at, first in movable {
    invariant if best is some(swap) and @tracks_who_is_apart() {
      @may_swap(swap.pair.first, swap.pair.second)
    }

    invariant if @is_accurate() { @is_best_so_far(best, goal, most_saved) }
    invariant if @is_accurate() {
      every i in 0..at {
        every j in i + 1..movable.size { @saves_at_most(most_saved, goal, movable[i], movable[j]) }
      }
    }

    from = @seating.seat_of(first)?.table_id else continue
    for later in at + 1..movable.size {
      invariant if best is some(swap) and @tracks_who_is_apart() {
        @may_swap(swap.pair.first, swap.pair.second)
      }

      invariant if @is_accurate() { @is_best_so_far(best, goal, most_saved) }
      invariant if @is_accurate() {
        every i in 0..at {
          every j in i + 1..movable.size {
            @saves_at_most(most_saved, goal, movable[i], movable[j])
          }
        }
      }

      invariant if @is_accurate() {
        every j in at + 1..later { @saves_at_most(most_saved, goal, first, movable[j]) }
      }

      if is_well_placed[at] and is_well_placed[later] { continue }  // They have nothing to save.
      second = movable[later]
      to = @seating.seat_of(second)?.table_id else continue
      saving = @saving_above(most_saved, goal, first, from, second, to) else continue
      most_saved = saving
      best = Swap {
        pair: Pair { first, second },
        repeats_saved: saving.0,
        reunions_saved: saving.1,
      }
    }
  }

  best
}

// Whether swapping two guests who aren't pinned would give this seating, and it keeps guests apart.
spec fn Outlook.is_one_swap_from(self, other: Seating) -> Bool {
  @plan.keeps_apart(other) and any a: GuestId {
    any b: GuestId {
      not @plan.pins.seats.has(a)
        and not @plan.pins.seats.has(b)
        and other.is_swap_of(@seating, a, b)
    }
  }
}

spec fn Swap.leads(self, from: Seating, to: Seating) -> Bool {
  to.is_swap_of(from, @pair.first, @pair.second)
}

// Stays only decide between swaps that save as many repeats and reunions.
pub fn Outlook.suggestion(self, plan: Plan) -> Swap? {
  claim if result is some(swap) {
    not plan.pins.seats.has(swap.pair.first) and not plan.pins.seats.has(swap.pair.second)
  }

  spec applies = @is_accurate() and identical(plan, @plan)

  // It lowers the dinner's repeats, or else its reunions, and changes each by just what it says.
  claim if applies and result is some(swap) {
    @seating.seats.has(swap.pair.first)
      and @seating.seats.has(swap.pair.second)
      and (swap.repeats_saved > 0 or (swap.repeats_saved == 0 and swap.reunions_saved > 0))
      and every after: Seating {
        if swap.leads(@seating, after) {
          @repeats_gained(after) == -swap.repeats_saved
            and @reunions_gained(after) == -swap.reunions_saved
        }
      }
  }

  // It brings together no two guests who are kept apart.
  claim every after: Seating {
    if applies
        and @plan.keeps_apart(@seating)
        and result is some(swap)
        and swap.leads(@seating, after) {
      @plan.keeps_apart(after)
    }
  } by {
    if result is some(swap) {
      swap_keeps_apart(self, after, swap.pair.first, swap.pair.second)
    }
  }

  // If there's no suggestion, no swap saves a repeat, or saves a reunion without adding one.
  claim every other: Seating {
    if applies and result is none and @is_one_swap_from(other) {
      @repeats_gained(other) > 0 or (@repeats_gained(other) == 0 and @reunions_gained(other) >= 0)
    }
  }

  // No other swap is better.
  claim every after: Seating {
    every other: Seating {
      if applies
          and result is some(swap)
          and swap.leads(@seating, after)
          and @is_one_swap_from(other) {
        not is_better(@plan, @course_id, other, after)
      }
    }
  }

  proof swaps_save_what_they_seem_to(self)
  unpinned = plan.guests.keys().filter(guest => not plan.is_pinned(guest))
  best = @best_swap(unpinned, :all_three)
  prove every guest, _ in @seating.seats {
    if applies { plan.pins.seats.has(guest) or unpinned.has(guest) }
  }

  prove every other: Seating {
    if applies and @is_one_swap_from(other) { @is_no_better_than(best, other) }
  } by {
    best_beats_any_swap(self, unpinned, best, other)
  }

  if best is some(swap) and (swap.repeats_saved > 0 or swap.reunions_saved > 0) {
    best
  } else {
    none
  }
}

pub fn Swap.made_in(self, seating: Seating) -> Seating {
  claim if seating.seats.has(@pair.first) { @leads(seating, result) }

  seat = seating.seat_of(@pair.second) else panic("only seated guests are swapped")
  seating.with_guest_in(@pair.first, seat)
}
