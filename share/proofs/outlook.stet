// What the search for the best swap knows as it goes, and why that's true of the whole dinner.
part of outlook

spec fn has_true_pairs(ledger: Ledger, plan: Plan, course_id: CourseId, measure: Measure) -> Bool {
  every a: GuestId {
    every b: GuestId {
      ledger.counts(a, b) == would_count(plan, course_id, measure, a, b)
    }
  }
}

spec fn is_true_count(
  ledger: Ledger,
  plan: Plan,
  course_id: CourseId,
  measure: Measure,
  seating: Seating,
) -> Bool {
  opaque

  has_true_pairs(ledger, plan, course_id, measure) and every guest: GuestId {
    every table_id: TableId {
      ledger.count_at(guest, table_id)
        == true_count_at(plan, course_id, measure, seating, guest, table_id)
    }
  }
}

proof fn new_count_is_true(
  ledger: Ledger,
  plan: Plan,
  course_id: CourseId,
  measure: Measure,
  seating: Seating,
) {
  spec guests = plan.guests.keys()

  require has_true_pairs(ledger, plan, course_id, measure)
  require every other: GuestId {
    every table_id: TableId {
      ledger.count_at(other, table_id)
        == guests.count(it => seating.table_of(it) == table_id and ledger.counts(it, other))
    }
  }

  claim is_true_count(ledger, plan, course_id, measure, seating)

  prove every guest: GuestId {
    every table_id: TableId {
      ledger.count_at(guest, table_id)
        == true_count_at(plan, course_id, measure, seating, guest, table_id)
    }
  } by {
    prove every it in guests {
      ledger.counts(it, guest) == would_count(plan, course_id, measure, guest, it)
    } by {
      reseating.counting_is_mutual(plan, course_id, measure, it, guest)
    }
  }
}

proof fn moved_count_is_true(
  was: Ledger,
  now: Ledger,
  plan: Plan,
  course_id: CourseId,
  measure: Measure,
  before: Seating,
  mover: GuestId,
  seat: Seat,
) {
  spec after = before.with_guest_in(mover, seat)
  spec displaced = if before.seat_of(mover) == seat { none } else { before.guest_in(seat) }

  require plan.guests.has(mover), every other, _ in before.seats { plan.guests.has(other) }
  require is_true_count(was, plan, course_id, measure, before), identical(now.pairs, was.pairs)
  require every guest: GuestId {
    every table_id: TableId {
      now.count_at(guest, table_id)
        == was.count_at(guest, table_id)
          + was.arrival(before, after, mover, guest, table_id)
          + was.arrival(before, after, displaced, guest, table_id)
    }
  }

  claim is_true_count(now, plan, course_id, measure, after)

  prove has_true_pairs(was, plan, course_id, measure)
  prove has_true_pairs(now, plan, course_id, measure)
  prove every guest: GuestId {
    every table_id: TableId {
      now.count_at(guest, table_id)
        == true_count_at(plan, course_id, measure, after, guest, table_id)
    }
  } by {
    reseating.move_changes_count(plan, course_id, measure, before, mover, seat, guest, table_id)
  }
}

pub spec fn Outlook.may_swap(self, a: GuestId, b: GuestId) -> Bool {
  keeps_apart_at(@plan, @seating, a, @seating.table_of(b), b)
    and keeps_apart_at(@plan, @seating, b, @seating.table_of(a), a)
}

pub proof fn swap_keeps_apart(outlook: Outlook, after: Seating, a: GuestId, b: GuestId) {
  require after.is_swap_of(outlook.seating, a, b)
  claim if outlook.plan.keeps_apart(after) { outlook.may_swap(a, b) }
  claim if outlook.plan.keeps_apart(outlook.seating) and outlook.may_swap(a, b) {
    outlook.plan.keeps_apart(after)
  }
}

pub proof fn move_keeps_apart(plan: Plan, before: Seating, guest: GuestId, seat: Seat) {
  require plan.keeps_apart(before)

  spec displaced = before.guest_in(seat)
  claim plan.keeps_apart(before.with_guest_in(guest, seat))
    == (keeps_apart_at(plan, before, guest, seat.table_id, displaced)
      and if displaced is some(other) {
        keeps_apart_at(plan, before, other, before.table_of(guest), guest)
      })
}

spec fn Outlook.saved_by(self, measure: Measure, a: GuestId, b: GuestId) -> Int {
  opaque

  -reseating.trade_effect(@plan, @course_id, measure, @seating, a, b)
}

// This and the next have only those that count towards the goal.
spec fn Outlook.reunions_saved_by(self, goal: Goal, a: GuestId, b: GuestId) -> Int {
  if goal is :repeats_alone { 0 } else { @saved_by(:reunions, a, b) }
}

spec fn Outlook.stays_saved_by(self, goal: Goal, a: GuestId, b: GuestId) -> Int {
  opaque

  if goal is not :all_three { return 0 }
  (from, to) = (@seating.table_of(a), @seating.table_of(b))
  stays_made(@plan, @course_id, a, from)
    - stays_made(@plan, @course_id, a, to)
    + stays_made(@plan, @course_id, b, to)
    - stays_made(@plan, @course_id, b, from)
}

spec fn Outlook.has_nothing_to_save(self, guest: GuestId, goal: Goal) -> Bool {
  opaque

  table_id = @seating.table_of(guest)
  true_count_at(@plan, @course_id, :repeats, @seating, guest, table_id) == 0
    and (goal is :repeats_alone
      or true_count_at(@plan, @course_id, :reunions, @seating, guest, table_id) == 0)
    and (goal is not :all_three or stays_made(@plan, @course_id, guest, table_id) == 0)
}

spec fn Outlook.is_saving_of(self, saving: Saving, goal: Goal, a: GuestId, b: GuestId) -> Bool {
  saving.0 == @saved_by(:repeats, a, b)
    and saving.1 == @reunions_saved_by(goal, a, b)
    and saving.2 == @stays_saved_by(goal, a, b)
}

spec fn Outlook.saves_within(
  self,
  most_repeats: Int,
  most_reunions: Int,
  most_stays: Int,
  goal: Goal,
  a: GuestId,
  b: GuestId,
) -> Bool {
  (repeats, reunions) = (@saved_by(:repeats, a, b), @reunions_saved_by(goal, a, b))
  if @seating.seats.has(a) and @seating.seats.has(b) and @may_swap(a, b) {
    repeats < most_repeats
      or (repeats == most_repeats and reunions < most_reunions)
      or (repeats == most_repeats
        and reunions == most_reunions
        and @stays_saved_by(goal, a, b) <= most_stays)
  }
}

spec fn Outlook.saves_at_most(self, limit: Saving, goal: Goal, a: GuestId, b: GuestId) -> Bool {
  @saves_within(limit.0, limit.1, limit.2, goal, a, b)
}

spec fn Outlook.stays_saved_by_best(self, best: Swap?, goal: Goal) -> Int {
  if best is some(swap) { @stays_saved_by(goal, swap.pair.first, swap.pair.second) } else { 0 }
}

spec fn Outlook.does_no_more_than(self, best: Swap?, goal: Goal, a: GuestId, b: GuestId) -> Bool {
  @saves_within(
    best?.repeats_saved else 0,
    best?.reunions_saved else 0,
    @stays_saved_by_best(best, goal),
    goal,
    a,
    b,
  )
}

spec fn Outlook.has_true_figures(self, best: Swap?, goal: Goal) -> Bool {
  if best is some(swap) {
    @seating.seats.has(swap.pair.first)
      and @seating.seats.has(swap.pair.second)
      and 0 <= swap.repeats_saved == @saved_by(:repeats, swap.pair.first, swap.pair.second)
      and swap.reunions_saved == @reunions_saved_by(goal, swap.pair.first, swap.pair.second)
      and (swap.repeats_saved > 0 or swap.reunions_saved >= 0)
  }
}

spec fn Outlook.is_best_so_far(self, best: Swap?, goal: Goal, most_saved: Saving) -> Bool {
  swap = best else return most_saved == (0, 0, 0)
  @has_true_figures(best, goal)
    and most_saved > (0, 0, 0)
    and @is_saving_of(most_saved, goal, swap.pair.first, swap.pair.second)
}

// The search can skip a pair's mirror image, a guest and themselves, and two who are well placed.
proof fn swaps_that_save_nothing(outlook: Outlook, goal: Goal) {
  claim every a: GuestId {
    every b: GuestId {
      outlook.saved_by(:repeats, a, b) == outlook.saved_by(:repeats, b, a)
        and outlook.saved_by(:reunions, a, b) == outlook.saved_by(:reunions, b, a)
        and outlook.stays_saved_by(goal, a, b) == outlook.stays_saved_by(goal, b, a)
    }
  } by {
    reseating.counting_is_mutual(outlook.plan, outlook.course_id, :repeats, a, b)
    reseating.counting_is_mutual(outlook.plan, outlook.course_id, :reunions, a, b)
  }

  claim every a: GuestId { outlook.saves_at_most((0, 0, 0), goal, a, a) }
  claim every a: GuestId {
    every b: GuestId {
      if outlook.is_accurate()
          and outlook.has_nothing_to_save(a, goal)
          and outlook.has_nothing_to_save(b, goal) {
        outlook.saves_at_most((0, 0, 0), goal, a, b)
      }
    }
  } by {
    nothing_is_saved(outlook, :repeats, a, b)
    if goal is not :repeats_alone { nothing_is_saved(outlook, :reunions, a, b) }
  }
}

proof fn nothing_is_saved(outlook: Outlook, measure: Measure, a: GuestId, b: GuestId) {
  require outlook.is_accurate()
  require true_count_at(
    outlook.plan,
    outlook.course_id,
    measure,
    outlook.seating,
    a,
    outlook.seating.table_of(a),
  ) == 0
  require true_count_at(
    outlook.plan,
    outlook.course_id,
    measure,
    outlook.seating,
    b,
    outlook.seating.table_of(b),
  ) == 0
  claim if outlook.seating.seats.has(a) and outlook.seating.seats.has(b) {
    outlook.saved_by(measure, a, b) <= 0
  }

  neighbor_is_counted(outlook.plan, outlook.course_id, measure, outlook.seating, a, b)
  neighbor_is_counted(outlook.plan, outlook.course_id, measure, outlook.seating, b, a)
  reseating.counting_is_mutual(outlook.plan, outlook.course_id, measure, a, b)
}

proof fn neighbor_is_counted(
  plan: Plan,
  course_id: CourseId,
  measure: Measure,
  seating: Seating,
  a: GuestId,
  b: GuestId,
) {
  claim if plan.guests.has(b)
      and seating.seats.has(b)
      and would_count(plan, course_id, measure, a, b) {
    true_count_at(plan, course_id, measure, seating, a, seating.table_of(b)) > 0
  }
}

pub proof fn swaps_save_what_they_seem_to(outlook: Outlook) {
  claim every after: Seating {
    every a: GuestId {
      every b: GuestId {
        if outlook.is_accurate() and after.is_swap_of(outlook.seating, a, b) {
          outlook.repeats_gained(after) == -outlook.saved_by(:repeats, a, b)
            and outlook.reunions_gained(after) == -outlook.saved_by(:reunions, a, b)
            and outlook.stays_gained(after) == -outlook.stays_saved_by(:all_three, a, b)
        }
      }
    }
  } by {
    reseating.trade_changes_total(
      outlook.plan, outlook.course_id, :repeats, outlook.seating, after, a, b,
    )
    reseating.trade_changes_total(
      outlook.plan, outlook.course_id, :reunions, outlook.seating, after, a, b,
    )
    stays.trade_changes_stays(outlook.plan, outlook.course_id, outlook.seating, after, a, b)
  }
}

spec fn Outlook.is_no_better_than(self, best: Swap?, other: Seating) -> Bool {
  more_repeats = @repeats_gained(other) + (best?.repeats_saved else 0)
  more_reunions = @reunions_gained(other) + (best?.reunions_saved else 0)
  more_stays = @stays_gained(other) + @stays_saved_by_best(best, :all_three)
  more_repeats > 0
    or (more_repeats == 0 and (more_reunions > 0 or (more_reunions == 0 and more_stays >= 0)))
}

proof fn best_beats_any_swap(outlook: Outlook, movable: [GuestId], best: Swap?, other: Seating) {
  require outlook.is_accurate(), outlook.is_one_swap_from(other)
  require every guest, _ in outlook.seating.seats {
    outlook.plan.pins.seats.has(guest) or movable.has(guest)
  }

  require every a in movable {
    every b in movable { outlook.does_no_more_than(best, :all_three, a, b) }
  }

  claim outlook.is_no_better_than(best, other)

  prove every a: GuestId {
    every b: GuestId {
      if not outlook.plan.pins.seats.has(a)
          and not outlook.plan.pins.seats.has(b)
          and other.is_swap_of(outlook.seating, a, b) {
        outlook.is_no_better_than(best, other)
      }
    }
  } by {
    swaps_save_what_they_seem_to(outlook)
    swap_keeps_apart(outlook, other, a, b)
    prove movable.has(a) and movable.has(b)
    prove outlook.does_no_more_than(best, :all_three, a, b)
  }
}
