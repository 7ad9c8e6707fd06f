// What the search for the best swap knows as it goes, and why that's true of the whole dinner.
part of outlook

spec fn Outlook.repeats_saved_by(self, a: GuestId, b: GuestId) -> Int {
  opaque

  -reseating.trade_effect(@plan, @course_id, @seating, a, b)
}

// Only the stays that count towards the goal.
spec fn Outlook.stays_saved_by(self, goal: Goal, a: GuestId, b: GuestId) -> Int {
  opaque

  if goal is :repeats_alone { return 0 }
  (from, to) = (@seating.table_of(a), @seating.table_of(b))
  stays_made(@plan, @course_id, a, from)
    - stays_made(@plan, @course_id, a, to)
    + stays_made(@plan, @course_id, b, to)
    - stays_made(@plan, @course_id, b, from)
}

spec fn Outlook.has_nothing_to_save(self, guest: GuestId) -> Bool {
  opaque

  table_id = @seating.table_of(guest)
  acquaintances_at(@plan, @course_id, @seating, guest, table_id) == 0
    and stays_made(@plan, @course_id, guest, table_id) == 0
}

spec fn Outlook.saves_at_most(self, limit: (Int, Int), goal: Goal, a: GuestId, b: GuestId) -> Bool {
  repeats = @repeats_saved_by(a, b)
  if @seating.seats.has(a) and @seating.seats.has(b) {
    repeats < limit.0 or (repeats == limit.0 and @stays_saved_by(goal, a, b) <= limit.1)
  }
}

spec fn Outlook.does_no_more_than(self, best: Swap?, goal: Goal, a: GuestId, b: GuestId) -> Bool {
  (repeats, most_repeats) = (@repeats_saved_by(a, b), best?.repeats_saved else 0)
  most_stays = if best is some(swap) {
    @stays_saved_by(goal, swap.pair.first, swap.pair.second)
  } else {
    0
  }

  if @seating.seats.has(a) and @seating.seats.has(b) {
    repeats < most_repeats
      or (repeats == most_repeats and @stays_saved_by(goal, a, b) <= most_stays)
  }
}

spec fn Outlook.has_true_figure(self, best: Swap?) -> Bool {
  if best is some(swap) {
    @seating.seats.has(swap.pair.first)
      and @seating.seats.has(swap.pair.second)
      and 0 <= swap.repeats_saved == @repeats_saved_by(swap.pair.first, swap.pair.second)
  }
}

spec fn Outlook.is_best_so_far(self, best: Swap?, goal: Goal, most_saved: (Int, Int)) -> Bool {
  swap = best else return most_saved == (0, 0)
  @has_true_figure(best)
    and most_saved > (0, 0)
    and most_saved.0 == swap.repeats_saved
    and most_saved.1 == @stays_saved_by(goal, swap.pair.first, swap.pair.second)
}

// The search can skip a pair's mirror image, a guest and themselves, and two who are well placed.
proof fn swaps_that_save_nothing(outlook: Outlook, goal: Goal) {
  claim every a: GuestId {
    every b: GuestId {
      outlook.repeats_saved_by(a, b) == outlook.repeats_saved_by(b, a)
        and outlook.stays_saved_by(goal, a, b) == outlook.stays_saved_by(goal, b, a)
    }
  }

  claim every a: GuestId { outlook.saves_at_most((0, 0), goal, a, a) }
  claim every a: GuestId {
    every b: GuestId {
      if outlook.is_accurate()
          and outlook.has_nothing_to_save(a)
          and outlook.has_nothing_to_save(b) {
        outlook.saves_at_most((0, 0), goal, a, b)
      }
    }
  } by {
    acquaintance_is_counted(outlook.plan, outlook.course_id, outlook.seating, a, b)
    acquaintance_is_counted(outlook.plan, outlook.course_id, outlook.seating, b, a)
  }
}

proof fn acquaintance_is_counted(
  plan: Plan,
  course_id: CourseId,
  seating: Seating,
  a: GuestId,
  b: GuestId,
) {
  claim meet_in_another(plan, course_id, a, b) == meet_in_another(plan, course_id, b, a)
  claim if plan.guests.has(b) and seating.seats.has(b) and meet_in_another(plan, course_id, a, b) {
    acquaintances_at(plan, course_id, seating, a, seating.table_of(b)) > 0
  }
}

pub proof fn swaps_save_what_they_seem_to(outlook: Outlook) {
  claim every after: Seating {
    every a: GuestId {
      every b: GuestId {
        if outlook.is_accurate() and after.is_swap_of(outlook.seating, a, b) {
          outlook.repeats_gained(after) == -outlook.repeats_saved_by(a, b)
            and outlook.stays_gained(after) == -outlook.stays_saved_by(:repeats_then_stays, a, b)
        }
      }
    }
  } by {
    reseating.trade_changes_repeats(outlook.plan, outlook.course_id, outlook.seating, after, a, b)
    stays.trade_changes_stays(outlook.plan, outlook.course_id, outlook.seating, after, a, b)
  }
}

spec fn Outlook.is_no_better_than(self, best: Swap?, other: Seating) -> Bool {
  most_repeats = best?.repeats_saved else 0
  most_stays = if best is some(swap) {
    @stays_saved_by(:repeats_then_stays, swap.pair.first, swap.pair.second)
  } else {
    0
  }

  @repeats_gained(other) > -most_repeats
    or (@repeats_gained(other) == -most_repeats and @stays_gained(other) >= -most_stays)
}

proof fn best_beats_any_swap(outlook: Outlook, movable: [GuestId], best: Swap?, other: Seating) {
  require outlook.is_accurate(), outlook.is_one_swap_from(other)
  require every guest, _ in outlook.seating.seats {
    outlook.plan.pins.seats.has(guest) or movable.has(guest)
  }

  require every a in movable {
    every b in movable { outlook.does_no_more_than(best, :repeats_then_stays, a, b) }
  }

  claim outlook.is_no_better_than(best, other)

  prove every a: GuestId {
    every b: GuestId {
      if not outlook.plan.pins.seats.has(a)
          and not outlook.plan.pins.seats.has(b)
          and other.is_swap_of(outlook.seating, a, b) {
        outlook.is_no_better_than(best, other)
      }
    }
  } by {
    swaps_save_what_they_seem_to(outlook)
    prove movable.has(a) and movable.has(b)
    prove outlook.does_no_more_than(best, :repeats_then_stays, a, b)
  }
}
