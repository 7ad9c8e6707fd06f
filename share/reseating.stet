// What reseating one course does to the whole dinner's repeats and reunions. Nothing here runs.
// It's why an Outlook can judge a move by looking at two tables, and needn't count the dinner
// again.
part proofs/reseating

import ./plan { Course, CourseId, Plan }
import ./seating { GuestId, Seat, Seating, TableId }
import ./tally {
  is_reunion, Measure, repeats_in, repeats_of, reunions_in, reunions_of, share_a_table,
  tables_shared,
}

pub spec fn reseated(plan: Plan, course_id: CourseId, seating: Seating) -> Plan {
  Plan {
    ..plan,
    courses: plan.courses.map(it => if it.id == course_id { Course { ..it, seating } } else { it }),
  }
}

pub spec fn total_in(plan: Plan, measure: Measure) -> Int {
  match measure {
    :repeats => repeats_in(plan)
    :reunions => reunions_in(plan)
  }
}

// The dinner's repeats or reunions, if the course had this seating.
pub spec fn total_with(plan: Plan, course_id: CourseId, measure: Measure, seating: Seating) -> Int {
  opaque

  total_in(reseated(plan, course_id, seating), measure)
}

pub spec fn meet_in_another(plan: Plan, course_id: CourseId, a: GuestId, b: GuestId) -> Bool {
  any other in plan.courses { other.id != course_id and share_a_table(other.seating, a, b) }
}

// Whether two guests would add one by sharing a table in this course. A pair who meet in another
// are a reunion already, if they're one at all.
pub spec fn would_count(
  plan: Plan,
  course_id: CourseId,
  measure: Measure,
  a: GuestId,
  b: GuestId,
) -> Bool {
  opaque

  match measure {
    :repeats => meet_in_another(plan, course_id, a, b)
    :reunions => plan.know_each_other(a, b) and not meet_in_another(plan, course_id, a, b)
  }
}

// How many of the people at a table would count with the guest.
pub spec fn true_count_at(
  plan: Plan,
  course_id: CourseId,
  measure: Measure,
  seating: Seating,
  guest: GuestId,
  table_id: TableId?,
) -> Int {
  opaque

  claim result >= 0
  claim if table_id is none { result == 0 }

  plan.guests.keys().count(other => {
    table_id is not none
      and seating.table_of(other) == table_id
      and would_count(plan, course_id, measure, guest, other)
  })
}

// How many a guest adds by taking a seat, going only by who is at the two tables.
pub spec fn local_effect(
  plan: Plan,
  course_id: CourseId,
  measure: Measure,
  seating: Seating,
  guest: GuestId,
  seat: Seat,
) -> Int {
  if seating.guest_in(seat) is some(other) {
    trade_effect(plan, course_id, measure, seating, guest, other)
  } else {
    gain(plan, course_id, measure, seating, guest, seat.table_id)
  }
}

// Two guests who trade tables don't meet at either, so neither counts the other at their new one.
pub spec fn trade_effect(
  plan: Plan,
  course_id: CourseId,
  measure: Measure,
  seating: Seating,
  a: GuestId,
  b: GuestId,
) -> Int {
  (from, to) = (seating.table_of(a), seating.table_of(b))
  if from == to { return 0 }
  each_other = if would_count(plan, course_id, measure, a, b) {
    Int(from is not none) + Int(to is not none)
  } else {
    0
  }

  gain(plan, course_id, measure, seating, a, to)
    + gain(plan, course_id, measure, seating, b, from)
    - each_other
}

spec fn gain(
  plan: Plan,
  course_id: CourseId,
  measure: Measure,
  seating: Seating,
  guest: GuestId,
  to: TableId?,
) -> Int {
  true_count_at(plan, course_id, measure, seating, guest, to)
    - true_count_at(plan, course_id, measure, seating, guest, seating.table_of(guest))
}

pub proof fn move_changes_total(
  plan: Plan,
  course_id: CourseId,
  measure: Measure,
  before: Seating,
  guest: GuestId,
  seat: Seat,
) {
  require plan.has_one_course(course_id),
    plan.guests.has(guest),
    every other, _ in before.seats { plan.guests.has(other) }

  spec after = before.with_guest_in(guest, seat)
  claim total_with(plan, course_id, measure, after) - total_with(plan, course_id, measure, before)
    == local_effect(plan, course_id, measure, before, guest, seat)

  if before.guest_in(seat) is some(displaced) {
    trade_changes_total(plan, course_id, measure, before, after, guest, displaced)
  } else {
    one_move_changes_total(plan, course_id, measure, before, after, guest)
  }
}

// 1 if someone who counts with the guest comes to the table, and -1 if they leave it.
spec fn arrival(
  plan: Plan,
  course_id: CourseId,
  measure: Measure,
  before: Seating,
  after: Seating,
  mover: GuestId,
  guest: GuestId,
  table_id: TableId,
) -> Int {
  if would_count(plan, course_id, measure, mover, guest) {
    Int(after.table_of(mover) == table_id) - Int(before.table_of(mover) == table_id)
  } else {
    0
  }
}

pub proof fn move_changes_count(
  plan: Plan,
  course_id: CourseId,
  measure: Measure,
  before: Seating,
  mover: GuestId,
  seat: Seat,
  guest: GuestId,
  table_id: TableId,
) {
  require plan.guests.has(mover), every other, _ in before.seats { plan.guests.has(other) }

  spec after = before.with_guest_in(mover, seat)
  claim true_count_at(plan, course_id, measure, after, guest, table_id)
    == true_count_at(plan, course_id, measure, before, guest, table_id)
      + arrival(plan, course_id, measure, before, after, mover, guest, table_id)
      + if before.guest_in(seat) is some(displaced) and displaced != mover {
        arrival(plan, course_id, measure, before, after, displaced, guest, table_id)
      } else {
        0
      }

  counting_is_mutual(plan, course_id, measure, mover, guest)
  if before.guest_in(seat) is some(displaced) and displaced != mover {
    counting_is_mutual(plan, course_id, measure, displaced, guest)
    risen = without(before, displaced)
    moved = without(after, displaced)
    one_move_changes_count(plan, course_id, measure, before, risen, displaced, guest, table_id)
    one_move_changes_count(plan, course_id, measure, risen, moved, mover, guest, table_id)
    one_move_changes_count(plan, course_id, measure, moved, after, displaced, guest, table_id)
  } else {
    one_move_changes_count(plan, course_id, measure, before, after, mover, guest, table_id)
  }
}
