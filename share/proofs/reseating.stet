// The steps from one pair's repeats or reunions to the whole dinner's.
part of reseating

// Whether everyone else is at the table where they were.
spec fn only_one_moves(before: Seating, after: Seating, mover: GuestId) -> Bool {
  every other: GuestId {
    other == mover or after.table_of(other) == before.table_of(other)
  }
}

// A guest who moves gains one for each who counts with them at their new table, and loses one for
// each at their old.
proof fn one_move_changes_total(
  plan: Plan,
  course_id: CourseId,
  measure: Measure,
  before: Seating,
  after: Seating,
  mover: GuestId,
) {
  require plan.has_one_course(course_id),
    plan.guests.has(mover),
    only_one_moves(before, after, mover)
  claim total_with(plan, course_id, measure, after) - total_with(plan, course_id, measure, before)
    == true_count_at(plan, course_id, measure, before, mover, after.table_of(mover))
      - true_count_at(plan, course_id, measure, before, mover, before.table_of(mover))

  guests = plan.guests.keys()
  was = reseated(plan, course_id, before)
  now = reseated(plan, course_id, after)
  prove every a in guests {
    every b in guests {
      if a != mover and b != mover {
        pair_total(was, measure, a, b) == pair_total(now, measure, a, b)
      }
    }
  } by {
    course_adds_to_pair(plan, course_id, measure, before, a, b)
    course_adds_to_pair(plan, course_id, measure, after, a, b)
  }

  only_one_guest_differs(was, now, measure, mover)
  counting_is_mutual(plan, course_id, measure, mover, mover)
  course_adds_to_guest(plan, course_id, measure, before, mover)
  course_adds_to_guest(plan, course_id, measure, after, mover)
  one_move_changes_count(
    plan,
    course_id,
    measure,
    before,
    after,
    mover,
    mover,
    after.table_of(mover),
  )
}

proof fn one_move_changes_count(
  plan: Plan,
  course_id: CourseId,
  measure: Measure,
  before: Seating,
  after: Seating,
  mover: GuestId,
  guest: GuestId,
  table_id: TableId?,
) {
  require plan.guests.has(mover), only_one_moves(before, after, mover)
  claim true_count_at(plan, course_id, measure, after, guest, table_id)
      - true_count_at(plan, course_id, measure, before, guest, table_id)
    == if table_id is not none and would_count(plan, course_id, measure, guest, mover) {
      Int(after.table_of(mover) == table_id) - Int(before.table_of(mover) == table_id)
    } else {
      0
    }

  guests = plan.guests.keys()
  if guests.find(mover) is some(at) {
    count_differs_at(
      guests,
      at,
      other => table_id is not none
        and after.table_of(other) == table_id
        and would_count(plan, course_id, measure, guest, other),
      other => table_id is not none
        and before.table_of(other) == table_id
        and would_count(plan, course_id, measure, guest, other),
    )
  }
}

pub proof fn trade_changes_total(
  plan: Plan,
  course_id: CourseId,
  measure: Measure,
  before: Seating,
  after: Seating,
  a: GuestId,
  b: GuestId,
) {
  spec from = before.table_of(a)
  spec to = before.table_of(b)

  require plan.has_one_course(course_id), plan.guests.has(a), plan.guests.has(b)
  require after.table_of(a) == to, after.table_of(b) == from
  require every other: GuestId {
    other == a or other == b or after.seats.get(other) == before.seats.get(other)
  }

  claim total_with(plan, course_id, measure, after) - total_with(plan, course_id, measure, before)
    == trade_effect(plan, course_id, measure, before, a, b)

  if from == to {
    one_move_changes_total(plan, course_id, measure, before, after, a)
  } else {
    // First b gets up, then a moves, and then b sits down.
    risen = without(before, b)
    moved = without(after, b)
    one_move_changes_total(plan, course_id, measure, before, risen, b)
    one_move_changes_total(plan, course_id, measure, risen, moved, a)
    one_move_changes_total(plan, course_id, measure, moved, after, b)
    one_move_changes_count(plan, course_id, measure, before, risen, b, a, to)
    one_move_changes_count(plan, course_id, measure, before, risen, b, a, from)
    one_move_changes_count(plan, course_id, measure, before, risen, b, b, from)
    one_move_changes_count(plan, course_id, measure, risen, moved, a, b, from)
    counting_is_mutual(plan, course_id, measure, a, b)
    counting_is_mutual(plan, course_id, measure, b, a)
  }
}

spec fn pair_total(plan: Plan, measure: Measure, a: GuestId, b: GuestId) -> Int {
  opaque

  claim result >= 0

  made_by(plan, measure, a, b, tables_shared(plan, a, b))
}

// The repeats or reunions that two guests make by sharing this many tables.
spec fn made_by(plan: Plan, measure: Measure, a: GuestId, b: GuestId, times: Int) -> Int {
  match measure {
    :repeats => max(times - 1, 0)
    :reunions => Int(plan.know_each_other(a, b) and times > 0)
  }
}

spec fn guest_total(plan: Plan, measure: Measure, guest: GuestId) -> Int {
  plan.guests.keys().sum(other => pair_total(plan, measure, guest, other))
}

proof fn total_is_half(plan: Plan, measure: Measure) {
  spec guests = plan.guests.keys()
  claim total_in(plan, measure) == guests.sum(a => guest_total(plan, measure, a)) / 2
  claim guests.sum(a => guest_total(plan, measure, a)) >= 0

  prove every a in guests { guest_total(plan, measure, a) >= 0 }
  if measure is :repeats {
    prove every a in guests { guest_total(plan, measure, a) == repeats_of(plan, a) } by {
      sum_same(
        guests,
        b => pair_total(plan, measure, a, b),
        b => max(tables_shared(plan, a, b) - 1, 0),
      )
    }

    sum_same(guests, a => guest_total(plan, measure, a), a => repeats_of(plan, a))
  } else {
    prove every a in guests { guest_total(plan, measure, a) == reunions_of(plan, a) } by {
      sum_and_count(
        guests,
        b => pair_total(plan, measure, a, b),
        _ => 0,
        b => is_reunion(plan, a, b),
      )
    }

    sum_same(guests, a => guest_total(plan, measure, a), a => reunions_of(plan, a))
  }
}

pub proof fn counting_is_mutual(
  plan: Plan,
  course_id: CourseId,
  measure: Measure,
  a: GuestId,
  b: GuestId,
) {
  claim would_count(plan, course_id, measure, a, b) == would_count(plan, course_id, measure, b, a)
  claim not would_count(plan, course_id, measure, a, a)

  prove meet_in_another(plan, course_id, a, b) == meet_in_another(plan, course_id, b, a)
  prove plan.know_each_other(a, b) == plan.know_each_other(b, a)
}

proof fn pair_total_is_mutual(plan: Plan, measure: Measure, a: GuestId, b: GuestId) {
  claim pair_total(plan, measure, a, b) == pair_total(plan, measure, b, a)
  claim pair_total(plan, measure, a, a) == 0

  prove tables_shared(plan, a, b) == tables_shared(plan, b, a) and tables_shared(plan, a, a) == 0
  prove plan.know_each_other(a, b) == plan.know_each_other(b, a)
}

spec fn shared_elsewhere(plan: Plan, course_id: CourseId, a: GuestId, b: GuestId) -> Int {
  plan.courses.count(it => it.id != course_id and share_a_table(it.seating, a, b))
}

spec fn made_elsewhere(
  plan: Plan,
  course_id: CourseId,
  measure: Measure,
  a: GuestId,
  b: GuestId,
) -> Int {
  opaque

  made_by(plan, measure, a, b, shared_elsewhere(plan, course_id, a, b))
}

proof fn course_adds_to_pair(
  plan: Plan,
  course_id: CourseId,
  measure: Measure,
  seating: Seating,
  a: GuestId,
  b: GuestId,
) {
  require plan.has_one_course(course_id)
  claim pair_total(reseated(plan, course_id, seating), measure, a, b)
    == made_elsewhere(plan, course_id, measure, a, b)
      + Int(share_a_table(seating, a, b) and would_count(plan, course_id, measure, a, b))

  count_reseated(plan.courses, course_id, seating, it => share_a_table(it, a, b))
  prove tables_shared(reseated(plan, course_id, seating), a, b)
    == shared_elsewhere(plan, course_id, a, b) + Int(share_a_table(seating, a, b))
  prove (shared_elsewhere(plan, course_id, a, b) > 0) == meet_in_another(plan, course_id, a, b)
  prove reseated(plan, course_id, seating).know_each_other(a, b) == plan.know_each_other(a, b)
}

proof fn count_reseated(
  courses: [Course],
  course_id: CourseId,
  seating: Seating,
  passes: fn(Seating) -> Bool,
) {
  claim courses
      .map(it => if it.id == course_id { Course { ..it, seating } } else { it })
      .count(it => passes(it.seating))
    == courses.count(it => it.id != course_id and passes(it.seating))
      + if passes(seating) { courses.count(it => it.id == course_id) } else { 0 }
}

proof fn course_adds_to_guest(
  plan: Plan,
  course_id: CourseId,
  measure: Measure,
  seating: Seating,
  guest: GuestId,
) {
  require plan.has_one_course(course_id)
  claim guest_total(reseated(plan, course_id, seating), measure, guest)
    == plan.guests.keys().sum(other => made_elsewhere(plan, course_id, measure, guest, other))
      + true_count_at(plan, course_id, measure, seating, guest, seating.table_of(guest))

  now = reseated(plan, course_id, seating)
  table_id = seating.table_of(guest)
  prove every other in plan.guests.keys() {
    pair_total(now, measure, guest, other)
      == made_elsewhere(plan, course_id, measure, guest, other) + Int(
        table_id is not none
          and seating.table_of(other) == table_id
          and would_count(plan, course_id, measure, guest, other)
      )
  } by {
    course_adds_to_pair(plan, course_id, measure, seating, guest, other)
  }

  sum_and_count(
    plan.guests.keys(),
    other => pair_total(now, measure, guest, other),
    other => made_elsewhere(plan, course_id, measure, guest, other),
    other => table_id is not none
      and seating.table_of(other) == table_id
      and would_count(plan, course_id, measure, guest, other),
  )
}

proof fn sum_and_count(
  guests: [GuestId],
  whole: fn(GuestId) -> Int,
  base: fn(GuestId) -> Int,
  passes: fn(GuestId) -> Bool,
) {
  require every guest in guests { whole(guest) == base(guest) + Int(passes(guest)) }
  claim guests.sum(whole) == guests.sum(base) + guests.count(passes)
}

proof fn only_one_guest_differs(was: Plan, now: Plan, measure: Measure, mover: GuestId) {
  spec guests = was.guests.keys()

  require identical(now.guests, was.guests), was.guests.has(mover)
  require every a in guests {
    every b in guests {
      if a != mover and b != mover {
        pair_total(was, measure, a, b) == pair_total(now, measure, a, b)
      }
    }
  }

  claim total_in(now, measure) - total_in(was, measure)
    == guest_total(now, measure, mover) - guest_total(was, measure, mover)

  if guests.find(mover) is some(at) {
    others = guests.without(at)
    total_is_half(was, measure)
    total_is_half(now, measure)
    total_without(was, measure, at)
    total_without(now, measure, at)
    distinct_without(guests, at, it => it)
    prove every a in others {
      others.sum(b => pair_total(was, measure, a, b))
        == others.sum(b => pair_total(now, measure, a, b))
    } by {
      sum_same(others, b => pair_total(was, measure, a, b), b => pair_total(now, measure, a, b))
    }

    sum_same(
      others,
      a => others.sum(b => pair_total(was, measure, a, b)),
      a => others.sum(b => pair_total(now, measure, a, b)),
    )
    prove guests[at] == mover
    prove guests.sum(a => guest_total(now, measure, a))
      == guests.sum(a => guest_total(was, measure, a))
        + 2 * (guest_total(now, measure, mover) - guest_total(was, measure, mover))
    halves_differ(
      guests.sum(a => guest_total(was, measure, a)),
      guest_total(now, measure, mover) - guest_total(was, measure, mover),
    )
  }
}

proof fn halves_differ(total: Int, gain: Int) {
  require total >= 0, total + 2 * gain >= 0
  claim (total + 2 * gain) / 2 == total / 2 + gain
}

// A dinner's total is one guest's, and those among the others.
proof fn total_without(plan: Plan, measure: Measure, at: Int) {
  spec guests = plan.guests.keys()

  require 0 <= at < guests.size

  spec others = guests.without(at)
  claim guests.sum(a => guest_total(plan, measure, a))
    == 2 * guest_total(plan, measure, guests[at])
      + others.sum(a => others.sum(b => pair_total(plan, measure, a, b)))

  prove every a: GuestId {
    guest_total(plan, measure, a)
      == pair_total(plan, measure, guests[at], a) + others.sum(b => pair_total(plan, measure, a, b))
  } by {
    pair_total_is_mutual(plan, measure, a, guests[at])
    sum_without(guests, at, b => pair_total(plan, measure, a, b))
  }

  pair_total_is_mutual(plan, measure, guests[at], guests[at])
  sum_without(guests, at, a => guest_total(plan, measure, a))
  tally.sums_add(
    others,
    a => guest_total(plan, measure, a),
    a => pair_total(plan, measure, guests[at], a),
    a => others.sum(b => pair_total(plan, measure, a, b)),
  )
}

// Unlike `Seating.without`, this is proved to return, so a lemma can call it.
fn without(seating: Seating, guest: GuestId) -> Seating {
  claim every other: GuestId {
    result.seats.get(other) == if other == guest { none } else { seating.seats.get(other) }
  }

  var seats = copy seating.seats
  seats.swap_remove(guest)
  Seating { seats }
}
