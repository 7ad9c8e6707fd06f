// The steps from one pair's repeats to the whole dinner's.
part of reseating

// Whether everyone else is at the table where they were.
spec fn only_one_moves(before: Seating, after: Seating, mover: GuestId) -> Bool {
  every other: GuestId {
    other == mover or after.table_of(other) == before.table_of(other)
  }
}

// A guest who moves gains a repeat for each acquaintance at their new table, and loses one for each
// at their old.
proof fn one_move_changes_repeats(
  plan: Plan,
  course_id: CourseId,
  before: Seating,
  after: Seating,
  mover: GuestId,
) {
  require plan.has_one_course(course_id),
    plan.guests.has(mover),
    only_one_moves(before, after, mover)
  claim repeats_with(plan, course_id, after) - repeats_with(plan, course_id, before)
    == acquaintances_at(plan, course_id, before, mover, after.table_of(mover))
      - acquaintances_at(plan, course_id, before, mover, before.table_of(mover))

  guests = plan.guests.keys()
  was = reseated(plan, course_id, before)
  now = reseated(plan, course_id, after)
  prove every a in guests {
    every b in guests {
      if a != mover and b != mover { pair_repeats(was, a, b) == pair_repeats(now, a, b) }
    }
  } by {
    course_adds_repeat(plan, course_id, before, a, b)
    course_adds_repeat(plan, course_id, after, a, b)
  }

  only_one_guest_differs(was, now, mover)
  course_adds_repeats(plan, course_id, before, mover)
  course_adds_repeats(plan, course_id, after, mover)
  one_move_changes_acquaintances(
    plan,
    course_id,
    before,
    after,
    mover,
    mover,
    after.table_of(mover),
  )
}

proof fn one_move_changes_acquaintances(
  plan: Plan,
  course_id: CourseId,
  before: Seating,
  after: Seating,
  mover: GuestId,
  guest: GuestId,
  table_id: TableId?,
) {
  require plan.guests.has(mover), only_one_moves(before, after, mover)
  claim acquaintances_at(plan, course_id, after, guest, table_id)
      - acquaintances_at(plan, course_id, before, guest, table_id)
    == if table_id is not none and meet_in_another(plan, course_id, guest, mover) {
      Int(after.table_of(mover) == table_id) - Int(before.table_of(mover) == table_id)
    } else {
      0
    }

  guests = plan.guests.keys()
  if guests.find(mover) is some(at) {
    count_differs_at(
      guests,
      at,
      other => table_id is not none
        and after.table_of(other) == table_id
        and meet_in_another(plan, course_id, guest, other),
      other => table_id is not none
        and before.table_of(other) == table_id
        and meet_in_another(plan, course_id, guest, other),
    )
  }
}

pub proof fn trade_changes_repeats(
  plan: Plan,
  course_id: CourseId,
  before: Seating,
  after: Seating,
  a: GuestId,
  b: GuestId,
) {
  spec from = before.table_of(a)
  spec to = before.table_of(b)

  require plan.has_one_course(course_id), plan.guests.has(a), plan.guests.has(b)
  require after.table_of(a) == to, after.table_of(b) == from
  require every other: GuestId {
    other == a or other == b or after.seats.get(other) == before.seats.get(other)
  }

  claim repeats_with(plan, course_id, after) - repeats_with(plan, course_id, before)
    == trade_effect(plan, course_id, before, a, b)

  if from == to {
    one_move_changes_repeats(plan, course_id, before, after, a)
  } else {
    // First b gets up, then a moves, and then b sits down.
    risen = without(before, b)
    moved = without(after, b)
    one_move_changes_repeats(plan, course_id, before, risen, b)
    one_move_changes_repeats(plan, course_id, risen, moved, a)
    one_move_changes_repeats(plan, course_id, moved, after, b)
    one_move_changes_acquaintances(plan, course_id, before, risen, b, a, to)
    one_move_changes_acquaintances(plan, course_id, before, risen, b, a, from)
    one_move_changes_acquaintances(plan, course_id, before, risen, b, b, from)
    one_move_changes_acquaintances(plan, course_id, risen, moved, a, b, from)
    prove meet_in_another(plan, course_id, a, b) == meet_in_another(plan, course_id, b, a)
  }
}

spec fn pair_repeats(plan: Plan, a: GuestId, b: GuestId) -> Int {
  opaque

  max(tables_shared(plan, a, b) - 1, 0)
}

spec fn shared_elsewhere(plan: Plan, course_id: CourseId, a: GuestId, b: GuestId) -> Int {
  plan.courses.count(it => it.id != course_id and share_a_table(it.seating, a, b))
}

proof fn course_adds_repeat(
  plan: Plan,
  course_id: CourseId,
  seating: Seating,
  a: GuestId,
  b: GuestId,
) {
  require plan.has_one_course(course_id)
  claim pair_repeats(reseated(plan, course_id, seating), a, b)
    == max(shared_elsewhere(plan, course_id, a, b) - 1, 0)
      + Int(share_a_table(seating, a, b) and meet_in_another(plan, course_id, a, b))

  count_reseated(plan.courses, course_id, seating, it => share_a_table(it, a, b))
  prove tables_shared(reseated(plan, course_id, seating), a, b)
    == shared_elsewhere(plan, course_id, a, b) + Int(share_a_table(seating, a, b))
  prove (shared_elsewhere(plan, course_id, a, b) > 0) == meet_in_another(plan, course_id, a, b)
}

proof fn count_reseated(
  courses: [Course],
  course_id: CourseId,
  seating: Seating,
  passes: fn(Seating) -> Bool,
) {
  claim courses
      .map(it => if it.id == course_id { Course { ..it, seating } } else { it })
      .count(it => passes(it.seating))
    == courses.count(it => it.id != course_id and passes(it.seating))
      + if passes(seating) { courses.count(it => it.id == course_id) } else { 0 }
}

proof fn course_adds_repeats(plan: Plan, course_id: CourseId, seating: Seating, guest: GuestId) {
  require plan.has_one_course(course_id)
  claim repeats_of(reseated(plan, course_id, seating), guest)
    == plan.guests.keys().sum(other => max(shared_elsewhere(plan, course_id, guest, other) - 1, 0))
      + acquaintances_at(plan, course_id, seating, guest, seating.table_of(guest))

  now = reseated(plan, course_id, seating)
  table_id = seating.table_of(guest)
  prove every other in plan.guests.keys() {
    max(tables_shared(now, guest, other) - 1, 0)
      == max(shared_elsewhere(plan, course_id, guest, other) - 1, 0) + Int(
        table_id is not none
          and seating.table_of(other) == table_id
          and meet_in_another(plan, course_id, guest, other)
      )
  } by {
    course_adds_repeat(plan, course_id, seating, guest, other)
  }

  sum_and_count(
    plan.guests.keys(),
    other => max(tables_shared(now, guest, other) - 1, 0),
    other => max(shared_elsewhere(plan, course_id, guest, other) - 1, 0),
    other => table_id is not none
      and seating.table_of(other) == table_id
      and meet_in_another(plan, course_id, guest, other),
  )
}

proof fn sum_and_count(
  guests: [GuestId],
  whole: fn(GuestId) -> Int,
  base: fn(GuestId) -> Int,
  passes: fn(GuestId) -> Bool,
) {
  require every guest in guests { whole(guest) == base(guest) + Int(passes(guest)) }
  claim guests.sum(whole) == guests.sum(base) + guests.count(passes)
}

proof fn only_one_guest_differs(was: Plan, now: Plan, mover: GuestId) {
  spec guests = was.guests.keys()

  require identical(now.guests, was.guests), was.guests.has(mover)
  require every a in guests {
    every b in guests {
      if a != mover and b != mover { pair_repeats(was, a, b) == pair_repeats(now, a, b) }
    }
  }

  claim repeats_in(now) - repeats_in(was) == repeats_of(now, mover) - repeats_of(was, mover)

  if guests.find(mover) is some(at) {
    others = guests.without(at)
    repeats_without(was, at)
    repeats_without(now, at)
    distinct_without(guests, at, it => it)
    prove every a in others {
      others.sum(b => pair_repeats(was, a, b)) == others.sum(b => pair_repeats(now, a, b))
    } by {
      sum_same(others, b => pair_repeats(was, a, b), b => pair_repeats(now, a, b))
    }

    sum_same(
      others,
      a => others.sum(b => pair_repeats(was, a, b)),
      a => others.sum(b => pair_repeats(now, a, b)),
    )
    prove guests[at] == mover
    prove guests.sum(a => repeats_of(now, a))
      == guests.sum(a => repeats_of(was, a)) + 2 * (repeats_of(now, mover) - repeats_of(was, mover))
    halves_differ(
      guests.sum(a => repeats_of(was, a)),
      repeats_of(now, mover) - repeats_of(was, mover),
    )
  }
}

proof fn halves_differ(total: Int, gain: Int) {
  require total >= 0, total + 2 * gain >= 0
  claim (total + 2 * gain) / 2 == total / 2 + gain
}

// A dinner's repeats are one guest's, and those among the others.
proof fn repeats_without(plan: Plan, at: Int) {
  spec guests = plan.guests.keys()

  require 0 <= at < guests.size

  spec others = guests.without(at)
  claim guests.sum(a => repeats_of(plan, a))
    == 2 * repeats_of(plan, guests[at]) + others.sum(a => others.sum(b => pair_repeats(plan, a, b)))

  prove every a: GuestId {
    repeats_of(plan, a)
      == pair_repeats(plan, guests[at], a) + others.sum(b => pair_repeats(plan, a, b))
  } by {
    prove tables_shared(plan, a, guests[at]) == tables_shared(plan, guests[at], a)
    sum_same(guests, b => pair_repeats(plan, a, b), b => max(tables_shared(plan, a, b) - 1, 0))
    sum_without(guests, at, b => pair_repeats(plan, a, b))
  }

  prove pair_repeats(plan, guests[at], guests[at]) == 0
  sum_without(guests, at, a => repeats_of(plan, a))
  tally.sums_add(
    others,
    a => repeats_of(plan, a),
    a => pair_repeats(plan, guests[at], a),
    a => others.sum(b => pair_repeats(plan, a, b)),
  )
}

// Unlike `Seating.without`, this is proved to return, so a lemma can call it.
fn without(seating: Seating, guest: GuestId) -> Seating {
  claim every other: GuestId {
    result.seats.get(other) == if other == guest { none } else { seating.seats.get(other) }
  }

  var seats = copy seating.seats
  seats.swap_remove(guest)
  Seating { seats }
}
