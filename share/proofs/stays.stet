// Why a swap's effect on the dinner's stays can be told from the two guests alone.
part of stays

pub proof fn trade_changes_stays(
  plan: Plan,
  course_id: CourseId,
  before: Seating,
  after: Seating,
  a: GuestId,
  b: GuestId,
) {
  require plan.has_one_course(course_id), plan.guests.has(a), plan.guests.has(b)
  require after.table_of(a) == before.table_of(b), after.table_of(b) == before.table_of(a)
  require every other: GuestId {
    other == a or other == b or after.table_of(other) == before.table_of(other)
  }

  claim stays_with(plan, course_id, after) - stays_with(plan, course_id, before)
    == stays_made(plan, course_id, a, after.table_of(a))
      - stays_made(plan, course_id, a, before.table_of(a))
      + stays_made(plan, course_id, b, after.table_of(b))
      - stays_made(plan, course_id, b, before.table_of(b))

  was = reseated(plan, course_id, before)
  now = reseated(plan, course_id, after)
  prove every guest: GuestId {
    stays_of(now, guest) - stays_of(was, guest)
      == stays_made(plan, course_id, guest, after.table_of(guest))
        - stays_made(plan, course_id, guest, before.table_of(guest))
  } by {
    reseating_changes_stays(plan, course_id, before, after, guest)
  }

  sums_differ_in_two(
    plan.guests.keys(),
    guest => stays_of(was, guest),
    guest => stays_of(now, guest),
    a,
    b,
  )
}

proof fn sums_differ_in_two(
  guests: [GuestId],
  was: fn(GuestId) -> Int,
  now: fn(GuestId) -> Int,
  a: GuestId,
  b: GuestId,
) {
  require guests.all_distinct(it => it),
    every other in guests { other == a or other == b or was(other) == now(other) }
  claim guests.sum(now) - guests.sum(was)
    == (if guests.has(a) { now(a) - was(a) } else { 0 })
      + (if a != b and guests.has(b) { now(b) - was(b) } else { 0 })

  if guests.size > 0 { sums_differ_in_two(guests[1..], was, now, a, b) }
}

proof fn counts_differ_in_two(size: Int, was: fn(Int) -> Bool, now: fn(Int) -> Bool, at: Int) {
  require size >= 0,
    every other in 0..size { other == at - 1 or other == at or was(other) == now(other) }
  claim range_list(0, size).count(now) - range_list(0, size).count(was)
    == (if 0 <= at - 1 < size { Int(now(at - 1)) - Int(was(at - 1)) } else { 0 })
      + (if 0 <= at < size { Int(now(at)) - Int(was(at)) } else { 0 })

  if size > 0 { counts_differ_in_two(size - 1, was, now, at) }
}

proof fn reseating_changes_stays(
  plan: Plan,
  course_id: CourseId,
  before: Seating,
  after: Seating,
  guest: GuestId,
) {
  require plan.has_one_course(course_id)

  spec was = reseated(plan, course_id, before)
  spec now = reseated(plan, course_id, after)
  claim stays_of(now, guest) - stays_of(was, guest)
    == stays_made(plan, course_id, guest, after.table_of(guest))
      - stays_made(plan, course_id, guest, before.table_of(guest))

  if plan.courses.find_where(it => it.id == course_id) is some(at) {
    prove every other in 0..plan.courses.size { other == at or plan.courses[other].id != course_id }
    counts_differ_in_two(
      plan.courses.size,
      position => stays_after(was, position, guest),
      position => stays_after(now, position, guest),
      at,
    )
    prove Int(stays_after(was, at - 1, guest)) + Int(stays_after(was, at, guest))
      == stays_made(plan, course_id, guest, before.table_of(guest))
    prove Int(stays_after(now, at - 1, guest)) + Int(stays_after(now, at, guest))
      == stays_made(plan, course_id, guest, after.table_of(guest))
  }
}
