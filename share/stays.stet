// A stay is a guest who isn't pinned being at the same table, in any seat, for two courses that
// are served one straight after the other.
part proofs/stays

import ./plan { CourseId, Plan }
import ./reseating { reseated }
import ./seating { GuestId, Seating, TableId }

spec fn stays_after(plan: Plan, position: Int, guest: GuestId) -> Bool {
  0 <= position < plan.courses.size - 1
    and not plan.pins.seats.has(guest)
    and plan.courses[position].seating.table_of(guest) is some(table_id)
    and plan.courses[position + 1].seating.table_of(guest) == table_id
}

spec fn stays_of(plan: Plan, guest: GuestId) -> Int {
  range_list(0, plan.courses.size).count(position => stays_after(plan, position, guest))
}

// The dinner's stays, if the course had this seating.
pub spec fn stays_with(plan: Plan, course_id: CourseId, seating: Seating) -> Int {
  opaque

  plan.guests.keys().sum(guest => stays_of(reseated(plan, course_id, seating), guest))
}

// How many stays a guest makes by being at a table for this course.
pub spec fn stays_made(plan: Plan, course_id: CourseId, guest: GuestId, table_id: TableId?) -> Int {
  opaque

  claim result >= 0

  at = plan.courses.find_where(it => it.id == course_id) else return 0
  if table_id is none or plan.pins.seats.has(guest) { return 0 }
  Int(table_in(plan, at - 1, guest) == table_id) + Int(table_in(plan, at + 1, guest) == table_id)
}

spec fn would_stay(plan: Plan, position: Int, guest: GuestId, table_id: TableId) -> Bool {
  not plan.pins.seats.has(guest) and any other in 0..plan.courses.size {
    (other == position - 1 or other == position + 1)
      and plan.courses[other].seating.seats.get(guest)?.table_id == table_id
  }
}

// The tables at which a guest would stay if they sat there for this course. One that they have
// both before and after it would make two stays, and is listed twice.
pub fn tables_to_avoid(plan: Plan, course_id: CourseId, guest: GuestId) -> List<TableId> {
  claim if plan.pins.seats.has(guest) { result.is_empty() }
  claim if plan.courses.find_where(it => it.id == course_id) is some(position) {
    every table_id: TableId {
      result.has(table_id) == would_stay(plan, position, guest, table_id)
    }
  }

  claim every table_id: TableId {
    times_listed(result, table_id) == stays_made(plan, course_id, guest, table_id)
  }

  if plan.is_pinned(guest) { return [] }
  at = plan.courses.find_where(it => it.id == course_id) else panic("the course is in the plan")
  var tables = List<TableId>()
  if table_in(plan, at - 1, guest) is some(before) { tables.push(before) }
  if table_in(plan, at + 1, guest) is some(after) { tables.push(after) }
  tables
}

pub fn times_listed(tables: [TableId], table_id: TableId) -> Int {
  tables.count(it => it == table_id)
}

fn table_in(plan: Plan, at: Int, guest: GuestId) -> TableId? {
  course = try plan.courses.get(at)
  course.seating.seat_of(guest)?.table_id
}
