// A stay is a guest who isn't pinned being at the same table, in any seat, for two courses that
// are served one straight after the other.
import ./plan { CourseId, Plan }
import ./seating { GuestId, TableId }

spec fn would_stay(plan: Plan, position: Int, guest: GuestId, table_id: TableId) -> Bool {
  not plan.pins.seats.has(guest) and any other in 0..plan.courses.size {
    (other == position - 1 or other == position + 1)
      and plan.courses[other].seating.seats.get(guest)?.table_id == table_id
  }
}

// The tables at which a guest would stay if they sat there for this course. One that they have
// both before and after it would make two stays, and is listed twice.
pub fn tables_to_avoid(plan: Plan, course_id: CourseId, guest: GuestId) -> List<TableId> {
  claim if plan.pins.seats.has(guest) { result.is_empty() }
  claim if plan.courses.find_where(it => it.id == course_id) is some(position) {
    every table_id: TableId {
      result.has(table_id) == would_stay(plan, position, guest, table_id)
    }
  }

  if plan.is_pinned(guest) { return [] }
  at = plan.courses.find_where(it => it.id == course_id) else panic("the course is in the plan")
  var tables = List<TableId>()
  if table_in(plan, at - 1, guest) is some(before) { tables.push(before) }
  if table_in(plan, at + 1, guest) is some(after) { tables.push(after) }
  tables
}

fn table_in(plan: Plan, at: Int, guest: GuestId) -> TableId? {
  course = try plan.courses.get(at)
  course.seating.seat_of(guest)?.table_id
}
