// A stay is a guest who isn't pinned being at the same table, in any seat, for two courses that
// are served one straight after the other.
import ./plan { CourseId, Plan }
import ./seating { GuestId, TableId }

// The tables at which a guest would stay if they sat there for this course. One that they have
// both before and after it would make two stays, and is listed twice.
pub fn tables_to_avoid(plan: Plan, course_id: CourseId, guest: GuestId) -> List<TableId> {
  claim if plan.pins.seats.has(guest) { result.is_empty() }

  if plan.is_pinned(guest) { return [] }
  at = plan.courses.find_where(it => it.id == course_id) else panic("the course is in the plan")
  var tables = List<TableId>()
  if table_in(plan, at - 1, guest) is some(before) { tables.push(before) }
  if table_in(plan, at + 1, guest) is some(after) { tables.push(after) }
  tables
}

fn table_in(plan: Plan, at: Int, guest: GuestId) -> TableId? {
  course = try plan.courses.get(at)
  course.seating.seat_of(guest)?.table_id
}
