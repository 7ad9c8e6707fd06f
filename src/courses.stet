// The organizer's list of courses.
import calls { Edit, Seen }
import server/backend { Staff }
import ../share/plan { Course, CourseId, max_courses, Name, Plan }
import ./access
import ./dinner { check_name_is_free, Dinner }
import ./state { State }

export mutation add(organizer: Staff, edit db: State, id: Text, name: Name) {
  var saved = access.to_organize(db, organizer, id)
  append(edit saved, name)
  db.save(id, saved)
}

// A new course starts with just the pinned guests seated.
pub fn append(edit saved: Dinner, name: Name) {
  if saved.plan.courses.size >= max_courses {
    fail calls.invalid("A dinner can have up to {max_courses} courses.")
  }

  check_name_is_free(name, saved.plan.courses.map(other => Text(other.name)))
  course_id = CourseId(saved.new_id())
  saved.plan.courses.push(Course { id: course_id, name, seating: saved.plan.pins })
}

export mutation rename(
  organizer: Staff,
  edit db: State,
  id: Text,
  course_id: CourseId,
  change: Edit<Name>,
) -> Name {
  var saved = access.to_organize(db, organizer, id)
  at = position_of(saved.plan, course_id)
  name = change.over(saved.plan.courses[at].name)
  others = saved.plan.courses.filter(other => other.id != course_id)
  check_name_is_free(name, others.map(other => Text(other.name)))
  saved.plan.courses[at].name = name
  db.save(id, saved)
  name
}

// Serves a course just before another, or else last.
export mutation reorder(
  organizer: Staff,
  edit db: State,
  id: Text,
  course_id: CourseId,
  before: CourseId?,
) {
  var saved = access.to_organize(db, organizer, id)
  moved = saved.plan.courses.remove(position_of(saved.plan, course_id))
  at = if before is some(next) { position_of(saved.plan, next) } else { saved.plan.courses.size }
  saved.plan.courses.insert(at, moved)
  db.save(id, saved)
}

// `seen` includes the seating, so work that a host has done since isn't thrown away unnoticed.
export mutation remove(organizer: Staff, edit db: State, id: Text, seen: Seen<Course>) {
  var saved = access.to_organize(db, organizer, id)
  at = position_of(saved.plan, seen.value.id)
  seen.check_unchanged(saved.plan.courses[at])
  _ = saved.plan.courses.remove(at)
  saved.dismiss_host(seen.value.id)
  db.save(id, saved)
}

pub fn position_of(plan: Plan, course_id: CourseId) -> Int {
  plan.courses.find_where(course => course.id == course_id)
    else fail calls.not_found("That course has been removed.")
}
