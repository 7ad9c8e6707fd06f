// The organizer's list of courses.
import calls { Edit, Seen }
import server/backend { Staff }
import ../share/plan { Course, CourseId, max_courses, Name, Plan }
import ./access
import ./dinner { Dinner }
import ./names { check_name }
import ./state { State }

export mutation add(organizer: Staff, edit db: State, id: Text, name: Name) {
  var saved = access.to_replan(db, organizer, id)
  append(edit saved, name)
  db.save(id, saved)
}

// A new course starts with just the pinned guests seated.
pub fn append(edit saved: Dinner, name: Name) {
  claim if succeeds and (old saved).has_orderly_courses() { saved.has_orderly_courses() }
  claim if succeeds { saved.plan.leaves_all_alone(old saved.plan) }
  claim if succeeds and (old saved.plan).is_sound() { saved.plan.is_sound() }

  if saved.plan.courses.size >= max_courses {
    fail calls.invalid("A dinner can have up to {max_courses} courses.")
  }

  course_id = CourseId(saved.new_id())
  if saved.plan.has_course(course_id) { panic("an id is never used twice") }
  check_name(saved.plan, :course(course_id), name)
  saved.plan.courses.push(Course { id: course_id, name, seating: saved.plan.pins })
}

export mutation rename(
  organizer: Staff,
  edit db: State,
  id: Text,
  course_id: CourseId,
  change: Edit<Name>,
) -> Name {
  var saved = access.to_replan(db, organizer, id)
  name = change.over(find(saved.plan, course_id).name)
  set_name(edit saved.plan, course_id, name)
  db.save(id, saved)
  name
}

fn set_name(edit plan: Plan, course_id: CourseId, name: Name) {
  claim if succeeds { plan.has_courses_of(old plan) }
  claim if succeeds { plan.leaves_all_alone(old plan) }
  claim if succeeds and (old plan).is_sound() { plan.is_sound() }

  check_name(plan, :course(course_id), name)
  for edit course in plan.courses {
    if course.id == course_id { course.name = name }
  }
}

// Serves a course just before another, or else last.
export mutation reorder(
  organizer: Staff,
  edit db: State,
  id: Text,
  course_id: CourseId,
  before: CourseId?,
) {
  var saved = access.to_replan(db, organizer, id)
  move_before(edit saved.plan, course_id, before)
  db.save(id, saved)
}

fn move_before(edit plan: Plan, course_id: CourseId, before: CourseId?) {
  claim if succeeds { plan.has_courses_of(old plan) }
  claim if succeeds { plan.leaves_all_alone(old plan) }
  claim if succeeds and (old plan).is_sound() { plan.is_sound() }

  moved = plan.courses.remove(position_of(plan, course_id))
  at = if before is some(next) { position_of(plan, next) } else { plan.courses.size }
  plan.courses.insert(at, moved)
}

// `seen` includes the seating, so work that a host has done since isn't thrown away unnoticed.
export mutation remove(organizer: Staff, edit db: State, id: Text, seen: Seen<Course>) {
  var saved = access.to_replan(db, organizer, id)
  course_id = seen.value.id
  seen.check_unchanged(find(saved.plan, course_id))
  take_away(edit saved, course_id)
  db.save(id, saved)
}

fn take_away(edit saved: Dinner, course_id: CourseId) {
  claim if succeeds and (old saved).has_orderly_courses() { saved.has_orderly_courses() }
  claim if succeeds { saved.plan.leaves_all_alone(old saved.plan) }
  claim if (old saved.plan).is_sound() { saved.plan.is_sound() }

  _ = saved.plan.courses.remove(position_of(saved.plan, course_id))
  saved.dismiss_host(course_id)
}

pub fn find(plan: Plan, course_id: CourseId) -> Course {
  plan.courses[position_of(plan, course_id)]
}

pub fn position_of(plan: Plan, course_id: CourseId) -> Int {
  plan.courses.find_where(course => course.id == course_id)
    else fail calls.not_found("That course has been removed.")
}
