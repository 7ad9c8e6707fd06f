// Marking a guest as away for some of the courses, and taking that back.
import calls { Edit }
import server/backend { Staff }
import ../share/plan { Course, CourseId, Plan }
import ../share/seating { GuestId }
import ./access
import ./courses
import ./guests
import ./state { dinner_in, State }

// `change` has all the courses that the guest misses. They wait for a seat in any that it drops.
export mutation set_courses(
  organizer: Staff,
  edit db: State,
  id: Text,
  guest_id: GuestId,
  change: Edit<Set<CourseId>>,
) -> Set<CourseId> {
  claim if succeeds and dinner_in((old db).dinners.row(id), id) is some(was) {
    dinner_in(db.dinners.row(id), id) is some(now)
      and marks_just(guest_id, result, was.plan, now.plan)
      and unseats_only(guest_id, result, was.plan, now.plan)
  }

  var saved = access.to_replan(db, organizer, id)
  missed = change.over(saved.plan.missed_by(guest_id))
  mark(edit saved.plan, guest_id, missed)
  db.save(id, saved)
  missed
}

// Whether the guest is away for these courses and no others, and everyone else is as they were.
spec fn marks_just(guest_id: GuestId, missed: Set<CourseId>, was: Plan, now: Plan) -> Bool {
  now.courses.size == was.courses.size and every at, course in was.courses {
    now.courses[at].id == course.id and every guest: GuestId {
      now.courses[at].away.has(guest)
        == if guest == guest_id { missed.has(course.id) } else { course.away.has(guest) }
    }
  }
}

// The harm to rule out: everyone is where they were, apart from one guest, who has only lost their
// seats in the courses that they miss.
spec fn unseats_only(guest_id: GuestId, missed: Set<CourseId>, was: Plan, now: Plan) -> Bool {
  now.courses.size == was.courses.size and every at, course in was.courses {
    every guest: GuestId {
      now.courses[at].seating.seats.get(guest)
        == if guest == guest_id and missed.has(course.id) {
          none
        } else {
          course.seating.seats.get(guest)
        }
    }
  }
}

fn check_may_miss(plan: Plan, guest_id: GuestId, missed: Set<CourseId>) {
  claim if succeeds and plan.pins.seats.has(guest_id) { missed.is_empty() }

  _ = guests.find(plan, guest_id)
  for course_id in missed { _ = courses.position_of(plan, course_id) }
  if plan.is_pinned(guest_id) and not missed.is_empty() {
    fail calls.invalid("{plan.pinned_notice(guest_id)} Unpin them first.")
  }
}

fn mark(edit plan: Plan, guest_id: GuestId, missed: Set<CourseId>) {
  claim if succeeds { marks_just(guest_id, missed, old plan, plan) }
  claim if succeeds { unseats_only(guest_id, missed, old plan, plan) }
  claim if succeeds { plan.has_courses_of(old plan) }
  claim if succeeds { plan.leaves_all_alone(old plan) }
  claim if succeeds and (old plan).is_sound() { plan.is_sound() }

  check_may_miss(plan, guest_id, missed)
  plan.courses = plan.courses.map(it => marked(it, guest_id, missed.has(it.id)))
}

fn marked(take course: Course, guest_id: GuestId, is_away: Bool) -> Course {
  if is_away {
    course.away.add(guest_id)
    course.seating = course.seating.without(guest_id)
  } else {
    course.away.swap_remove(guest_id)
  }

  course
}
