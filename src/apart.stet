// Keeping two guests from ever sharing a table.
import calls
import server/backend { Staff }
import ../share/plan { Course, CourseId, max_apart, Plan }
import ../share/seating { GuestId, Pair }
import ../share/tally { are_together, share_a_table }
import ./access
import ./guests
import ./hosts
import ./state { dinner_in, State }

// A question brings its own names and pins, since the organizer's screen may not have them yet.
pub data Candidate { key id: GuestId, name: Text, is_pinned: Bool }
pub data SharedCourse { key id: CourseId, name: Text, host_name: Text? }

// Whichever of the two gives way loses their seat in these courses, which are in serving order.
pub data Question { first: Candidate, second: Candidate, courses: List<SharedCourse> }

// `agreed` has the courses in which the organizer was told that `yielding` would lose their seat,
// which at first are none. Unless the two share a table in just those, nothing is saved, and this
// returns the question to ask.
export mutation keep(
  organizer: Staff,
  edit db: State,
  id: Text,
  staying: GuestId,
  yielding: GuestId,
  agreed: List<CourseId>,
) -> Question? {
  spec was = dinner_in((old db).dinners.row(id), id)?.plan
  claim if succeeds and was is some(plan) {
    (result is none) == are_shared_courses(agreed, plan, staying, yielding)
  }

  claim if succeeds and result is some(question) {
    identical(db, old db)
      and was is some(plan)
      and are_shared_courses(question.courses.map(it => it.id), plan, staying, yielding)
  }

  claim if succeeds and result is none and was is some(plan) {
    dinner_in(db.dinners.row(id), id) is some(now)
      and now.plan.are_kept_apart(staying, yielding)
      and unseats_only(yielding, agreed, plan, now.plan)
  }

  var saved = access.to_replan(db, organizer, id)
  if not keep_if_agreed(edit saved.plan, staying, yielding, agreed) {
    return question(saved.plan, hosts.names_by_course(saved, db.names), staying, yielding)
  }

  db.save(id, saved)
  none
}

// Nobody gets their seat back.
export mutation lift(organizer: Staff, edit db: State, id: Text, pair: Pair) {
  var saved = access.to_replan(db, organizer, id)
  release(edit saved.plan, pair)
  db.save(id, saved)
}

// Whether these are all the courses in which two guests share a table, and no others.
spec fn are_shared_courses(ids: [CourseId], plan: Plan, a: GuestId, b: GuestId) -> Bool {
  every id: CourseId {
    ids.has(id)
      == any course in plan.courses { course.id == id and share_a_table(course.seating, a, b) }
  }
}

// The harm to rule out: everyone is where they were, apart from one unpinned guest, who has only
// lost seats that it was agreed they would.
spec fn unseats_only(yielding: GuestId, agreed: [CourseId], was: Plan, now: Plan) -> Bool {
  now.courses.size == was.courses.size and every at in 0..was.courses.size {
    every guest: GuestId {
      to = now.courses[at].seating.seats.get(guest)
      to == was.courses[at].seating.seats.get(guest)
        or (guest == yielding
          and to is none
          and not was.pins.seats.has(guest)
          and agreed.has(was.courses[at].id))
    }
  }
}

fn shared_courses(plan: Plan, a: GuestId, b: GuestId) -> List<Course> {
  plan.courses.filter(course => are_together(course.seating, a, b))
}

fn check_may_keep(plan: Plan, pair: Pair) {
  (first, second) = (guests.find(plan, pair.first), guests.find(plan, pair.second))
  if pair.first == pair.second { fail calls.invalid("Choose two different guests.") }
  if plan.apart.size >= max_apart and not plan.are_kept_apart(pair.first, pair.second) {
    fail calls.invalid("Up to {max_apart} pairs can be kept apart.")
  }

  if are_together(plan.pins, pair.first, pair.second) {
    fail calls.invalid(
      "{first.name} and {second.name} are both pinned at one table. Unpin one of them first."
    )
  }
}

fn keep_if_agreed(
  edit plan: Plan,
  staying: GuestId,
  yielding: GuestId,
  agreed: [CourseId],
) -> Bool {
  claim if succeeds {
    result == are_shared_courses(agreed, old plan, staying, yielding)
  }

  claim if succeeds and result { plan.are_kept_apart(staying, yielding) }
  claim if succeeds and not result { identical(plan, old plan) }
  claim if succeeds { unseats_only(yielding, agreed, old plan, plan) }
  claim if succeeds { plan.has_courses_of(old plan) }
  claim if succeeds { plan.leaves_all_alone(old plan) }
  claim if succeeds and (old plan).is_sound() { plan.is_sound() }

  pair = if Int(staying) < Int(yielding) {
    Pair { first: staying, second: yielding }
  } else {
    Pair { first: yielding, second: staying }
  }

  check_may_keep(plan, pair)
  shared = shared_courses(plan, staying, yielding).map(it => it.id)
  if not (shared.all(it => agreed.has(it)) and agreed.all(it => shared.has(it))) { return false }
  if not shared.is_empty() and plan.is_pinned(yielding) {
    fail calls.invalid("{plan.guest_name(yielding)} is pinned, and can't give way.")
  }

  if not plan.are_kept_apart(staying, yielding) { plan.apart.push(pair) }
  plan.courses = plan.courses.map(it => {
    if are_together(it.seating, staying, yielding) {
      Course { ..it, seating: it.seating.without(yielding) }
    } else {
      it
    }
  })

  true
}

fn question(plan: Plan, host_names: Map<CourseId, Text>, a: GuestId, b: GuestId) -> Question {
  claim are_shared_courses(result.courses.map(it => it.id), plan, a, b)

  Question {
    first: candidate(plan, a),
    second: candidate(plan, b),
    courses: shared_courses(plan, a, b)
      .map(it => SharedCourse { id: it.id, name: it.name, host_name: host_names.get(it.id) }),
  }
}

fn candidate(plan: Plan, id: GuestId) -> Candidate {
  Candidate { id, name: plan.guest_name(id), is_pinned: plan.is_pinned(id) }
}

fn release(edit plan: Plan, pair: Pair) {
  claim identical(plan.courses, old plan.courses)
  claim if (old plan).is_sound() { plan.is_sound() }

  plan.apart.retain(it => not it.is_of(pair.first, pair.second))
}
