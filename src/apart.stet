// Keeping two guests from ever sharing a table.
import calls
import server/backend { Staff }
import ../share/plan { Course, CourseId, max_apart, Plan, stays_sound }
import ../share/seating { GuestId, Pair, Seating }
import ../share/tally { are_together, share_a_table }
import ./access
import ./guests
import ./hosts
import ./state { dinner_in, State }

// A question brings its own names and pins, since the organizer's screen may not have them yet.
pub data Candidate { key id: GuestId, name: Text, is_pinned: Bool }
pub data SharedCourse { key id: CourseId, name: Text, host_name: Text? }

// Whichever of the two gives way loses their seat in these courses, which are in serving order.
pub data Question { first: Candidate, second: Candidate, courses: List<SharedCourse> }

// `agreed` has the courses in which the organizer was told that `yielding` would lose their seat,
// which at first are none. Unless the two share a table in just those, nothing is saved, and this
// returns the question to ask.
export mutation keep(
  organizer: Staff,
  edit db: State,
  id: Text,
  staying: GuestId,
  yielding: GuestId,
  agreed: List<CourseId>,
) -> Question? {
  spec was = dinner_in((old db).dinners.row(id), id)?.plan
  claim if succeeds and was is some(plan) {
    (result is none) == are_shared_courses(agreed, plan, staying, yielding)
  }

  claim if succeeds and result is some(question) {
    identical(db, old db)
      and was is some(plan)
      and are_shared_courses(question.courses.map(it => it.id), plan, staying, yielding)
  }

  claim if succeeds and result is none and was is some(plan) {
    dinner_in(db.dinners.row(id), id) is some(now)
      and now.plan.are_kept_apart(staying, yielding)
      and unseats_only(yielding, agreed, plan, now.plan)
  }

  var saved = access.to_replan(db, organizer, id)
  if not keep_if_agreed(edit saved.plan, staying, yielding, agreed) {
    return question(saved.plan, hosts.names_by_course(saved, db.names), staying, yielding)
  }

  db.save(id, saved)
  none
}

// Nobody gets their seat back.
export mutation lift(organizer: Staff, edit db: State, id: Text, pair: Pair) {
  var saved = access.to_replan(db, organizer, id)
  release(edit saved.plan, pair)
  db.save(id, saved)
}

// Whether these are all the courses in which two guests share a table, and no others.
spec fn are_shared_courses(ids: [CourseId], plan: Plan, a: GuestId, b: GuestId) -> Bool {
  every id: CourseId {
    ids.has(id)
      == any course in plan.courses { course.id == id and share_a_table(course.seating, a, b) }
  }
}

// The harm to rule out: everyone is where they were, apart from one unpinned guest, who has only
// lost seats that it was agreed they would.
spec fn unseats_only(yielding: GuestId, agreed: [CourseId], was: Plan, now: Plan) -> Bool {
  now.courses.size == was.courses.size and every at in 0..was.courses.size {
    every guest: GuestId {
      to = now.courses[at].seating.seats.get(guest)
      to == was.courses[at].seating.seats.get(guest)
        or (guest == yielding
          and to is none
          and not was.pins.seats.has(guest)
          and agreed.has(was.courses[at].id))
    }
  }
}

fn shared_courses(plan: Plan, a: GuestId, b: GuestId) -> List<Course> {
  plan.courses.filter(course => are_together(course.seating, a, b))
}

fn check_may_keep(plan: Plan, a: GuestId, b: GuestId) {
  claim if succeeds { a != b and not share_a_table(plan.pins, a, b) }

  (first, second) = (guests.find(plan, a), guests.find(plan, b))
  if a == b { fail calls.invalid("Choose two different guests.") }
  if plan.apart.size >= max_apart and not plan.are_kept_apart(a, b) {
    fail calls.invalid("Up to {max_apart} pairs can be kept apart.")
  }

  if are_together(plan.pins, a, b) {
    fail calls.invalid(
      "{first.name} and {second.name} are both pinned at one table. Unpin one of them first."
    )
  }
}

fn keep_if_agreed(
  edit plan: Plan,
  staying: GuestId,
  yielding: GuestId,
  agreed: [CourseId],
) -> Bool {
  claim if succeeds {
    result == are_shared_courses(agreed, old plan, staying, yielding)
  }

  claim if succeeds and result { plan.are_kept_apart(staying, yielding) }
  claim if succeeds and not result { identical(plan, old plan) }
  claim if succeeds { unseats_only(yielding, agreed, old plan, plan) }
  claim if succeeds { plan.has_courses_of(old plan) }
  claim if succeeds { plan.leaves_all_alone(old plan) }
  claim if succeeds and (old plan).is_sound() { plan.is_sound() }

  check_may_keep(plan, staying, yielding)
  if not share_just(plan, staying, yielding, agreed) { return false }
  if not agreed.is_empty() and plan.is_pinned(yielding) {
    fail calls.invalid("{plan.guest_name(yielding)} is pinned, and can't give way.")
  }

  keep_apart(edit plan, staying, yielding)
  true
}

fn share_just(plan: Plan, a: GuestId, b: GuestId, agreed: [CourseId]) -> Bool {
  claim result == are_shared_courses(agreed, plan, a, b)

  shared = shared_courses(plan, a, b).map(it => it.id)
  prove are_shared_courses(shared, plan, a, b)
  shared.all(it => agreed.has(it)) and agreed.all(it => shared.has(it))
}

fn keep_apart(edit plan: Plan, staying: GuestId, yielding: GuestId) {
  proved require staying != yielding, not share_a_table(plan.pins, staying, yielding)
  proved require not plan.pins.seats.has(yielding)
    or every course in plan.courses { not share_a_table(course.seating, staying, yielding) }
  claim plan.are_kept_apart(staying, yielding)
  claim plan.courses.size == (old plan).courses.size and every at, course in (old plan).courses {
    gives_way(course.seating, plan.courses[at].seating, staying, yielding)
  }

  claim plan.has_courses_of(old plan)
  claim plan.leaves_all_alone(old plan)
  claim if (old plan).is_sound() { plan.is_sound() }

  if not plan.are_kept_apart(staying, yielding) { plan.apart.push(in_order(staying, yielding)) }
  plan.courses = plan.courses.map(it => Course {
    ..it,
    seating: after_giving_way(it.seating, staying, yielding),
  })

  // Only this pair is new, and whoever lost a seat had to. Without these the proof is slow.
  prove every a: GuestId {
    every b: GuestId {
      plan.are_kept_apart(a, b)
        == ((old plan).are_kept_apart(a, b) or in_order(staying, yielding).is_of(a, b))
    }
  }

  prove every at, course in (old plan).courses { plan.forces(course.seating, plan.courses[at]) }
  proof stays_sound(old plan, plan)
}

spec fn gives_way(before: Seating, after: Seating, staying: GuestId, yielding: GuestId) -> Bool {
  every guest: GuestId {
    after.seats.get(guest)
      == if guest == yielding and share_a_table(before, staying, yielding) {
        none
      } else {
        before.seats.get(guest)
      }
  }
}

fn after_giving_way(seating: Seating, staying: GuestId, yielding: GuestId) -> Seating {
  claim gives_way(seating, result, staying, yielding)

  if are_together(seating, staying, yielding) { seating.without(yielding) } else { seating }
}

// Guests' ids go up along the list.
fn in_order(a: GuestId, b: GuestId) -> Pair {
  if Int(a) < Int(b) { Pair { first: a, second: b } } else { Pair { first: b, second: a } }
}

fn question(plan: Plan, host_names: Map<CourseId, Text>, a: GuestId, b: GuestId) -> Question {
  claim are_shared_courses(result.courses.map(it => it.id), plan, a, b)

  Question {
    first: candidate(plan, a),
    second: candidate(plan, b),
    courses: shared_courses(plan, a, b)
      .map(it => SharedCourse { id: it.id, name: it.name, host_name: host_names.get(it.id) }),
  }
}

fn candidate(plan: Plan, id: GuestId) -> Candidate {
  Candidate { id, name: plan.guest_name(id), is_pinned: plan.is_pinned(id) }
}

fn release(edit plan: Plan, pair: Pair) {
  claim identical(plan.courses, old plan.courses)
  claim if (old plan).is_sound() { plan.is_sound() }

  plan.apart.retain(it => not it.is_of(pair.first, pair.second))
}

// For a guest who is struck off.
pub fn forget(edit plan: Plan, guest_id: GuestId) {
  claim identical(plan.courses, old plan.courses)
  claim if (old plan).is_sound() { plan.is_sound() }

  plan.apart.retain(it => it.first != guest_id and it.second != guest_id)
}
