// Arranging one course. The page proposes a whole seating, whether it came from a drag, a
// suggestion or Undo, so there's just one check for all of them.
import calls
import server/backend { User }
import ../share/plan { Course, CourseId, Plan }
import ../share/seating { GuestId, max_guests, Seat, Seating }
import ../share/tally { Measure }
import ./access
import ./courses
import ./state { State }

// A seating as the page sends it, before it has been checked.
pub type Seats = Map<GuestId, Seat>
  where it.size <= max_guests, "That's more guests than a dinner can have."

// `seen` is what the page was showing, so a screen that's behind can't undo later changes.
export mutation arrange(
  user: User,
  edit db: State,
  id: Text,
  course_id: CourseId,
  seen: Seats,
  wanted: Seats,
) {
  var saved = access.to_arrange(db, user, id, course_id)
  reseat(edit saved.plan, course_id, seen, wanted)
  db.save(id, saved)
}

// Saves a suggested swap. The other hosts may have moved guests since it was suggested, so the
// dinner is counted afresh. `aim` is what it was offered to save.
export mutation improve(
  user: User,
  edit db: State,
  id: Text,
  course_id: CourseId,
  seen: Seats,
  wanted: Seats,
  aim: Measure = :repeats,
) {
  var saved = access.to_arrange(db, user, id, course_id)
  before = copy saved.plan
  reseat(edit saved.plan, course_id, seen, wanted)
  check_helps(before, saved.plan, aim)
  db.save(id, saved)
}

fn check_helps(before: Plan, after: Plan, aim: Measure) {
  claim if aim is :repeats {
    succeeds == (tally.repeats_in(after) < tally.repeats_in(before))
  }

  claim if aim is :reunions {
    succeeds
      == (tally.repeats_in(after) <= tally.repeats_in(before)
        and tally.reunions_in(after) < tally.reunions_in(before))
  }

  (was, now) = (tally.of_dinner(before), tally.of_dinner(after))
  if aim is :repeats and now.repeats >= was.repeats {
    fail calls.invalid("Another course has changed, and that swap no longer helps.")
  }

  if aim is :reunions and (now.repeats > was.repeats or now.reunions >= was.reunions) {
    fail calls.invalid("The plan has changed, and that swap no longer helps.")
  }
}

fn reseat(edit plan: Plan, course_id: CourseId, seen: Seats, wanted: Seats) {
  claim if succeeds { plan.has_courses_of(old plan) }
  claim if succeeds {
    every other: CourseId { other == course_id or plan.leaves_alone(old plan, other) }
  }

  claim succeeds
    == ((old plan).course(course_id) is some(was)
      and was.seating.seats == seen
      and is_allowed(old plan, wanted)
      and every guest, _ in wanted { not was.away.has(guest) })
  claim if succeeds {
    plan.course(course_id) is some(now) and identical(now.seating.seats, wanted)
  }

  claim if succeeds { plan.only_reseats(old plan, course_id) }
  claim if succeeds and (old plan).is_sound() { plan.is_sound() }

  at = courses.position_of(plan, course_id)

  // This comes first, since a guest who has just gone is often why the course has changed.
  check_none_is_away(plan, plan.courses[at], wanted)
  if plan.courses[at].seating.seats != seen {
    fail calls.invalid("This course has changed since you saw it. Have a look, and try again.")
  }

  plan.courses[at].seating = checked(plan, wanted)
}

fn check_none_is_away(plan: Plan, course: Course, wanted: Seats) {
  claim succeeds == every guest, _ in wanted { not course.away.has(guest) }

  if wanted.keys().first_where(it => course.away.has(it)) is some(guest) {
    fail calls.invalid(plan.away_notice(course, guest))
  }
}

spec fn is_allowed(plan: Plan, wanted: Seats) -> Bool {
  is_real = every guest, seat in wanted {
    plan.guests.has(guest)
      and plan.tables.has(seat.table_id)
      and 1 <= seat.number <= plan.tables[seat.table_id].seat_count
  }

  is_unshared = every a, here in wanted {
    every b, there in wanted { a == b or here != there }
  }

  has_pins = every guest, seat in plan.pins.seats { wanted.get(guest) == seat }
  keeps_apart = every pair in plan.apart {
    pair.first == pair.second
      or not wanted.has(pair.first)
      or wanted.get(pair.first)?.table_id != wanted.get(pair.second)?.table_id
  }

  is_real and is_unshared and has_pins and keeps_apart
}

// The rules would all hold if every seating were refused, so this claims exactly when one isn't.
fn checked(plan: Plan, wanted: Seats) -> Seating {
  claim succeeds == is_allowed(plan, wanted)
  claim if succeeds { identical(result.seats, wanted) }

  proposed = Seating.checked(wanted) else fail calls.invalid("Two guests can't share a seat.")
  if not plan.fits(proposed) {
    fail calls.invalid("A guest or a seat has been removed. Have a look, and try again.")
  }

  for guest, seat in plan.pins.seats {
    if proposed.seat_of(guest) != seat { fail calls.forbidden(plan.pinned_notice(guest)) }
  }

  if plan.pair_not_kept_apart(proposed) is some(pair) {
    fail calls.invalid(plan.apart_notice(pair))
  }

  proposed
}
