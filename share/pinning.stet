// What a pin would do to the guests who already have seats, so that the organizer can be asked.
import ./plan { Course, CourseId, Plan }
import ./seating { GuestId, Seat, Seating }
import ./tally

// `to` is none if the guest would be left with no seat.
pub data Move { course_id: CourseId, guest_id: GuestId, to: Seat? }

// A question brings its own names, since the organizer's screen may not have them yet.
pub data NamedMove { move: Move, guest_name: Text, seat_name: Text? }
pub data Disturbance { course_name: Text, host_name: Text?, moves: List<NamedMove> }

pub data Question {
  seat: Seat,
  seat_name: Text,
  courses: List<Disturbance>,  // in the order that they're served
  repeats_now: Int,
  repeats_after: Int,
  reunions_now: Int,
  reunions_after: Int,
}

// What agreeing to a question agrees to.
pub fn Question.moves(self) -> List<Move> {
  @courses.flat_map(course => course.moves.map(it => it.move))
}

// Where a pin leaves someone in one course.
pub spec fn seat_after(
  plan: Plan,
  seating: Seating,
  guest_id: GuestId,
  seat: Seat,
  other: GuestId,
) -> Seat? {
  if other == guest_id { return seat }
  had = try seating.seats.get(other)
  if had != seat {
    return if had.table_id == seat.table_id and plan.are_kept_apart(other, guest_id) {
      none
    } else {
      had
    }
  }

  left = try seating.seats.get(guest_id)
  is_kept_from_table = any neighbor: GuestId {
    plan.are_kept_apart(other, neighbor)
      and if neighbor == guest_id {
        seat.table_id == left.table_id
      } else {
        seating.table_of(neighbor) == left.table_id
      }
  }

  if is_kept_from_table { none } else { left }
}

// Whether a guest who has a seat in a course, and isn't pinned, gets another or loses theirs.
spec fn is_move_in(plan: Plan, course: Course, guest_id: GuestId, seat: Seat, move: Move) -> Bool {
  opaque

  had = course.seating.seats.get(move.guest_id) else return false
  gets = seat_after(plan, course.seating, guest_id, seat, move.guest_id)
  move.course_id == course.id
    and not plan.pins.seats.has(move.guest_id)
    and move.to == gets
    and gets != had
}

// Whether these are all the moves that a pin would make, and no others.
pub spec fn are_moves_of(moves: [Move], plan: Plan, guest_id: GuestId, seat: Seat) -> Bool {
  every move: Move {
    moves.has(move) == any course in plan.courses { is_move_in(plan, course, guest_id, seat, move) }
  }
}

pub fn pinned(take plan: Plan, guest_id: GuestId, seat: Seat) -> Plan {
  courses =
    plan.courses.map(it => Course { ..it, seating: with_pin(plan, it.seating, guest_id, seat) })
  Plan { ..plan, pins: plan.pins.with_guest_in(guest_id, seat), courses }
}

// One course, once the guest has the seat and nobody is left with someone they're kept from.
pub fn with_pin(plan: Plan, seating: Seating, guest_id: GuestId, seat: Seat) -> Seating {
  claim every other: GuestId {
    result.seats.get(other) == seat_after(plan, seating, guest_id, seat, other)
  }

  claim if plan.keeps_apart(seating) { plan.keeps_apart(result) }

  traded = seating.with_guest_in(guest_id, seat)
  Seating {
    seats: traded.seats.filter((other, theirs) => {
      if other == guest_id { return true }
      if seating.seat_of(other) == seat {
        return not plan.is_kept_from_table(traded, other, theirs.table_id)
      }

      theirs.table_id != seat.table_id or not plan.are_kept_apart(other, guest_id)
    }),
  }
}

// The guest who is being pinned comes first, then whoever has that seat, and then anyone else.
fn moves_in(plan: Plan, course: Course, guest_id: GuestId, seat: Seat) -> List<Move> {
  claim every move: Move {
    result.has(move) == is_move_in(plan, course, guest_id, seat, move)
  }

  (before, after) = (course.seating, with_pin(plan, course.seating, guest_id, seat))
  before.seats.keys()
    .filter(it => not plan.is_pinned(it) and after.seat_of(it) != before.seat_of(it))
    .sorted_by(it => (it != guest_id, before.seat_of(it) != seat))
    .map(it => Move { course_id: course.id, guest_id: it, to: after.seat_of(it) })
}

fn all_moves(plan: Plan, guest_id: GuestId, seat: Seat) -> List<Move> {
  claim are_moves_of(result, plan, guest_id, seat)

  plan.courses.flat_map(course => moves_in(plan, course, guest_id, seat))
}

// Whether a pin would make just these moves, in any order.
pub fn makes_just(plan: Plan, guest_id: GuestId, seat: Seat, agreed: [Move]) -> Bool {
  claim result == are_moves_of(agreed, plan, guest_id, seat)

  moves = all_moves(plan, guest_id, seat)
  moves.all(move => agreed.has(move)) and agreed.all(move => moves.has(move))
}

pub fn question(
  plan: Plan,
  host_names: Map<CourseId, Text>,
  guest_id: GuestId,
  seat: Seat,
) -> Question {
  claim are_moves_of(result.moves(), plan, guest_id, seat)
  claim result.repeats_now == tally.repeats_in(plan)
  claim result.repeats_after == tally.repeats_in(pinned(plan, guest_id, seat))
  claim result.reunions_now == tally.reunions_in(plan)
  claim result.reunions_after == tally.reunions_in(pinned(plan, guest_id, seat))

  courses = plan.courses.map(course => Disturbance {
    course_name: course.name,
    host_name: host_names.get(course.id),
    moves: moves_in(plan, course, guest_id, seat).map(move => named(plan, move)),
  })

  prove every at in 0..courses.size {
    identical(
      courses[at].moves.map(it => it.move),
      moves_in(plan, plan.courses[at], guest_id, seat),
    )
  }

  proof flat_map_same(
    courses,
    course => course.moves.map(it => it.move),
    plan.courses,
    course => moves_in(plan, course, guest_id, seat),
  )
  proof filter_flat_map(
    courses,
    course => not course.moves.is_empty(),
    course => course.moves.map(it => it.move),
  )

  (now, after) = (tally.of_dinner(plan), tally.of_dinner(pinned(plan, guest_id, seat)))
  Question {
    seat,
    seat_name: plan.seat_name(seat),
    courses: courses.filter(course => not course.moves.is_empty()),
    repeats_now: now.repeats,
    repeats_after: after.repeats,
    reunions_now: now.reunions,
    reunions_after: after.reunions,
  }
}

fn named(plan: Plan, move: Move) -> NamedMove {
  NamedMove {
    move,
    guest_name: plan.guest_name(move.guest_id),
    seat_name: move.to.map(it => plan.seat_name(it)),
  }
}
