// What a pin would do to the guests who already have seats, so that the organizer can be asked.
import ./plan { Course, CourseId, Plan }
import ./seating { GuestId, Seat }
import ./tally

// `to` is none if the guest would be left with no seat.
pub data Move { course_id: CourseId, guest_id: GuestId, to: Seat? }

// A question brings its own names, since the organizer's screen may not have them yet.
pub data NamedMove { move: Move, guest_name: Text, seat_name: Text? }
pub data Disturbance { course_name: Text, host_name: Text?, moves: List<NamedMove> }

pub data Question {
  seat: Seat,
  seat_name: Text,
  courses: List<Disturbance>,  // in the order that they're served
  repeats_now: Int,
  repeats_after: Int,
}

// What agreeing to a question agrees to.
pub fn Question.moves(self) -> List<Move> {
  @courses.flat_map(course => course.moves.map(it => it.move))
}

pub fn pinned(take plan: Plan, guest_id: GuestId, seat: Seat) -> Plan {
  Plan {
    ..plan,
    pins: plan.pins.with_guest_in(guest_id, seat),
    courses: plan.courses.map(it => Course {
      ..it,
      seating: it.seating.with_guest_in(guest_id, seat),
    }),
  }
}

// The guest who is being pinned comes first, and then whoever has that seat.
fn moves_in(plan: Plan, course: Course, guest_id: GuestId, seat: Seat) -> List<Move> {
  left = course.seating.seat_of(guest_id)
  var moves = List<Move>()
  if left == seat { return moves }
  if left is not none and not plan.is_pinned(guest_id) {
    moves.push(Move { course_id: course.id, guest_id, to: seat })
  }

  if course.seating.guest_in(seat) is some(displaced) and not plan.is_pinned(displaced) {
    moves.push(Move { course_id: course.id, guest_id: displaced, to: left })
  }

  moves
}

// Whether a pin would make just these moves, in any order.
pub fn makes_just(plan: Plan, guest_id: GuestId, seat: Seat, agreed: [Move]) -> Bool {
  moves = plan.courses.flat_map(course => moves_in(plan, course, guest_id, seat))
  moves.all(move => agreed.has(move)) and agreed.all(move => moves.has(move))
}

pub fn question(
  plan: Plan,
  host_names: Map<CourseId, Text>,
  guest_id: GuestId,
  seat: Seat,
) -> Question {
  courses = plan.courses.map(course => Disturbance {
    course_name: course.name,
    host_name: host_names.get(course.id),
    moves: moves_in(plan, course, guest_id, seat).map(move => named(plan, move)),
  })

  Question {
    seat,
    seat_name: plan.seat_name(seat),
    courses: courses.filter(course => not course.moves.is_empty()),
    repeats_now: tally.of_dinner(plan).repeats,
    repeats_after: tally.of_dinner(pinned(plan, guest_id, seat)).repeats,
  }
}

fn named(plan: Plan, move: Move) -> NamedMove {
  NamedMove {
    move,
    guest_name: plan.guest_name(move.guest_id),
    seat_name: move.to.map(it => plan.seat_name(it)),
  }
}
