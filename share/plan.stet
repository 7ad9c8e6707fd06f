// A dinner's seating plan, and the rules that every plan follows.
import ./seating { GuestId, Pair, Seat, Seating, TableId }
import ./tally { are_together, share_a_table }

pub type CourseId = distinct Int
pub type CircleId = distinct Int

pub const max_tables = 50
pub const max_courses = 8
pub const max_circles = 300
pub const max_apart = 300

// A form shows the message that follows each `where`.
pub type Name = Text
  where not it.is_blank() and it.char_count() <= 60, "Enter a name of up to 60 characters."

pub type Note = Text where it.char_count() <= 200, "Keep the note to 200 characters."
pub type SeatCount = Int where 2 <= it <= 24, "A table has from 2 to 24 seats."

pub data Guest { name: Name, note: Note = "" }
pub data Table { name: Name, seat_count: SeatCount }

pub data Course {
  key id: CourseId,
  name: Name,
  seating: Seating,
  away: Set<GuestId> = Set(),  // the guests who miss it
}

// Whether a seating has none of the guests who are away for this course.
pub fn Course.leaves_out_the_away(self, seating: Seating) -> Bool {
  claim result == every guest: GuestId { not (@away.has(guest) and seating.seats.has(guest)) }

  @away.all(guest => not seating.seats.has(guest))
}

// Two or more guests who all know each other.
pub data Circle { guests: Set<GuestId> }

pub data Plan {
  guests: Map<GuestId, Guest> = Map(),
  tables: Map<TableId, Table> = Map(),
  pins: Seating = Seating {},  // the guests who stay in one seat all evening
  courses: List<Course> = [],  // in the order that they're served
  circles: Map<CircleId, Circle> = Map(),
  // Who shared a table at a dinner that was brought in. Each pair is under just one of the two.
  met_before: Map<GuestId, Set<GuestId>> = Map(),
  apart: List<Pair> = [],  // the guests who never share a table
}

pub fn Plan.course(self, id: CourseId) -> read Course? { @courses.first_where(it => it.id == id) }

pub fn Plan.has_course(self, id: CourseId) -> Bool { @courses.any(it => it.id == id) }

pub spec fn Plan.has_one_course(self, id: CourseId) -> Bool {
  @courses.count(it => it.id == id) == 1
}

// Whether no course has been added or removed, though their order may have changed.
pub spec fn Plan.has_courses_of(self, earlier: Plan) -> Bool {
  opaque

  is_permutation(@courses.map(it => it.id), earlier.courses.map(it => it.id))
}

pub fn Plan.guest_name(self, id: GuestId) -> Text { @guests.get(id)?.name else "A former guest" }
pub fn Plan.table_name(self, id: TableId) -> Text { @tables.get(id)?.name else "A former table" }

pub fn Plan.seat_name(self, seat: Seat) -> Text {
  "{@table_name(seat.table_id)}, seat {seat.number}"
}

// Where a guest is for a course, or none if they're waiting for a seat.
pub fn Plan.whereabouts(self, course: Course, guest: GuestId) -> Text? {
  if course.away.has(guest) { return "Away" }
  course.seating.seat_of(guest).map(it => @seat_name(it))
}

pub fn Plan.pinned_notice(self, guest: GuestId) -> Text {
  "{@guest_name(guest)} is pinned, and keeps one seat all evening."
}

pub fn Plan.is_pinned(self, guest: GuestId) -> Bool { @pins.seats.has(guest) }

pub fn Plan.missed_by(self, guest: GuestId) -> Set<CourseId> {
  Set.of(@courses.filter(it => it.away.has(guest)).map(it => it.id))
}

pub fn Plan.away_notice(self, course: Course, guest: GuestId) -> Text {
  "{@guest_name(guest)} is away for {course.name}, and can't have a seat in it."
}

pub fn Plan.some_know_each_other(self) -> Bool {
  not @circles.is_empty() or not @met_before.is_empty()
}

pub fn Plan.have_met_before(self, a: GuestId, b: GuestId) -> Bool {
  (@met_before.get(a)?.has(b) else false) or (@met_before.get(b)?.has(a) else false)
}

// Guests know each other through a circle, or by having met before, at a dinner that was brought
// in. Meeting at this dinner doesn't count.
pub spec fn Plan.know_each_other(self, a: GuestId, b: GuestId) -> Bool {
  opaque

  a != b
    and @guests.has(a)
    and @guests.has(b)
    and (@have_met_before(a, b)
      or any _, circle in @circles { circle.guests.has(a) and circle.guests.has(b) })
}

pub fn Plan.known_to(self, guest: GuestId) -> Set<GuestId> {
  claim every other: GuestId { result.has(other) == @know_each_other(guest, other) }

  if not @some_know_each_other() or not @guests.has(guest) { return Set() }
  own = @circles.keys().filter(id => @circles[id].guests.has(guest))
  Set.of(@guests.keys().filter(other => {
    other != guest
      and (@have_met_before(guest, other) or own.any(id => @circles[id].guests.has(other)))
  }))
}

// The guests who aren't away for a course.
pub fn Plan.expected_at(self, course: Course) -> List<GuestId> {
  claim every guest: GuestId {
    result.has(guest) == (@guests.has(guest) and not course.away.has(guest))
  }

  @guests.keys().filter(guest => not course.away.has(guest))
}

pub fn Plan.waiting(self, course: Course) -> List<GuestId> {
  claim every guest: GuestId {
    result.has(guest)
      == (@guests.has(guest) and not course.away.has(guest) and not course.seating.seats.has(guest))
  }

  @expected_at(course).filter(guest => not course.seating.seats.has(guest))
}

pub fn Plan.has_seat(self, seat: Seat) -> Bool {
  @tables.get(seat.table_id) is some(found) and 1 <= seat.number <= found.seat_count
}

// Every seat in the room, table by table.
pub fn Plan.seats(self) -> List<Seat> { @tables.keys().flat_map(id => @seats_at(id)) }

pub spec fn Plan.seat_count(self) -> Int {
  @tables.keys().sum(id => @tables.get(id)?.seat_count else 0)
}

pub fn Plan.seats_at(self, table_id: TableId) -> List<Seat> {
  claim every seat: Seat {
    result.has(seat) == (seat.table_id == table_id and @has_seat(seat))
  } by {
    prove if seat.table_id == table_id and @has_seat(seat) { result[seat.number - 1] == seat }
  }

  claim result.all_distinct(it => it)

  List.filled_by(@tables.get(table_id)?.seat_count else 0, at => Seat { table_id, number: at + 1 })
}

// Whether a seating has only this plan's guests, in seats that exist.
pub fn Plan.fits(self, seating: Seating) -> Bool {
  claim result == every guest, seat in seating.seats { @guests.has(guest) and @has_seat(seat) }

  seating.seats.all((guest, seat) => @guests.has(guest) and @has_seat(seat))
}

// Whether a seating has every pinned guest in their pinned seat.
pub fn Plan.keeps_pins(self, seating: Seating) -> Bool {
  claim result == every guest, seat in @pins.seats { seating.seats.get(guest) == seat }

  @pins.seats.all((guest, seat) => seating.seats.get(guest) == seat)
}

pub fn Plan.are_kept_apart(self, a: GuestId, b: GuestId) -> Bool {
  a != b and @apart.any(it => it.is_of(a, b))
}

// Two guests who are kept apart, but whom this seating has at one table.
pub fn Plan.pair_not_kept_apart(self, seating: Seating) -> Pair? {
  claim (result is none) == @keeps_apart(seating)

  @apart.first_where(it => are_together(seating, it.first, it.second))
}

pub fn Plan.keeps_apart(self, seating: Seating) -> Bool {
  claim result == every a: GuestId {
    every b: GuestId { not (@are_kept_apart(a, b) and share_a_table(seating, a, b)) }
  }

  @apart.all(it => not are_together(seating, it.first, it.second))
}

pub fn Plan.apart_notice(self, pair: Pair) -> Text {
  "{@guest_name(pair.first)} and {@guest_name(pair.second)} are kept apart, and can't share a table."
}

// Whether someone who is kept from the guest is at this table.
pub fn Plan.is_kept_from_table(self, seating: Seating, guest: GuestId, table_id: TableId) -> Bool {
  claim result == any other: GuestId {
    @are_kept_apart(guest, other) and seating.table_of(other) == table_id
  }

  @apart.any(it => {
    other = if it.first == guest { it.second } else { it.first }
    other != guest and it.is_of(guest, other) and seating.table_of(other) == table_id
  })
}

pub fn Plan.is_sound(self) -> Bool {
  @fits(@pins)
    and @courses.all(course => @fits(course.seating) and @keeps_pins(course.seating))
    and @keeps_everyone_apart()
    and @courses.all(course => course.leaves_out_the_away(course.seating))
}

// Call this after an edit that changes every course. The prover may give up on `is_sound` as a
// whole there, but can show its parts one at a time, which is what these requirements have it do.
pub proof fn stays_sound(was: Plan, now: Plan) {
  require if was.is_sound() { now.fits(now.pins) }
  require if was.is_sound() { now.keeps_apart(now.pins) }
  require if was.is_sound() {
    every it in now.courses { now.fits(it.seating) }
  }

  require if was.is_sound() {
    every it in now.courses { now.keeps_pins(it.seating) }
  }

  require if was.is_sound() {
    every it in now.courses { now.keeps_apart(it.seating) }
  }

  require if was.is_sound() {
    every it in now.courses { it.leaves_out_the_away(it.seating) }
  }

  claim if was.is_sound() { now.is_sound() }
}

// The pins count too, since each new course starts with them.
pub fn Plan.keeps_everyone_apart(self) -> Bool {
  @keeps_apart(@pins) and @courses.all(course => @keeps_apart(course.seating))
}

// What the page can count on when it's given a plan and one of its courses.
pub spec fn Plan.is_sound_with(self, course: Course) -> Bool {
  @is_sound()
    and @has_one_course(course.id)
    and @fits(course.seating)
    and @keeps_apart(course.seating)
    and course.leaves_out_the_away(course.seating)
}

// Whether this plan differs from an earlier one in nothing but one course's seating.
pub fn Plan.only_reseats(self, earlier: Plan, course_id: CourseId) -> Bool {
  if self != Plan { ..earlier, courses: @courses } { return false }
  if @courses.size != earlier.courses.size { return false }
  at = earlier.courses.find_where(course => course.id == course_id) else return false
  @courses[at] == Course { ..earlier.courses[at], seating: @courses[at].seating }
    and @courses[..at] == earlier.courses[..at]
    and @courses[at + 1..] == earlier.courses[at + 1..]
}

// Whether a course is still seated as it was in an earlier plan, as far as this plan's guests,
// tables, pins and those who are kept apart or away allow. That's true of one that has been added
// or removed since.
pub fn Plan.leaves_alone(self, earlier: Plan, course_id: CourseId) -> Bool {
  if not earlier.has_course(course_id) { return true }
  @courses.all(now => {
    now.id != course_id
      or earlier.courses.any(was => was.id == course_id and @forces(was.seating, now))
  })
}

pub spec fn Plan.leaves_all_alone(self, earlier: Plan) -> Bool {
  opaque

  every course_id: CourseId { @leaves_alone(earlier, course_id) }
}

// Whether each guest who has moved had to, or has no seat because they're away, or because someone
// they're kept from is at the table that they had.
pub fn Plan.forces(self, was: Seating, now: Course) -> Bool {
  @guests.all((guest, _) => {
    now.seating.seats.get(guest) == was.seats.get(guest)
      or @has_to_move(was, guest)
      or (not now.seating.seats.has(guest)
        and (now.away.has(guest)
          or (was.table_of(guest) is some(left) and @is_kept_from_table(now.seating, guest, left))))
  })
}

// Whether a guest is pinned, or their seat has gone or has someone pinned to it.
fn Plan.has_to_move(self, was: Seating, guest: GuestId) -> Bool {
  @pins.seats.has(guest)
    or (was.seats.get(guest) is some(seat)
      and (not @has_seat(seat) or @pins.guest_in(seat) is not none))
}

// An earlier seating of a course, as Undo or Redo brings it back. Neither of two guests who are
// kept apart has the better right to a table, unless they're pinned there.
pub fn Plan.brought_up_to_date(self, course: Course, earlier: Seating) -> Seating {
  claim if @fits(@pins) { @fits(result) and @keeps_pins(result) }
  claim if @fits(@pins) and @keeps_apart(@pins) { @keeps_apart(result) }
  claim if course.leaves_out_the_away(@pins) { course.leaves_out_the_away(result) }
  claim if @refitted(course, earlier) returns fitted {
    every guest: GuestId {
      result.seats.get(guest)
        == if not @pins.seats.has(guest) and any other, _ in fitted.seats {
          @are_kept_apart(guest, other) and share_a_table(fitted, guest, other)
        } {
          none
        } else {
          fitted.seats.get(guest)
        }
    }
  }

  seating = @refitted(course, earlier)
  kept_apart = Seating {
    seats: seating.seats.filter(
      (guest, seat) => @is_pinned(guest) or not @is_kept_from_table(seating, guest, seat.table_id)
    ),
  }

  prove every a: GuestId {
    every b: GuestId {
      if @are_kept_apart(a, b) and share_a_table(kept_apart, a, b) {
        share_a_table(seating, a, b) and @is_pinned(a) and @is_pinned(b)
      }
    }
  }

  kept_apart
}

// An earlier seating, with just the changes that this plan's guests, tables and pins force on it,
// and without those who are away.
fn Plan.refitted(self, course: Course, earlier: Seating) -> Seating {
  claim if @fits(@pins) { @fits(result) and @keeps_pins(result) }
  claim if course.leaves_out_the_away(@pins) { course.leaves_out_the_away(result) }
  claim every guest, _ in @guests {
    result.seats.get(guest) == earlier.seats.get(guest)
      or @has_to_move(earlier, guest)
      or course.away.has(guest)
  }

  var seating = Seating {
    seats: earlier.seats.filter(
      (guest, seat) => @guests.has(guest) and not course.away.has(guest) and @has_seat(seat)
    ),
  }

  pinned = @pins.seats.keys()
  for at, guest in pinned {
    invariant if @fits(@pins) { @fits(seating) }
    invariant if course.leaves_out_the_away(@pins) { course.leaves_out_the_away(seating) }
    invariant every done in pinned[..at] { seating.seats.get(done) == @pins.seats.get(done) }
    invariant every it, _ in @guests {
      seating.seats.get(it) == earlier.seats.get(it)
        or @has_to_move(earlier, it)
        or course.away.has(it)
    }

    seating = seating.with_guest_in(guest, @pins.seats[guest])
  }

  seating
}
