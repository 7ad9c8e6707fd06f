// The organizer's list of tables.
import calls { Edit, Seen }
import server/backend { Staff }
import ../share/plan { Course, max_tables, Name, Plan, SeatCount, Table, stays_sound }
import ../share/seating { GuestId, TableId }
import ./access
import ./names { check_name, is_name_taken }
import ./state { State }

pub type TableCount = Int where 1 <= it <= max_tables, "Add from 1 to 50 tables."

export mutation add(
  organizer: Staff,
  edit db: State,
  id: Text,
  count: TableCount,
  seat_count: SeatCount,
) {
  var saved = access.to_replan(db, organizer, id)
  if saved.plan.tables.size + count > max_tables {
    fail calls.invalid("A dinner can have up to {max_tables} tables.")
  }

  spec was = saved
  for _ in 0..count {
    invariant if was.plan.is_sound() { saved.plan.is_sound() }
    invariant identical(saved.plan.courses, was.plan.courses) and identical(saved.hosts, was.hosts)

    (table_id, name) = (TableId(saved.new_id()), unused_name(saved.plan))
    add_one(edit saved.plan, table_id, Table { name, seat_count })
  }

  db.save(id, saved)
}

export mutation update(
  organizer: Staff,
  edit db: State,
  id: Text,
  table_id: TableId,
  change: Edit<Table>,
) -> Table {
  var saved = access.to_replan(db, organizer, id)
  edited = change.over(find(saved.plan, table_id))
  put(edit saved.plan, table_id, edited)
  db.save(id, saved)
  edited
}

export mutation remove(
  organizer: Staff,
  edit db: State,
  id: Text,
  table_id: TableId,
  seen: Seen<Table>,
) {
  var saved = access.to_replan(db, organizer, id)
  seen.check_unchanged(find(saved.plan, table_id))
  take_away(edit saved.plan, table_id)
  db.save(id, saved)
}

fn find(plan: Plan, table_id: TableId) -> Table {
  plan.tables.get(table_id) else fail calls.not_found("That table has been removed.")
}

fn unused_name(plan: Plan) -> Name {
  taken = plan.tables.map((_, other) => Text(other.name))
  var number = plan.tables.size + 1
  while is_name_taken("Table {number}", taken) { number += 1 }
  "Table {number}"
}

fn add_one(edit plan: Plan, table_id: TableId, wanted: Table) {
  claim identical(plan.courses, old plan.courses)
  claim if (old plan).is_sound() { plan.is_sound() }

  if plan.tables.has(table_id) { panic("an id is never used twice") }
  plan.tables[table_id] = wanted
}

fn put(edit plan: Plan, table_id: TableId, wanted: Table) {
  claim if succeeds { plan.has_courses_of(old plan) }
  claim if succeeds { plan.leaves_all_alone(old plan) }
  claim if succeeds and (old plan).is_sound() { plan.is_sound() }

  check_name(plan, :table(table_id), wanted.name)
  clear_seats(edit plan, table_id, wanted.seat_count)
  plan.tables[table_id] = wanted

  proof clearing_is_forced(old plan, plan, table_id, wanted.seat_count)
}

fn take_away(edit plan: Plan, table_id: TableId) {
  claim if succeeds { plan.has_courses_of(old plan) }
  claim if succeeds { plan.leaves_all_alone(old plan) }
  claim if succeeds and (old plan).is_sound() { plan.is_sound() }

  clear_seats(edit plan, table_id, 0)
  plan.tables.retain((other, _) => other != table_id)

  proof clearing_is_forced(old plan, plan, table_id, 0)
  proof stays_sound(old plan, plan)
}

// Empties all but a table's first `kept` seats, in every course. A pin isn't dropped unnoticed.
fn clear_seats(edit plan: Plan, table_id: TableId, kept: Int) {
  claim if succeeds { plan.has_courses_of(old plan) }
  claim if succeeds { only_clears(old plan.courses, plan.courses, table_id, kept) }
  claim if succeeds and (old plan).is_sound() { plan.is_sound() }
  claim if succeeds {
    plan.pins.is_empty_after(table_id, kept)
      and every course in plan.courses { course.seating.is_empty_after(table_id, kept) }
  }

  for guest, seat in plan.pins.seats {
    if seat.table_id == table_id and seat.number > kept {
      name = plan.guest_name(guest)
      fail calls.invalid("{name} is pinned to seat {seat.number} of that table. Unpin them first.")
    }
  }

  plan.courses = plan.courses.map(course => Course {
    ..course,
    seating: course.seating.without_seats_after(table_id, kept),
  })

  proof stays_sound(old plan, plan)
}

// Whether each course still has everyone where they were, apart from those in the seats after
// `kept`.
spec fn only_clears(before: [Course], after: [Course], table_id: TableId, kept: Int) -> Bool {
  opaque

  after.size == before.size and every at, now in after {
    now.id == before[at].id and every guest: GuestId {
      now.seating.seats.get(guest) == before[at].seating.seats.get(guest)
        or (before[at].seating.seats.get(guest) is some(seat)
          and seat.table_id == table_id
          and seat.number > kept)
    }
  }
}

proof fn clearing_is_forced(was: Plan, now: Plan, table_id: TableId, kept: Int) {
  require only_clears(was.courses, now.courses, table_id, kept)
  require (now.tables.get(table_id)?.seat_count else 0) == kept
  claim now.leaves_all_alone(was)
}
