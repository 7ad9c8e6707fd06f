import ./plan { CourseId, plan_of, Recipe, recounted_stays, repeats_reunions_and_stays }
import ./tally

fn filled(plan: Plan) -> Plan {
  filled_in_order(plan, List.filled_by(plan.courses.size, at => at))
}

fn filled_in_order(take plan: Plan, order: [Int]) -> Plan {
  for at in order {
    plan.courses[at].seating = seat_the_rest(plan, plan.courses[at])
  }

  plan
}

// Three empty courses, with a guest for every seat.
fn full_house(table_count: Int, seat_count: Int) -> Plan {
  empty = List.filled(table_count, ".".repeat(seat_count)).join(" ")
  plan_of([empty, empty, empty], guest_count: table_count * seat_count)
}

test "nine guests get through three courses with no repeats" {
  empty = "... ... ..."
  plan = filled(plan_of([empty, empty, empty], guest_count: 9))
  expect tally.of_dinner(plan) == tally.Tally { meetings: 27, repeats: 0 }
}

test "24 guests all change tables, whichever end of the dinner is filled first" {
  plan = filled_in_order(full_house(6, 4), each([0, 1, 2], [2, 1, 0]))
  expect tally.of_dinner(plan) == tally.Tally { meetings: 108, repeats: 0 }
  expect recounted_stays(plan) == 0
}

test "80 guests at tables of eight all change tables" {
  plan = filled(full_house(10, 8))
  expect tally.of_dinner(plan) == tally.Tally { meetings: 840, repeats: 0 }
  expect recounted_stays(plan) == 0
}

test "new neighbors come first, so four tables of four each keep one guest at each change" {
  plan = filled(full_house(4, 4))
  expect tally.of_dinner(plan) == tally.Tally { meetings: 72, repeats: 0 }
  expect recounted_stays(plan) == 8
}

test "guests are spread evenly, and a spare table stays empty" {
  plan = filled(plan_of(["...... ...... ......"], guest_count: 8))
  expect plan.tables.map((id, _) => plan.courses[0].seating.guests_at(id).size) == [4, 4, 0]
}

test "as many are seated as there's room for, and nobody who had a seat is moved" (recipe: Recipe) {
  plan = recipe.plan()
  seating = seat_the_rest(plan, plan.courses[0])
  expect plan.fits(seating) and seating.seats.size == min(plan.guests.size, plan.seats().size)
  expect plan.courses[0].seating.seats.all((guest, seat) => seating.seat_of(guest) == seat)
}

// Leaves one course with only its pinned guests and its first few others.
fn partly_cleared(take plan: Plan, at: Int, kept_count: Int) -> Plan {
  for place, guest in plan.guests.keys().filter(it => not plan.is_pinned(it)) {
    if place >= kept_count {
      plan.courses[at].seating = plan.courses[at].seating.without(guest)
    }
  }

  plan
}

test "no swap of two newcomers would save a repeat, or a stay for free" (recipe: Recipe) {
  drawn = recipe.plan()
  for at in 0..drawn.courses.size {
    for kept_count in [0, 2, 5, drawn.guests.size] {
      plan = partly_cleared(drawn, at, kept_count)
      was = plan.courses[at].seating
      seating = seat_the_rest(plan, plan.courses[at])
      expect plan.fits(seating) and seating.seats.size == min(plan.guests.size, plan.seats().size)
      expect was.seats.all((guest, seat) => seating.seat_of(guest) == seat)

      newcomers = seating.seats.filter((guest, _) => not was.seats.has(guest))
      reached = repeats_reunions_and_stays(plan, at, seating)
      for guest, _ in newcomers {
        for _, seat in newcomers {
          expect repeats_reunions_and_stays(plan, at, seating.with_guest_in(guest, seat)) >= reached
        }
      }
    }
  }
}

test "a course gets no more repeats than if nobody could stay" (recipe: Recipe) {
  plan = partly_cleared(recipe.plan(), 0, 0)
  var with_pause = copy plan
  with_pause.courses.insert(1, Course { id: CourseId(99), name: "Pause", seating: plan.pins })
  (repeats, _, _) = repeats_reunions_and_stays(plan, 0, seat_the_rest(plan, plan.courses[0]))
  (limit, _, _) = repeats_reunions_and_stays(plan, 0, seat_the_rest(with_pause, plan.courses[0]))
  expect repeats <= limit
}

test "another table is opened only when those in use are too few" (recipe: Recipe) {
  for kept_count in [0, 2, 5] {
    plan = partly_cleared(recipe.plan(), 0, kept_count)
    seating = seat_the_rest(plan, plan.courses[0])
    in_use = plan.tables.keys().filter(id => not seating.guests_at(id).is_empty())
    last_opened =
      in_use.last_where(id => plan.courses[0].seating.guests_at(id).is_empty()) else continue
    others = in_use.filter(id => id != last_opened)
    expect others.sum(id => plan.tables[id].seat_count) < plan.guests.size
  }
}
