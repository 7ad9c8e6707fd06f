import ./plan { plan_of, Recipe }
import ./tally

fn filled(take plan: Plan) -> Plan {
  for at in 0..plan.courses.size {
    plan.courses[at].seating = seat_the_rest(plan, plan.courses[at])
  }

  plan
}

test "nine guests get through three courses with no repeats" {
  empty = "... ... ..."
  plan = filled(plan_of([empty, empty, empty], guest_count: 9))
  expect tally.of_dinner(plan) == tally.Tally { meetings: 27, repeats: 0 }
}

test "guests are spread evenly, and a spare table stays empty" {
  plan = filled(plan_of(["...... ...... ......"], guest_count: 8))
  expect plan.tables.map((id, _) => plan.courses[0].seating.guests_at(id).size) == [4, 4, 0]
}

test "as many are seated as there's room for, and nobody who had a seat is moved" (recipe: Recipe) {
  plan = recipe.plan()
  seating = seat_the_rest(plan, plan.courses[0])
  expect plan.fits(seating) and seating.seats.size == min(plan.guests.size, plan.seats().size)
  expect plan.courses[0].seating.seats.all((guest, seat) => seating.seat_of(guest) == seat)
}
