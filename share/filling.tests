import random
import ./plan {
  Guest, Table, add_circle, CourseId, keeps_pairs_apart, plan_of, Recipe, recounted_stays,
  repeats_reunions_and_stays,
}
import ./seating { Pair, sketched }
import ./tally

fn filled(plan: Plan) -> Plan {
  filled_in_order(plan, List.filled_by(plan.courses.size, at => at))
}

fn filled_in_order(take plan: Plan, order: [Int]) -> Plan {
  for at in order {
    plan.courses[at].seating = seat_the_rest(plan, plan.courses[at])
  }

  plan
}

// Three empty courses, with a guest for every seat.
fn full_house(table_count: Int, seat_count: Int) -> Plan {
  empty = List.filled(table_count, ".".repeat(seat_count)).join(" ")
  plan_of([empty, empty, empty], guest_count: table_count * seat_count)
}

test "nine guests get through three courses with no repeats" {
  empty = "... ... ..."
  plan = filled(plan_of([empty, empty, empty], guest_count: 9))
  expect tally.of_dinner(plan) == tally.Tally { meetings: 27, repeats: 0 }
}

test "24 guests all change tables, whichever end of the dinner is filled first" {
  plan = filled_in_order(full_house(6, 4), each([0, 1, 2], [2, 1, 0]))
  expect tally.of_dinner(plan) == tally.Tally { meetings: 108, repeats: 0 }
  expect recounted_stays(plan) == 0
}

test "80 guests at tables of eight all change tables" {
  plan = filled(full_house(10, 8))
  expect tally.of_dinner(plan) == tally.Tally { meetings: 840, repeats: 0 }
  expect recounted_stays(plan) == 0
}

test "ordinary rooms get through three courses with no repeats, though they have no circles" {
  (guest_count, table_count, seat_count, meetings) = each(
    (36, 6, 6, 270),
    (30, 6, 5, 180),
    (49, 7, 7, 441),
    (88, 10, 9, 1_032),
    (100, 10, 10, 1_350),
  )
  var plan = full_house(table_count, seat_count)
  plan.guests.retain((id, _) => Int(id) <= guest_count)
  expect tally.of_dinner(filled(plan)) == tally.Tally { meetings, repeats: 0 }
}

test "48 guests at tables of six, and 200 at tables of ten, all change tables" {
  plan = filled(each(full_house(8, 6), full_house(20, 10)))
  expect tally.of_dinner(plan).repeats == 0 and recounted_stays(plan) == 0
}

test "new neighbors come first, so four tables of four each keep one guest at each change" {
  plan = filled(full_house(4, 4))
  expect tally.of_dinner(plan) == tally.Tally { meetings: 72, repeats: 0 }
  expect recounted_stays(plan) == 8
}

test "guests are spread evenly, and a spare table stays empty" {
  plan = filled(plan_of(["...... ...... ......"], guest_count: 8))
  expect plan.tables.map((id, _) => plan.courses[0].seating.guests_at(id).size) == [4, 4, 0]
}

test "as many are seated as there's room for, and nobody who had a seat is moved" (recipe: Recipe) {
  plan = recipe.plan()
  seating = seat_the_rest(plan, plan.courses[0])
  expect plan.fits(seating) and seating.seats.size == min(plan.guests.size, plan.seats().size)
  expect plan.courses[0].seating.seats.all((guest, seat) => seating.seat_of(guest) == seat)
}

// Leaves one course with only its pinned guests and its first few others.
fn partly_cleared(take plan: Plan, at: Int, kept_count: Int) -> Plan {
  for place, guest in plan.guests.keys().filter(it => not plan.is_pinned(it)) {
    if place >= kept_count {
      plan.courses[at].seating = plan.courses[at].seating.without(guest)
    }
  }

  plan
}

test "no swap of two newcomers would be better" (recipe: Recipe, has_known_pairs: Bool) {
  drawn = if has_known_pairs { recipe.plan_with_known_pairs() } else { recipe.plan() }
  for at in 0..drawn.courses.size {
    for kept_count in [0, 2, 5, drawn.guests.size] {
      plan = partly_cleared(drawn, at, kept_count)
      was = plan.courses[at].seating
      seating = seat_the_rest(plan, plan.courses[at])
      expect plan.fits(seating) and seating.seats.size == min(plan.guests.size, plan.seats().size)
      expect was.seats.all((guest, seat) => seating.seat_of(guest) == seat)

      newcomers = seating.seats.filter((guest, _) => not was.seats.has(guest))
      reached = repeats_reunions_and_stays(plan, at, seating)
      for guest, _ in newcomers {
        for _, seat in newcomers {
          expect repeats_reunions_and_stays(plan, at, seating.with_guest_in(guest, seat)) >= reached
        }
      }
    }
  }
}

test "a course gets no more repeats than if nobody could stay" (recipe: Recipe) {
  plan = partly_cleared(recipe.plan(), 0, 0)
  var with_pause = copy plan
  with_pause.courses.insert(1, Course { id: CourseId(99), name: "Pause", seating: plan.pins })
  (repeats, _, _) = repeats_reunions_and_stays(plan, 0, seat_the_rest(plan, plan.courses[0]))
  (limit, _, _) = repeats_reunions_and_stays(plan, 0, seat_the_rest(with_pause, plan.courses[0]))
  expect repeats <= limit
}

test "with nobody kept apart, a spare table is opened only when those in use are too few" (
  recipe: Recipe,
) {
  for kept_count in [0, 2, 5] {
    plan = partly_cleared(recipe.plan(), 0, kept_count)
    seating = seat_the_rest(plan, plan.courses[0])
    in_use = plan.tables.keys().filter(id => not seating.guests_at(id).is_empty())
    last_opened =
      in_use.last_where(id => plan.courses[0].seating.guests_at(id).is_empty()) else continue
    others = in_use.filter(id => id != last_opened)
    expect others.sum(id => plan.tables[id].seat_count) < plan.guests.size
  }
}

// 48 guests at eight tables of six, who are 24 couples in some order.
fn with_couples(order: [GuestId]) -> Plan {
  var plan = full_house(8, 6)
  for couple in order.chunks(2) { add_circle(edit plan, couple) }
  plan
}

// The same guests and tables, with an earlier dinner brought in.
fn sequel_to(earlier: Plan) -> Plan {
  var plan = full_house(8, 6)
  for course in earlier.courses {
    for pair in tally.pairs_together(earlier, course.seating) {
      plan.met_before.get_or_insert(pair.first, Set()).add(pair.second)
    }
  }

  plan
}

fn check_two_dinners(order: [GuestId]) {
  first = filled(with_couples(order))
  (total, next_total) = (tally.of_dinner(first), tally.of_dinner(filled(sequel_to(first))))
  expect (total.meetings, total.repeats) == (360, 0) and total.reunions <= 2
  expect (next_total.meetings, next_total.repeats) == (360, 0) and next_total.reunions <= 45
}

test "24 couples are parted with no repeats, and a second dinner has few reunions" {
  // Each couple is this far apart on the list.
  gap = each(1, 2, 6, 8, 24)
  firsts = List.filled_by(48, at => at).filter(at => at / gap % 2 == 0)
  check_two_dinners(firsts.flat_map(at => [GuestId(at + 1), GuestId(at + gap + 1)]))
}

test "24 couples in any order have no repeats, and few reunions then or at a second dinner" (
  seed: u64,
) {
  var order = full_house(8, 6).guests.keys(), rng = random.new(seed)
  rng.shuffle(edit order)
  check_two_dinners(order)
}

test "a second dinner has few reunions after a first that had no circles" {
  total = tally.of_dinner(filled(sequel_to(filled(full_house(8, 6)))))
  expect total.repeats == 0 and total.reunions <= 45
}

test "a course gets no more repeats than if nobody knew anybody" (recipe: Recipe) {
  (plan, without_circles) =
    (partly_cleared(recipe.plan_with_known_pairs(), 0, 0), partly_cleared(recipe.plan(), 0, 0))
  (repeats, _, _) = repeats_reunions_and_stays(plan, 0, seat_the_rest(plan, plan.courses[0]))
  (limit, _, _) =
    repeats_reunions_and_stays(plan, 0, seat_the_rest(without_circles, plan.courses[0]))
  expect repeats <= limit
}

type Several = Int where 3 <= it <= 7

test "a circle that can make no reunion changes no seat, so a dinner with none is searched as well" (
  table_count: Several,
  seat_count: Several,
  empty_count: Several,
) {
  set_time_limit(2m)
  guest_count = table_count * seat_count - (empty_count - 3)
  absent = [GuestId(guest_count + 1), GuestId(guest_count + 2)]
  var plan = full_house(table_count, seat_count)
  plan.guests = plan_of([""], guest_count: guest_count + 2).guests
  for edit course in plan.courses { course.away = Set.of(absent) }

  var with_circle = copy plan
  add_circle(edit with_circle, absent)
  expect filled(plan).courses == filled(with_circle).courses
}

test "a guest stays at a table sooner than join someone they know" {
  for (circles, seated) in [("", "cd ba"), ("ab", "ca bd")] {
    plan = plan_of([".a ..", "c. b."], guest_count: 4, circles: circles)
    expect seat_the_rest(plan, plan.courses[1]) == sketched(seated)
  }
}

fn table_sizes(plan: Plan) -> List<Int> {
  plan.tables.map((id, _) => Int(plan.courses[0].seating.guests_at(id).size))
}

test "a spare table is opened to keep two guests apart, and gets its share of the others" {
  expect table_sizes(filled(plan_of(["...... ...... ......"]))) == [6, 0, 0]
  expect table_sizes(filled(plan_of(["...... ...... ......"], apart: "ab"))) == [3, 3, 0]
  expect table_sizes(filled(plan_of(["...... ...... ......"], apart: "ab ac bc"))) == [2, 2, 2]
}

// One empty course, in which the last guest is kept from the first few.
fn with_last_kept_apart(
  guest_count: Int,
  table_count: Int,
  seat_count: Int,
  kept_from_count: Int,
) -> Plan {
  room = List.filled(table_count, ".".repeat(seat_count)).join(" ")
  var plan = plan_of([room], guest_count: guest_count)
  for number in 1..=kept_from_count {
    plan.apart.push(Pair { first: GuestId(number), second: GuestId(guest_count) })
  }

  plan
}

test "a guest who's kept from six of eleven others has a seat, and the spare table isn't needed" {
  plan = filled(with_last_kept_apart(12, 3, 6, 6))
  expect plan.courses[0].seating.seats.size == 12
    and keeps_pairs_apart(plan, plan.courses[0].seating)
  expect table_sizes(plan) == [6, 6, 0]
}

test "a guest who's kept from all 199 others has a tenth table, and the other forty stay empty" {
  plan = filled(with_last_kept_apart(200, 50, 24, 199))
  seating = plan.courses[0].seating
  expect seating.seats.size == 200 and table_sizes(plan).count(it => it > 0) == 10
  expect tally.companions(seating, GuestId(200)).is_empty()
}

// The tables that a seating uses, and that the first course has nobody at.
fn opened_by(plan: Plan, seating: Seating) -> List<TableId> {
  plan.tables.keys().filter(id => {
    plan.courses[0].seating.guests_at(id).is_empty() and not seating.guests_at(id).is_empty()
  })
}

// Takes the tables that were opened out of the room, from the last, and each has to cost a seat.
fn check_each_table_is_needed(take plan: Plan) {
  var seating = seat_the_rest(plan, plan.courses[0])
  while opened_by(plan, seating).last() is some(last) {
    plan.tables.retain((id, _) => id != last and not seating.guests_at(id).is_empty())

    // If another course had guests there, this would be a different dinner, and not just less room.
    if not plan.is_sound() { return }
    without_it = seat_the_rest(plan, plan.courses[0])
    expect without_it.seats.size < seating.seats.size
    seating = without_it
  }
}

test "a table is opened only if more guests get a seat than in a room without it" (
  recipe: Recipe,
  added_count: Several,
) {
  set_time_limit(2m)
  var plan = partly_cleared(recipe.plan_with_pairs_apart(), 0, 0), rng = random.new(recipe.seed)
  check_each_table_is_needed(plan)

  // A few more guests, who are each kept from many or all of the others, and a few more tables.
  for _ in 2..added_count {
    added = GuestId(plan.guests.size + 1)
    odds = 2 + rng.below(3)
    for other, _ in plan.guests {
      if rng.below(4) < odds { plan.apart.push(Pair { first: other, second: added }) }
    }

    plan.guests[added] = Guest { name: "Added {Int(added)}" }
    plan.tables[TableId(plan.tables.size + 1)] = Table {
      name: "Spare",
      seat_count: 2 + rng.below(5),
    }
  }

  check_each_table_is_needed(plan)
  plan.courses.truncate(1)
  check_each_table_is_needed(plan)
}

test "a table that's opened for want of seats gets more guests a seat, with one kept from the rest" {
  check_each_table_is_needed(
    each(with_last_kept_apart(7, 2, 6, 6), with_last_kept_apart(13, 3, 6, 12))
  )
}

test "no spare table is opened if moving one newcomer makes a place" {
  plan = plan_of(["a. b. .."], guest_count: 4, apart: "db")
  expect seat_the_rest(plan, plan.courses[0]) == sketched("ad bc ..")
}

test "a guest waits sooner than have someone moved whom the host seated" {
  plan = plan_of(["ac b."], guest_count: 4, apart: "db")
  expect seat_the_rest(plan, plan.courses[0]) == plan.courses[0].seating
}

// Whether a waiting guest could simply take a free seat.
fn has_free_place(plan: Plan, seating: Seating, waiting: [GuestId]) -> Bool {
  plan.seats().any(seat => {
    seating.guest_in(seat) is none
      and waiting.any(it => keeps_pairs_apart(plan, seating.with_guest_in(it, seat)))
  })
}

test "guests are kept apart, and wait only if moving one newcomer makes no place" (recipe: Recipe) {
  drawn = recipe.plan_with_pairs_apart()
  for kept_count in [0, 2, 5, drawn.guests.size] {
    plan = partly_cleared(drawn, 0, kept_count)
    (was, seating) = (plan.courses[0].seating, seat_the_rest(plan, plan.courses[0]))
    expect plan.fits(seating) and keeps_pairs_apart(plan, seating)
    expect was.seats.all((guest, seat) => seating.seat_of(guest) == seat)

    after = Course { ..plan.courses[0], seating }
    waiting = plan.waiting(after)
    is_full = seating.seats.size == plan.seats().size
    expect not has_free_place(plan, seating, waiting)
    expect making_room.why_waiting(plan, after).size == if is_full { 0 } else { waiting.size }
    reached = repeats_reunions_and_stays(plan, 0, seating)
    for mover in plan.waiting(plan.courses[0]).filter(it => seating.seats.has(it)) {
      for seat in plan.seats().filter(it => was.guest_in(it) is none) {
        moved = seating.with_guest_in(mover, seat)
        if seating.guest_in(seat) is none {
          expect not has_free_place(plan, moved, waiting)
        } else if keeps_pairs_apart(plan, moved) {
          expect repeats_reunions_and_stays(plan, 0, moved) >= reached
        }
      }
    }
  }
}

test "the reason for waiting names everyone who's in the way, and nobody else" {
  plan = plan_of(["ab c. d.."], apart: "ea ec ed fc")
  expect making_room.why_waiting(plan, plan.courses[0]) == [
    "Guest 5 is left waiting. The only free seats are at Guest 3's or Guest 4's table, and they're kept apart.",
  ]
}

test "no table is opened for guests who are away, and no reason is given for their having no seat" {
  var plan = plan_of(["... ... ..."], apart: "ae")
  plan.courses[0].away = Set.of([GuestId(4), GuestId(5), GuestId(6)])
  expect table_sizes(filled(plan)) == [3, 0, 0]

  plan = plan_of(["ab."], guest_count: 3, apart: "ac")
  plan.courses[0].away.add(GuestId(3))
  expect making_room.why_waiting(plan, plan.courses[0]).is_empty()
}

// The same plan, as it would be if these guests had never been on the list.
fn never_listed(take plan: Plan, absent: Set<GuestId>) -> Plan {
  plan.guests.retain((id, _) => not absent.has(id))
  plan.apart.retain(it => not absent.has(it.first) and not absent.has(it.second))
  for edit course in plan.courses {
    course.away.clear()
    for id in absent { course.seating = course.seating.without(id) }
  }

  plan
}

test "a course is filled just as if those who are away for it weren't on the list" (
  recipe: Recipe,
) {
  drawn = recipe.plan_with_absences()
  for at in 0..drawn.courses.size {
    for kept_count in [0, 3, drawn.guests.size] {
      plan = partly_cleared(drawn, at, kept_count)
      smaller = never_listed(plan, plan.courses[at].away)
      expect seat_the_rest(plan, plan.courses[at]) == seat_the_rest(smaller, smaller.courses[at])
    }
  }
}
