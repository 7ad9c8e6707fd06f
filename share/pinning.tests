import ./plan { keeps_pairs_apart, plan_of, Recipe }
import ./seating { guest, seat, sketched }

fn supper(pins: Str = "") -> Plan { plan_of(["abc def", "abd cef", "aeb cf."], pins: pins) }

fn move(course_number: Int, letter: u8, to: Seat?) -> Move {
  Move { course_id: CourseId(course_number), guest_id: guest(letter), to }
}

fn moves_of(plan: Plan, letter: u8, wanted: Seat) -> List<Move> {
  question(plan, Map(), guest(letter), wanted).moves()
}

test "a pin disturbs nothing if its guest has that seat, or had none and takes an empty one" {
  expect moves_of(supper(), 'a', seat(1, 1)) == []
  expect moves_of(plan_of(["abc de."]), 'f', seat(2, 3)) == []
}

test "a pin's question has the disturbed courses, their hosts, and the repeats before and after" {
  asked = question(supper(), Map.of_pairs([(CourseId(2), Text("Bo"))]), guest('d'), seat(2, 3))
  expect asked.courses.map(it => "{it.course_name} {it.host_name else "-"}")
    == ["Course 1 -", "Course 2 Bo"]
  expect (asked.repeats_now, asked.repeats_after) == (4, 5)
  expect asked.moves() == [
    move(1, 'd', seat(2, 3)),
    move(1, 'f', seat(2, 1)),
    move(2, 'd', seat(2, 3)),
    move(2, 'f', seat(1, 3)),
  ]
}

test "a guest is disturbed by moving to an empty seat, or by losing theirs" {
  expect moves_of(plan_of(["ab. de."]), 'a', seat(1, 3)) == [move(1, 'a', seat(1, 3))]
  expect moves_of(plan_of(["ab. de."]), 'c', seat(1, 1)) == [move(1, 'a', none)]
}

test "a changed pin disturbs only those who have its new seat" {
  expect moves_of(supper(pins: "a"), 'a', seat(2, 3))
    == [move(1, 'f', seat(1, 1)), move(2, 'f', seat(1, 1))]
}

test "agreeing to a pin takes all of its moves and no others, in any order" {
  (plan, dot, wanted) = (supper(), guest('d'), seat(2, 3))
  moves = moves_of(plan, 'd', wanted)
  expect makes_just(plan, dot, wanted, moves.reversed())
  expect not makes_just(plan, dot, wanted, moves[1..])
  expect not makes_just(plan, dot, wanted, moves + [move(3, 'a', none)])
}

test "a pin's question has just the moves that comparing the plans seat by seat finds" (
  recipe: Recipe,
  has_pairs_apart: Bool,
) {
  plan = if has_pairs_apart { recipe.plan_with_pairs_apart() } else { recipe.plan() }
  for guest_id in plan.guests.keys() {
    for wanted in plan.seats().filter(it => plan.pins.guest_in(it) is none) {
      after = pinned(plan, guest_id, wanted)
      var found = List<Move>()
      for at, course in plan.courses {
        for other, had in course.seating.seats {
          if plan.pins.seats.has(other) { continue }
          to = after.courses[at].seating.seats.get(other)
          if to != had {
            found.push(Move { course_id: course.id, guest_id: other, to })
          }
        }
      }

      moves = question(plan, Map(), guest_id, wanted).moves()
      expect moves.size == found.size and found.all(it => moves.has(it))
      expect makes_just(plan, guest_id, wanted, found)
    }
  }
}

fn supper_with_pair_apart() -> Plan { plan_of(["abc def", "abd cef", "aeb cf."], apart: "cd") }

test "whoever is kept from the guest being pinned loses their seat at that table" {
  expect moves_of(supper_with_pair_apart(), 'd', seat(2, 3))
    == moves_of(supper(), 'd', seat(2, 3)) + [move(2, 'c', none), move(3, 'c', none)]
}

test "a displaced guest waits if they'd land with someone they're kept from" {
  expect pinned(supper_with_pair_apart(), guest('a'), seat(2, 1)).courses.map(it => it.seating)
    == [sketched(".bc aef"), sketched(".bd aef"), sketched("ceb af.")]
}

test "two who are kept apart trade seats if one is pinned to the other's" {
  expect pinned(supper_with_pair_apart(), guest('d'), seat(1, 3)).courses[0].seating
    == sketched("abd cef")
}

test "a pin keeps guests apart, and unseats nobody who could have been left alone" (
  recipe: Recipe,
) {
  plan = recipe.plan_with_pairs_apart()
  for guest_id in plan.guests.keys() {
    for wanted in plan.seats().filter(it => plan.pins.guest_in(it) is none) {
      if not keeps_pairs_apart(plan, plan.pins.with_guest_in(guest_id, wanted)) { continue }
      after = pinned(plan, guest_id, wanted)
      expect after.is_sound()
      for at, course in after.courses {
        expect keeps_pairs_apart(plan, course.seating)
        for other, would_get in plan.courses[at].seating.with_guest_in(guest_id, wanted).seats {
          if course.seating.seat_of(other) == would_get { continue }
          expect course.seating.seat_of(other) is none
          expect not keeps_pairs_apart(plan, course.seating.with_guest_in(other, would_get))
        }
      }
    }
  }
}
