import random
import ./seating { guest, sketched }
import ./tally

// Makes a plan from a sketch of each course. The first one gives the tables' sizes.
// `circles` has a word for each circle, and `apart` for each pair who are kept apart.
pub fn plan_of(
  sketches: [Str],
  pins: Str = "",
  guest_count: Int = 6,
  circles: Str = "",
  apart: Str = "",
) -> Plan {
  var plan = Plan { pins: sketched(pins) }
  for word in apart.words() {
    plan.apart.push(Pair { first: guest(word[0]), second: guest(word[1]) })
  }

  for word in circles.words() { add_circle(edit plan, word.bytes.map(guest)) }
  for number in 1..=guest_count {
    plan.guests[GuestId(number)] = Guest { name: "Guest {number}" }
  }

  for at, word in sketches[0].words().list() {
    plan.tables[TableId(at + 1)] = Table { name: "Table {at + 1}", seat_count: word.size }
  }

  for at, sketch in sketches {
    plan.courses.push(Course {
      id: CourseId(at + 1),
      name: "Course {at + 1}",
      seating: sketched(sketch),
    })
  }

  plan
}

pub fn add_circle(edit plan: Plan, guests: [GuestId]) {
  circle_id = CircleId(plan.circles.size + 1)
  plan.circles[circle_id] = Circle { guests: Set.of(guests) }
}

// The dinner's stays, counted the slow way and without the code that's being tested.
pub fn recounted_stays(plan: Plan) -> Int {
  var count = 0
  for at in 1..plan.courses.size {
    earlier = plan.courses[at - 1].seating.seats
    count += plan.courses[at].seating.seats.count((sitter, seat) => {
      not plan.pins.seats.has(sitter) and earlier.get(sitter)?.table_id == seat.table_id
    })
  }

  count
}

// What the dinner would have if one course had this seating. The lower of two results is better.
pub fn repeats_reunions_and_stays(take plan: Plan, at: Int, seating: Seating) -> (Int, Int, Int) {
  plan.courses[at].seating = seating
  total = tally.of_dinner(plan)
  (total.repeats, total.reunions, recounted_stays(plan))
}

type Few = Int where 0 <= it <= 4

// What a generated plan is made from. Its tables differ in size, and it may have pins, empty seats
// and guests who are waiting for one.
pub data Recipe { seed: u64, table_count: Few, course_count: Few, pin_count: Few }

pub fn Recipe.plan(self) -> Plan {
  var rng = random.new(@seed)
  room = List.filled_by(@table_count + 1, _ => ".".repeat(2 + rng.below(4))).join(" ")
  var plan = plan_of([room], guest_count: rng.below(16))
  var guests = plan.guests.keys(), seats = plan.seats()
  rng.shuffle(edit seats)
  for _ in 0..min(@pin_count, min(guests.size, seats.size)) {
    plan.pins = plan.pins.with_guest_in(guests.remove(0), seats.remove(0))
  }

  plan.courses.clear()
  for number in 1..=@course_count + 1 {
    var seating = plan.pins
    rng.shuffle(edit guests)
    rng.shuffle(edit seats)
    for at in 0..min(guests.size, seats.size) {
      if rng.below(6) > 0 { seating = seating.with_guest_in(guests[at], seats[at]) }
    }

    plan.courses.push(Course { id: CourseId(number), name: "Course {number}", seating })
  }

  plan
}

// The same plan, in which some of the guests know each other.
pub fn Recipe.plan_with_known_pairs(self) -> Plan {
  var plan = @plan(), rng = random.new(~@seed)
  var guests = plan.guests.keys()
  if guests.size < 2 { return plan }
  for _ in 0..rng.below(6) {
    rng.shuffle(edit guests)
    add_circle(edit plan, guests[..min(2 + rng.below(4), guests.size)])
  }

  for _ in 0..rng.below(6) {
    rng.shuffle(edit guests)
    plan.met_before.get_or_insert(guests[0], Set()).add(guests[1])
  }

  plan
}

// That plan again, with up to a dozen pairs kept apart. One of each has given way where they had
// to.
pub fn Recipe.plan_with_pairs_apart(self) -> Plan {
  var plan = @plan_with_known_pairs(), rng = random.new(@seed ^ 1)
  var guests = plan.guests.keys()
  if guests.size < 2 { return plan }
  for _ in 0..rng.below(13) {
    rng.shuffle(edit guests)
    (first, second) = (guests[0], guests[1])
    if tally.are_together(plan.pins, first, second) { continue }
    plan.apart.push(Pair { first, second })
    yielding = if plan.is_pinned(first) { second } else { first }
    for edit course in plan.courses {
      if tally.are_together(course.seating, first, second) {
        course.seating = course.seating.without(yielding)
      }
    }
  }

  plan
}

// That plan again, in which guests who aren't pinned miss about one course in four.
pub fn Recipe.plan_with_absences(self) -> Plan {
  var plan = @plan_with_pairs_apart(), rng = random.new(@seed ^ 2)
  unpinned = plan.guests.keys().filter(it => not plan.is_pinned(it))
  for edit course in plan.courses {
    for absent in unpinned {
      if rng.below(4) > 0 { continue }
      course.away.add(absent)
      course.seating = course.seating.without(absent)
    }
  }

  plan
}

// Whether no two who are kept apart share a table, found without the code that's being tested.
pub fn keeps_pairs_apart(plan: Plan, seating: Seating) -> Bool {
  plan.apart.all(pair => {
    seating.seats.get(pair.first) is none
      or seating.seats.get(pair.second)?.table_id != seating.seats.get(pair.first)?.table_id
  })
}

fn brought_back(plan: Plan, earlier: Seating) -> Seating {
  plan.brought_up_to_date(plan.courses[0], earlier)
}

test "a seating comes back without the unpinned guests of each pair who would share a table" {
  earlier = sketched("abc def")
  expect brought_back(plan_of(["... ..."], apart: "ab bc ad"), earlier) == sketched("... def")
  expect brought_back(plan_of(["a.. ..."], pins: "a", apart: "ab"), earlier) == sketched("a.c def")

  // A new pin takes d to b's table, and sends a to e's.
  expect brought_back(plan_of(["d.. ..."], pins: "d", apart: "db ae"), earlier)
    == sketched("d.c ..f")
}

test "a seating comes back without a guest who's away, who then costs nobody else their seat" {
  var plan = plan_of(["... ..."], apart: "ab")
  plan.courses[0].away.add(guest('a'))
  expect brought_back(plan, sketched("abc def")) == sketched(".bc def")

  // They aren't sent to the seat that a newly pinned guest leaves, either.
  plan.pins = sketched("d")
  expect brought_back(plan, sketched("abc def")) == sketched("dbc .ef")
}
