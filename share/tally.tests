import ./plan { plan_of, Recipe }
import ./seating { guest }

test "a pair who share a table three times are one meeting and two repeats" {
  plan = plan_of(["ab ..", "ba ..", ".. ab"])
  expect of_dinner(plan) == Tally { meetings: 1, repeats: 2 }
  expect of_guest(plan, guest('a')) == Tally { meetings: 1, repeats: 2 }
  expect repeated_pairs(plan) == [Pair { first: guest('a'), second: guest('b') }]
}

test "everyone at a table meets, and not just those in neighboring seats" {
  plan = plan_of(["abc def", "abd cef", "ace bdf"])

  // Of 18 pairings, ab, ac, bd, ce, df and ef each come twice.
  expect of_dinner(plan) == Tally { meetings: 12, repeats: 6 }
  expect of_guest(plan, guest('a')) == Tally { meetings: 4, repeats: 2 }
  expect courses_together(plan, guest('a'), guest('c')) == ["Course 1", "Course 3"]
}

test "guests who have no seat, or who use one table at different times, don't meet" {
  expect of_dinner(plan_of(["a. b.", "b. a."])) == Tally {}
  expect of_dinner(Plan {}) == Tally {}
}

test "the dinner's tally is half of the guests' together" (recipe: Recipe) {
  plan = recipe.plan()
  tallies = plan.guests.keys().map(id => of_guest(plan, id))
  expect tallies.sum(it => it.meetings) == 2 * of_dinner(plan).meetings
  expect tallies.sum(it => it.repeats) == 2 * of_dinner(plan).repeats
}

// The claims go guest by guest. This goes table by table, and so shares no definition with them.
test "the totals and the repeated pairs agree with a walk round the tables" (recipe: Recipe) {
  plan = recipe.plan()
  var met = Set<Pair>(), met_again = List<Pair>()
  for course in plan.courses {
    for first, here in course.seating.seats {
      for second, there in course.seating.seats {
        if Int(first) >= Int(second) or here.table_id != there.table_id { continue }
        pair = Pair { first, second }
        if met.has(pair) { met_again.push(pair) } else { met.add(pair) }
      }
    }
  }

  expect of_dinner(plan) == Tally { meetings: met.size, repeats: met_again.size }
  expect Set.of(repeated_pairs(plan)) == Set.of(met_again)
  expect repeated_pairs(plan).size == Set.of(met_again).size
}

test "a pair who know each other are one reunion, however many tables and circles they share" {
  supper: [Str] = ["abc def", "abd cef", "aeb cf."]
  expect of_dinner(plan_of(supper, circles: "abf ab"))
    == Tally { meetings: 12, repeats: 4, reunions: 1 }
  plan = plan_of(supper, circles: "abf ab cde")
  expect of_dinner(plan) == Tally { meetings: 12, repeats: 4, reunions: 3 }
  expect plan.guests.keys().map(id => of_guest(plan, id).reunions) == [1, 1, 1, 1, 2, 0]
}

test "two guests who only know the same person are no reunion" {
  expect of_dinner(plan_of(["ab c."], circles: "ac bc")).reunions == 0
}

test "the reunions agree with a walk through who knows whom" (recipe: Recipe) {
  plan = recipe.plan_with_known_pairs()
  var reunited = Set<(GuestId, GuestId)>()
  for _, circle in plan.circles {
    for a in circle.guests {
      for b in circle.guests {
        if not courses_together(plan, a, b).is_empty() { reunited.add((a, b)) }
      }
    }
  }

  for a, others in plan.met_before {
    for b in others {
      if not courses_together(plan, a, b).is_empty() { reunited.extend([(a, b), (b, a)]) }
    }
  }

  expect 2 * of_dinner(plan).reunions == reunited.size
  for id, _ in plan.guests {
    expect of_guest(plan, id).reunions == reunited.count(it => it.0 == id)
  }
}
