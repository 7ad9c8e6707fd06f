import ./plan { plan_of, Recipe, repeats_and_stays }
import ./seating { guest, sketched }

fn suggestion_for_first(plan: Plan) -> Swap? { Outlook(plan, plan.courses[0]).suggestion(plan) }

// The slow way to judge a change to the first course, which is to make it and count again.
fn recounted(plan: Plan, seating: Seating) -> Int {
  var changed = copy plan
  changed.courses[0].seating = seating
  tally.of_dinner(changed).repeats - tally.of_dinner(plan).repeats
}

test "the suggestion parts two repeated pairs at once, without moving a pinned guest" {
  swap = suggestion_for_first(plan_of(["ab cd", "ab cd"], pins: "a. c.")) else panic("no swap")
  expect swap == Swap { pair: Pair { first: guest('b'), second: guest('d') }, repeats_saved: 2 }
  expect swap.made_in(sketched("ab cd")) == sketched("ad cb")
}

test "of the swaps that save the one repeat, the suggestion leaves the fewest stays" {
  plan = plan_of(["ab cd ef", "ab de cf", ".. .. .."])
  swap = Outlook(plan, plan.courses[1]).suggestion(plan) else panic("no swap")
  expect [guest('a'), guest('b')].has(swap.pair.first)
  expect [guest('d'), guest('f')].has(swap.pair.second)
  expect swap.repeats_saved == 1
  expect repeats_and_stays(plan, 1, swap.made_in(plan.courses[1].seating)) == (0, 2)
}

test "nothing is suggested if no swap in this course would help" {
  expect suggestion_for_first(plan_of(["ac bd", "ab cd", "ab cd"])) is none
  expect suggestion_for_first(plan_of(["ab cd", "ab ce"], pins: "ab")) is none
  expect suggestion_for_first(plan_of(["abcd", "dcba"])) is none
  expect suggestion_for_first(plan_of([".. ..", "ab cd"])) is none
}

test "a move's effect is what a recount would find" (recipe: Recipe) {
  plan = recipe.plan()
  outlook = Outlook(plan, plan.courses[0])
  for mover in plan.guests.keys() {
    for seat in plan.seats() {
      expect outlook.effect_of(mover, seat)
        == recounted(plan, outlook.seating.with_guest_in(mover, seat))
    }
  }
}

test "the suggestion is the best of all the swaps that keep the pins" (recipe: Recipe) {
  plan = recipe.plan()
  seating = plan.courses[0].seating
  var most_saved = 0
  for mover, _ in seating.seats {
    for _, seat in seating.seats {
      swapped = seating.with_guest_in(mover, seat)
      if plan.keeps_pins(swapped) { most_saved = max(most_saved, -recounted(plan, swapped)) }
    }
  }

  suggested = suggestion_for_first(plan)
  expect (suggested is none) == (most_saved == 0)
  if suggested is some(swap) {
    expect swap.repeats_saved == most_saved
    expect recounted(plan, swap.made_in(seating)) == -most_saved
    expect plan.keeps_pins(swap.made_in(seating))
  }
}

test "in any course, no swap that's as good as the suggestion leaves fewer stays" (recipe: Recipe) {
  plan = recipe.plan()
  for at, course in plan.courses {
    swap = Outlook(plan, course).suggestion(plan) else continue
    suggested = repeats_and_stays(plan, at, swap.made_in(course.seating))
    for mover, _ in course.seating.seats {
      for _, seat in course.seating.seats {
        swapped = course.seating.with_guest_in(mover, seat)
        if plan.keeps_pins(swapped) { expect repeats_and_stays(plan, at, swapped) >= suggested }
      }
    }
  }
}
