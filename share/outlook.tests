import ./plan { keeps_pairs_apart, plan_of, Recipe, repeats_reunions_and_stays }
import ./seating { guest, sketched }

fn suggestion_for_first(plan: Plan) -> Swap? { Outlook(plan, plan.courses[0]).suggestion(plan) }

// The slow way to judge a change to the first course, which is to make it and count again.
// It gives the repeats and the reunions that are saved.
fn saved_by(plan: Plan, seating: Seating) -> (Int, Int) {
  var changed = copy plan
  changed.courses[0].seating = seating
  (before, after) = (tally.of_dinner(plan), tally.of_dinner(changed))
  (before.repeats - after.repeats, before.reunions - after.reunions)
}

test "the suggestion parts two repeated pairs at once, without moving a pinned guest" {
  swap = suggestion_for_first(plan_of(["ab cd", "ab cd"], pins: "a. c.")) else panic("no swap")
  expect swap == Swap { pair: Pair { first: guest('b'), second: guest('d') }, repeats_saved: 2 }
  expect swap.made_in(sketched("ab cd")) == sketched("ad cb")
}

test "of the swaps that save the one repeat, the suggestion leaves the fewest stays" {
  plan = plan_of(["ab cd ef", "ab de cf", ".. .. .."])
  swap = Outlook(plan, plan.courses[1]).suggestion(plan) else panic("no swap")
  expect [guest('a'), guest('b')].has(swap.pair.first)
  expect [guest('d'), guest('f')].has(swap.pair.second)
  expect swap.repeats_saved == 1
  expect repeats_reunions_and_stays(plan, 1, swap.made_in(plan.courses[1].seating)) == (0, 0, 2)
}

test "nothing is suggested if no swap in this course would help" {
  expect suggestion_for_first(plan_of(["ac bd", "ab cd", "ab cd"])) is none
  expect suggestion_for_first(plan_of(["ab cd", "ab ce"], pins: "ab")) is none
  expect suggestion_for_first(plan_of(["abcd", "dcba"])) is none
  expect suggestion_for_first(plan_of([".. ..", "ab cd"])) is none
}

test "with no repeat to save, the suggestion parts two couples at once" {
  swap = suggestion_for_first(plan_of(["abc def"], circles: "ab de")) else panic("no swap")
  expect [guest('a'), guest('b')].has(swap.pair.first)
  expect [guest('d'), guest('e')].has(swap.pair.second)
  expect (swap.repeats_saved, swap.reunions_saved) == (0, 2) and swap.aim() is :reunions
}

test "a repeat is saved at the cost of reunions, and a reunion never at the cost of a repeat" {
  swap = suggestion_for_first(plan_of(["ab cd", "ab .."], circles: "acd bcd")) else panic("no swap")
  expect (swap.repeats_saved, swap.reunions_saved) == (1, -1) and swap.aim() is :repeats
  expect suggestion_for_first(plan_of(["ab cd", "ac ..", "ad .."], circles: "ab cd")) is none
}

test "a move's effect is what a recount would find" (recipe: Recipe) {
  plan = recipe.plan_with_known_pairs()
  outlook = Outlook(plan, plan.courses[0])
  for mover in plan.guests.keys() {
    for seat in plan.seats() {
      expect (-outlook.effect_of(:repeats, mover, seat), -outlook.effect_of(:reunions, mover, seat))
        == saved_by(plan, outlook.seating.with_guest_in(mover, seat))
    }
  }
}

test "the suggestion is the best of all the swaps that are allowed" (recipe: Recipe) {
  for plan in [recipe.plan(), recipe.plan_with_known_pairs(), recipe.plan_with_pairs_apart()] {
    seating = plan.courses[0].seating
    var most_saved = (0, 0)
    for mover, _ in seating.seats {
      for _, seat in seating.seats {
        swapped = seating.with_guest_in(mover, seat)
        if plan.keeps_pins(swapped) and keeps_pairs_apart(plan, swapped) {
          most_saved = max(most_saved, saved_by(plan, swapped))
        }
      }
    }

    suggested = suggestion_for_first(plan)
    expect (suggested is none) == (most_saved == (0, 0))
    if suggested is some(swap) {
      expect (swap.repeats_saved, swap.reunions_saved) == most_saved
      expect saved_by(plan, swap.made_in(seating)) == most_saved
      expect plan.keeps_pins(swap.made_in(seating))
        and keeps_pairs_apart(plan, swap.made_in(seating))
    }
  }
}

test "in any course, no swap that's as good as the suggestion leaves fewer stays" (recipe: Recipe) {
  for plan in [recipe.plan(), recipe.plan_with_known_pairs(), recipe.plan_with_pairs_apart()] {
    for at, course in plan.courses {
      swap = Outlook(plan, course).suggestion(plan) else continue
      suggested = repeats_reunions_and_stays(plan, at, swap.made_in(course.seating))
      for mover, _ in course.seating.seats {
        for _, seat in course.seating.seats {
          swapped = course.seating.with_guest_in(mover, seat)
          if plan.keeps_pins(swapped) and keeps_pairs_apart(plan, swapped) {
            expect repeats_reunions_and_stays(plan, at, swapped) >= suggested
          }
        }
      }
    }
  }
}

test "a move is allowed exactly if it leaves nobody with someone they're kept from" (
  recipe: Recipe,
) {
  plan = recipe.plan_with_pairs_apart()
  outlook = Outlook(plan, plan.courses[0])
  for mover in plan.guests.keys() {
    for seat in plan.seats() {
      expect outlook.allows(mover, seat)
        == keeps_pairs_apart(plan, outlook.seating.with_guest_in(mover, seat))
    }
  }
}
