// The search for swaps among the guests whom "Seat them for me" has seated. It seats nobody, and
// opens no table.
import random
import ./outlook { Goal, Outlook, Saving, swap_keeps_apart }
import ./plan { Course, Plan }
import ./seating { GuestId }
import ./trading { only_moves, with_tables_traded }

// Whether nobody but the newcomers has moved, and the course is as sound as it was.
pub spec fn is_filling(outlook: Outlook, plan: Plan, course: Course, newcomers: [GuestId]) -> Bool {
  identical(outlook.plan, plan)
    and outlook.course_id == course.id
    and outlook.tracks_who_is_apart()
    and only_moves(newcomers, course.seating, outlook.seating)
    and (if plan.fits(course.seating) { plan.fits(outlook.seating) })
    and (if plan.keeps_apart(course.seating) { plan.keeps_apart(outlook.seating) })
}

// Reunions are left until the repeats are as low as they'll go, and stays until the reunions are,
// so that neither costs what matters more.
pub fn search_for_swaps(edit outlook: Outlook, plan: Plan, course: Course, newcomers: [GuestId]) {
  proved require is_filling(outlook, plan, course, newcomers)
  proved require every guest in newcomers { plan.guests.has(guest) and not course.away.has(guest) }
  claim is_filling(outlook, plan, course, newcomers)
  claim if plan.is_sound_with(course) { outlook.is_accurate() }

  swap_while_it_helps(edit outlook, newcomers, :repeats_alone)
  swap_at_random(edit outlook, newcomers, :repeats_alone)
  swap_at_random(edit outlook, newcomers, :repeats_then_reunions)
  swap_while_it_helps(edit outlook, newcomers, :repeats_then_reunions)
  traded = with_tables_traded(outlook, plan, newcomers)
  outlook = Outlook(plan, Course { ..course, seating: traded })
}

pub fn swap_while_it_helps(edit outlook: Outlook, newcomers: [GuestId], goal: Goal) {
  claim only_moves(newcomers, old outlook.seating, outlook.seating)
  claim outlook.carries_on_from(old outlook)
  claim if outlook.is_accurate() { outlook.has_no_helpful_swap(newcomers, goal) }

  while outlook.best_swap(newcomers, goal) is some(best) {
    invariant only_moves(newcomers, old outlook.seating, outlook.seating)
    invariant outlook.carries_on_from(old outlook)

    swap(edit outlook, best.pair.first, best.pair.second)
  }
}

// These keep the largest dinner quick on a phone. An idle swap is one that saves nothing and costs
// nothing.
const max_tries = 60_000
const max_idle_swaps = 1_000

// Any number would do, so long as it's always the same. A course then gets the same seats at every
// press, and is searched just as it would be in a room with fewer spare tables, which the rule in
// spare_tables.stet needs.
const search_seed = 1

// A swap is made only if it beats a given saving. To beat the first, it has to help. The second is
// the cost of one more stay, which is the least that a swap can cost, so an idle swap beats it too.
const no_saving: Saving = (0, 0, 0)
const smallest_loss: Saving = (0, 0, -1)

// Unless the tables fall into a neat pattern, the swaps that help soon run out. So this also makes
// idle swaps, which lead on to others that help.
fn swap_at_random(edit outlook: Outlook, newcomers: [GuestId], goal: Goal) {
  claim only_moves(newcomers, old outlook.seating, outlook.seating)
  claim outlook.carries_on_from(old outlook)

  var rng = random.new(search_seed), idle_count = 0
  for tries in 0..max_tries {
    invariant only_moves(newcomers, old outlook.seating, outlook.seating)
    invariant outlook.carries_on_from(old outlook)

    if tries % 100 == 0 and newcomers.all(it => outlook.is_well_placed(it, goal)) { break }
    (first, second) = (newcomers[rng.below(newcomers.size)], newcomers[rng.below(newcomers.size)])
    from = outlook.seating.table_of(first) else continue
    to = outlook.seating.table_of(second) else continue
    if from == to { continue }
    to_beat = if idle_count < max_idle_swaps { smallest_loss } else { no_saving }
    saving = outlook.saving_above(to_beat, goal, first, from, second, to) else continue
    if saving == no_saving { idle_count += 1 }
    swap(edit outlook, first, second)
  }
}

fn swap(edit outlook: Outlook, first: GuestId, second: GuestId) {
  proved require outlook.seating.seats.has(first)
  proved require if outlook.tracks_who_is_apart() { outlook.may_swap(first, second) }
  claim outlook.seating.is_swap_of(old outlook.seating, first, second)
  claim outlook.carries_on_from(old outlook)

  outlook.move(first, copy outlook.seating.seats[second])
  proof swap_keeps_apart(old outlook, outlook.seating, first, second)
}
