// Counts who meets whom. The first time that two guests share a table is a meeting, and each
// further time is a repeat. If they knew each other already, that meeting is also a reunion.
part proofs/tally

import ./pair_sets { has_pair, who_know_each_other }
import ./plan { Plan }
import ./seating { GuestId, Pair, Seating, TableId }

pub data Tally { meetings: Int = 0, repeats: Int = 0, reunions: Int = 0 }

// What a host tries to have few of. Repeats matter more.
pub type Measure = repeats | reunions

pub spec fn share_a_table(seating: Seating, a: GuestId, b: GuestId) -> Bool {
  a != b
    and seating.seats.has(a)
    and seating.seats.has(b)
    and seating.seats[a].table_id == seating.seats[b].table_id
}

pub spec fn tables_shared(plan: Plan, a: GuestId, b: GuestId) -> Int {
  plan.courses.count(course => share_a_table(course.seating, a, b))
}

// How many different people a guest meets.
spec fn meetings_of(plan: Plan, guest: GuestId) -> Int {
  plan.guests.keys().count(other => tables_shared(plan, guest, other) > 0)
}

pub spec fn repeats_of(plan: Plan, guest: GuestId) -> Int {
  plan.guests.keys().sum(other => max(tables_shared(plan, guest, other) - 1, 0))
}

pub spec fn is_reunion(plan: Plan, a: GuestId, b: GuestId) -> Bool {
  plan.know_each_other(a, b) and tables_shared(plan, a, b) > 0
}

pub spec fn reunions_of(plan: Plan, guest: GuestId) -> Int {
  plan.guests.keys().count(other => is_reunion(plan, guest, other))
}

// The whole dinner's totals. Each meeting, repeat or reunion is one for two guests.
spec fn meetings_in(plan: Plan) -> Int {
  opaque

  plan.guests.keys().sum(guest => meetings_of(plan, guest)) / 2
}

pub spec fn repeats_in(plan: Plan) -> Int {
  opaque

  plan.guests.keys().sum(guest => repeats_of(plan, guest)) / 2
}

pub spec fn reunions_in(plan: Plan) -> Int {
  opaque

  plan.guests.keys().sum(guest => reunions_of(plan, guest)) / 2
}

pub fn are_together(seating: Seating, a: GuestId, b: GuestId) -> Bool {
  mine = seating.seats.get(a) else return false
  a != b and seating.seats.get(b)?.table_id == mine.table_id
}

pub fn times_together(plan: Plan, a: GuestId, b: GuestId) -> Size {
  claim result == tables_shared(plan, a, b)

  plan.courses.count(course => are_together(course.seating, a, b))
}

// The others at a guest's table.
pub fn companions(seating: Seating, guest: GuestId) -> List<GuestId> {
  seat = seating.seat_of(guest) else return []
  seating.guests_at(seat.table_id).filter(other => other != guest)
}

// The names of the courses in which two guests share a table.
pub fn courses_together(plan: Plan, a: GuestId, b: GuestId) -> List<Text> {
  plan.courses.filter_map(it => if are_together(it.seating, a, b) { Text(it.name) } else { none })
}

fn Tally.add_pair(edit self, times: Size, know_each_other: Bool) {
  if times == 0 { return }
  @meetings += 1
  @repeats += times - 1
  if know_each_other { @reunions += 1 }
}

pub fn of_guest(plan: Plan, guest: GuestId) -> Tally {
  spec others = plan.guests.keys()
  claim result.meetings == meetings_of(plan, guest)
  claim result.repeats == repeats_of(plan, guest)
  claim result.reunions == reunions_of(plan, guest)
  claim result.meetings + result.repeats == others.sum(other => tables_shared(plan, guest, other))

  var tally = Tally {}
  known = plan.known_to(guest)
  for other in plan.guests.keys() {
    tally.add_pair(times_together(plan, guest, other), known.has(other))
  }

  tally
}

// Here a pair is counted once, and not once for each of the two.
pub fn of_dinner(plan: Plan) -> Tally {
  claim result.meetings == meetings_in(plan)
  claim result.repeats == repeats_in(plan)
  claim result.reunions == reunions_in(plan)

  proof pairs_are_half(plan.guests.keys(), (a, b) => Int(tables_shared(plan, a, b) > 0))
  proof pairs_are_half(plan.guests.keys(), (a, b) => max(tables_shared(plan, a, b) - 1, 0))
  proof pairs_are_half(plan.guests.keys(), (a, b) => Int(is_reunion(plan, a, b)))
  var tally = Tally {}
  (pairs, known) = (all_pairs(plan), who_know_each_other(plan))
  for at, pair in pairs {
    invariant tally.meetings
      == pairs[..at].sum(it => Int(tables_shared(plan, it.first, it.second) > 0))
    invariant tally.repeats
      == pairs[..at].sum(it => max(tables_shared(plan, it.first, it.second) - 1, 0))
    invariant tally.reunions == pairs[..at].sum(it => Int(is_reunion(plan, it.first, it.second)))

    times = times_together(plan, pair.first, pair.second)
    tally.add_pair(times, has_pair(known, pair.first, pair.second))
  }

  spec guests = plan.guests.keys()
  prove every a in guests {
    meetings_of(plan, a) == guests.sum(b => Int(tables_shared(plan, a, b) > 0))
  }

  prove 2 * tally.meetings == guests.sum(a => meetings_of(plan, a))
  prove 2 * tally.repeats == guests.sum(a => repeats_of(plan, a))
  prove every a in guests {
    reunions_of(plan, a) == guests.sum(b => Int(is_reunion(plan, a, b)))
  }

  prove 2 * tally.reunions == guests.sum(a => reunions_of(plan, a))
  tally
}

// The pairs, and the two guests in each, are in the order of the guest list.
pub fn repeated_pairs(plan: Plan) -> List<Pair> {
  // Two guests are listed once if they share a table more than once, and nobody else is listed.
  claim every a: GuestId {
    every b: GuestId {
      result.count(pair => pair.is_of(a, b))
        == Int(plan.guests.has(a) and plan.guests.has(b) and tables_shared(plan, a, b) > 1)
    }
  } by {
    repeated_pair_once(plan, a, b)
  }

  all_pairs(plan).filter(pair => times_together(plan, pair.first, pair.second) > 1)
}

fn all_pairs(plan: Plan) -> List<Pair> { pairs_among(plan.guests.keys()) }

spec fn pairs_of(guests: [GuestId]) -> [Pair] {
  first = guests.first() else return []
  guests[1..].map(second => Pair { first, second }) + pairs_of(guests[1..])
}

// The pairs who share one of the plan's tables, table by table.
pub fn pairs_together(plan: Plan, seating: Seating) -> List<Pair> {
  claim every a: GuestId {
    every b: GuestId {
      if plan.fits(seating) {
        result.any(it => it.is_of(a, b)) == share_a_table(seating, a, b)
      }
    }
  }

  pairs = plan.tables.keys().flat_map(id => pairs_at(seating, id))
  prove every a, seat in seating.seats {
    every b: GuestId {
      if plan.tables.keys().has(seat.table_id) and share_a_table(seating, a, b) {
        pairs.any(it => it.is_of(a, b))
      }
    }
  }

  pairs
}

// The pairs, and the two guests in each, are in the order of their seats.
pub fn pairs_at(seating: Seating, table_id: TableId) -> List<Pair> {
  claim every a: GuestId {
    every b: GuestId {
      result.any(it => it.is_of(a, b))
        == (share_a_table(seating, a, b) and seating.table_of(a) == table_id)
    }
  } by {
    pair_once(seating.guests_at(table_id), a, b)
  }

  pairs_among(seating.guests_at(table_id))
}

fn pairs_among(guests: [GuestId]) -> List<Pair> {
  claim result == pairs_of(guests)

  var pairs = List<Pair>()
  for at, first in guests {
    invariant pairs + pairs_of(guests[at..]) == pairs_of(guests)

    pairs.append(guests[at + 1..].map(second => Pair { first, second }))
  }

  pairs
}

// Nobody meets themselves, or meets someone who doesn't meet them.
pub proof fn meetings_are_mutual(plan: Plan, a: GuestId, b: GuestId) {
  claim times_together(plan, a, a) == 0
  claim times_together(plan, a, b) == times_together(plan, b, a)
}
