// Pairs of guests, gathered so that they're quick to look up. A set says nothing of why its pairs
// are in it, so each is named for that: they know each other, meet in another course, or are kept
// apart.
import ./plan { CourseId, Plan }
import ./reseating { meet_in_another }
import ./seating { GuestId, Pair }
import ./tally { pairs_together, share_a_table }

// Each pair is under both of its guests.
pub type PairSet = Map<GuestId, Set<GuestId>>

pub spec fn is_pair_in(set: PairSet, a: GuestId, b: GuestId) -> Bool {
  set.get(a) is some(others) and others.has(b)
}

pub fn has_pair(set: PairSet, a: GuestId, b: GuestId) -> Bool {
  claim result == is_pair_in(set, a, b)

  set.get(a)?.has(b) else false
}

pub fn who_know_each_other(plan: Plan) -> PairSet {
  claim every a: GuestId {
    every b: GuestId { is_pair_in(result, a, b) == plan.know_each_other(a, b) }
  }

  who_know_each_other_except(plan, Map())
}

pub fn who_know_each_other_except(plan: Plan, left_out: PairSet) -> PairSet {
  claim every a: GuestId {
    every b: GuestId {
      is_pair_in(result, a, b) == (plan.know_each_other(a, b) and not is_pair_in(left_out, a, b))
    }
  }

  var set = PairSet()
  if not plan.some_know_each_other() { return set }
  guests = plan.guests.keys()
  for at, guest in guests {
    invariant every a: GuestId {
      every b: GuestId {
        is_pair_in(set, a, b)
          == (guests[..at].has(a) and plan.know_each_other(a, b) and not is_pair_in(left_out, a, b))
      }
    }

    var theirs = plan.known_to(guest)
    theirs.retain(other => not has_pair(left_out, guest, other))
    set[guest] = theirs
  }

  set
}

pub fn who_meet_in_another_course(plan: Plan, course_id: CourseId) -> PairSet {
  claim if plan.is_sound() {
    every a: GuestId {
      every b: GuestId {
        is_pair_in(result, a, b) == meet_in_another(plan, course_id, a, b)
      }
    }
  }

  var set = PairSet()
  for at, other in plan.courses {
    invariant if plan.is_sound() {
      every a: GuestId {
        every b: GuestId {
          is_pair_in(set, a, b)
            == plan.courses[..at].any(it => it.id != course_id and share_a_table(it.seating, a, b))
        }
      }
    }

    if other.id != course_id { add_pairs(edit set, pairs_together(plan, other.seating)) }
  }

  set
}

pub fn who_are_kept_apart(plan: Plan) -> PairSet {
  claim every a: GuestId {
    every b: GuestId {
      a == b or is_pair_in(result, a, b) == plan.are_kept_apart(a, b)
    }
  }

  var set = PairSet()
  add_pairs(edit set, plan.apart)
  set
}

fn add_pairs(edit set: PairSet, pairs: [Pair]) {
  claim every a: GuestId {
    every b: GuestId {
      is_pair_in(set, a, b) == (is_pair_in(old set, a, b) or pairs.any(it => it.is_of(a, b)))
    }
  }

  for at, pair in pairs {
    invariant every a: GuestId {
      every b: GuestId {
        is_pair_in(set, a, b)
          == (is_pair_in(old set, a, b) or pairs[..at].any(it => it.is_of(a, b)))
      }
    }

    set.get_or_insert(pair.first, Set()).add(pair.second)
    set.get_or_insert(pair.second, Set()).add(pair.first)
  }
}
