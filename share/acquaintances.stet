// Who knew whom before the dinner, and whom the other courses have already brought together.
import ./plan { CourseId, Plan }
import ./reseating { meet_in_another }
import ./seating { GuestId, Pair }
import ./tally { pairs_together, share_a_table }

pub type Acquaintances = Map<GuestId, Set<GuestId>>

pub spec fn have_met(met: Acquaintances, a: GuestId, b: GuestId) -> Bool {
  met.get(a) is some(others) and others.has(b)
}

pub fn known_before(plan: Plan) -> Acquaintances {
  claim every a: GuestId {
    every b: GuestId { have_met(result, a, b) == plan.know_each_other(a, b) }
  }

  known_but_not_met(plan, Map())
}

pub fn are_acquainted(met: Acquaintances, a: GuestId, b: GuestId) -> Bool {
  claim result == have_met(met, a, b)

  met.get(a)?.has(b) else false
}

// Whom each guest meets in the other courses.
pub fn met_outside(plan: Plan, course_id: CourseId) -> Acquaintances {
  claim if plan.is_sound() {
    every a: GuestId {
      every b: GuestId {
        have_met(result, a, b) == meet_in_another(plan, course_id, a, b)
      }
    }
  }

  var met = Acquaintances()
  for at, other in plan.courses {
    invariant if plan.is_sound() {
      every a: GuestId {
        every b: GuestId {
          have_met(met, a, b)
            == plan.courses[..at].any(it => it.id != course_id and share_a_table(it.seating, a, b))
        }
      }
    }

    if other.id != course_id { introduce(edit met, pairs_together(plan, other.seating)) }
  }

  met
}

// Whom each guest knew before the dinner, and isn't among those that they've `met` at it.
pub fn known_but_not_met(plan: Plan, met: Acquaintances) -> Acquaintances {
  claim every a: GuestId {
    every b: GuestId {
      have_met(result, a, b) == (plan.know_each_other(a, b) and not have_met(met, a, b))
    }
  }

  var known = Acquaintances()
  if not plan.has_acquaintances() { return known }
  guests = plan.guests.keys()
  for at, guest in guests {
    invariant every a: GuestId {
      every b: GuestId {
        have_met(known, a, b)
          == (guests[..at].has(a) and plan.know_each_other(a, b) and not have_met(met, a, b))
      }
    }

    var theirs = plan.known_to(guest)
    theirs.retain(other => not are_acquainted(met, guest, other))
    known[guest] = theirs
  }

  known
}

// Whom each guest is kept from.
pub fn kept_from(plan: Plan) -> Acquaintances {
  claim every a: GuestId {
    every b: GuestId {
      a == b or have_met(result, a, b) == plan.are_kept_apart(a, b)
    }
  }

  var kept = Acquaintances()
  introduce(edit kept, plan.apart)
  kept
}

fn introduce(edit met: Acquaintances, pairs: [Pair]) {
  claim every a: GuestId {
    every b: GuestId {
      have_met(met, a, b) == (have_met(old met, a, b) or pairs.any(it => it.is_of(a, b)))
    }
  }

  for at, pair in pairs {
    invariant every a: GuestId {
      every b: GuestId {
        have_met(met, a, b) == (have_met(old met, a, b) or pairs[..at].any(it => it.is_of(a, b)))
      }
    }

    met.get_or_insert(pair.first, Set()).add(pair.second)
    met.get_or_insert(pair.second, Set()).add(pair.first)
  }
}
