// Why the search for a place misses none.
part of making_room

// If a guest could be seated by moving just `mover`, who may be that guest, the search isn't stuck.
pub proof fn place_would_be_found(
  plan: Plan,
  before: Seating,
  after: Seating,
  newcomers: [GuestId],
  guest: GuestId,
  mover: GuestId,
) {
  require plan.fits(after), plan.keeps_apart(after)
  require newcomers.has(guest), not before.seats.has(guest), after.seats.has(guest)
  require if after.seats.has(mover) { newcomers.has(mover) }
  require mover == guest or after.seats.has(mover) == before.seats.has(mover)
  require every other: GuestId {
    other == guest or other == mover or after.seats.get(other) == before.seats.get(other)
  }

  claim not is_stuck_everywhere(plan, before, newcomers)

  taken = after.seats[guest]
  if mover == guest or before.table_of(mover) != taken.table_id {
    prove is_free(taken, plan, before)
    prove Place { guest, free: taken, mover: none }.keeps_apart(plan, before)
  } else {
    moved_to = after.seats[mover]
    prove keeps_apart_at(plan, before, guest, taken.table_id, mover)
    if moved_to.table_id == taken.table_id {
      // The mover is no obstacle, and one of their two seats was free.
      spare = if before.seats[mover] == taken { moved_to } else { taken }
      prove is_free(spare, plan, before)
      prove Place { guest, free: spare, mover: none }.keeps_apart(plan, before)
    } else {
      prove is_free(moved_to, plan, before)
      prove keeps_apart_at(plan, before, mover, moved_to.table_id, none)
      prove Place { guest, free: moved_to, mover }.keeps_apart(plan, before)
    }
  }
}

pub proof fn all_fit_if_none_are_kept_apart(plan: Plan, seating: Seating, newcomers: [GuestId]) {
  require plan.apart.is_empty(), is_stuck_everywhere(plan, seating, newcomers)
  claim every seat: Seat {
    if is_free(seat, plan, seating) {
      every guest in newcomers { seating.seats.has(guest) }
    }
  } by {
    prove every guest in newcomers {
      Place { guest, free: seat, mover: none }.keeps_apart(plan, seating)
    }
  }
}
