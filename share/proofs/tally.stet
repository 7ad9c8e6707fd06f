// Lemmas about the list of all pairs.
part of tally

// Adding up something mutual pair by pair gives half as much as adding it up guest by guest.
proof fn pairs_are_half(guests: [GuestId], amount: fn(GuestId, GuestId) -> Int) {
  require every a in guests {
    amount(a, a) == 0 and every b in guests { amount(a, b) == amount(b, a) }
  }

  claim 2 * pairs_of(guests).sum(pair => amount(pair.first, pair.second))
    == guests.sum(a => guests.sum(b => amount(a, b)))

  if guests.size > 0 {
    first = guests[0]
    rest = guests[1..]
    pairs_are_half(rest, amount)
    prove rest.map(second => Pair { first, second }).sum(pair => amount(pair.first, pair.second))
      == rest.sum(b => amount(first, b))
    prove every a in guests {
      guests.sum(b => amount(a, b)) == amount(first, a) + rest.sum(b => amount(a, b))
    }

    sums_add(
      rest,
      a => guests.sum(b => amount(a, b)),
      a => amount(first, a),
      a => rest.sum(b => amount(a, b)),
    )
  }
}

pub proof fn sums_add(
  guests: [GuestId],
  whole: fn(GuestId) -> Int,
  one: fn(GuestId) -> Int,
  other: fn(GuestId) -> Int,
) {
  require every guest in guests { whole(guest) == one(guest) + other(guest) }
  claim guests.sum(whole) == guests.sum(one) + guests.sum(other)
}

proof fn pair_once(guests: [GuestId], a: GuestId, b: GuestId) {
  require guests.all_distinct(it => it)
  claim pairs_of(guests).count(pair => pair.is_of(a, b))
    == Int(a != b and guests.has(a) and guests.has(b))

  if guests.size > 0 {
    first = guests[0]
    rest = guests[1..]
    pair_once(rest, a, b)
    listed_once(rest, a)
    listed_once(rest, b)
    prove not rest.has(first)
    prove rest.map(second => Pair { first, second }).count(pair => pair.is_of(a, b))
      == if first == a {
        rest.count(it => it == b)
      } else if first == b {
        rest.count(it => it == a)
      } else {
        0
      }
  }
}

proof fn listed_once(guests: [GuestId], guest: GuestId) {
  require guests.all_distinct(it => it)
  claim guests.count(it => it == guest) == Int(guests.has(guest))
}

proof fn repeated_pair_once(plan: Plan, a: GuestId, b: GuestId) {
  spec pairs = pairs_of(plan.guests.keys())
  claim pairs.filter(it => tables_shared(plan, it.first, it.second) > 1).count(it => it.is_of(a, b))
    == Int(plan.guests.has(a) and plan.guests.has(b) and tables_shared(plan, a, b) > 1)

  pair_once(plan.guests.keys(), a, b)
  prove tables_shared(plan, a, b) == tables_shared(plan, b, a)
  prove tables_shared(plan, a, a) == 0
  kept_or_dropped(pairs, it => tables_shared(plan, it.first, it.second) > 1, a, b)
}

proof fn kept_or_dropped(pairs: [Pair], keep: fn(Pair) -> Bool, a: GuestId, b: GuestId) {
  spec is_kept = keep(Pair { first: a, second: b })

  require keep(Pair { first: b, second: a }) == is_kept

  claim pairs.filter(keep).count(it => it.is_of(a, b))
    == if is_kept { pairs.count(it => it.is_of(a, b)) } else { 0 }
}
