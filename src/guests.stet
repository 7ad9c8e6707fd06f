// The organizer's list of guests.
import calls { Edit, Seen }
import unicode
import server/backend { Staff }
import ../share/plan { Course, Guest, Name, Plan, stays_sound }
import ../share/seating { GuestId, max_guests }
import ./access
import ./apart
import ./circles
import ./dinner { Dinner }
import ./history
import ./names { as_read, check_name }
import ./state { State }

// `names` has one on each line, as when a column is pasted. If any is refused, none is added.
export mutation add(organizer: Staff, edit db: State, id: Text, names: Text) {
  var saved = access.to_replan(db, organizer, id)
  typed = names.lines().map(line => Text(unicode.trim(line))).filter(line => as_read(line) != "")
  if typed.is_empty() { fail calls.invalid("Enter at least one name.") }
  spec was = saved
  for line in typed {
    invariant if was.plan.is_sound() { saved.plan.is_sound() }
    invariant identical(saved.plan.courses, was.plan.courses) and identical(saved.hosts, was.hosts)

    name = Name.of(line)
      else fail calls.invalid("Put each name on a line of its own, in up to 60 characters.")
    add_one(edit saved, name)
  }

  db.save(id, saved)
}

fn add_one(edit saved: Dinner, name: Name) {
  if saved.plan.guests.size >= max_guests {
    fail calls.invalid("A dinner can have up to {max_guests} guests.")
  }

  guest_id = GuestId(saved.new_id())
  put(edit saved.plan, guest_id, Guest { name })
}

export mutation update(
  organizer: Staff,
  edit db: State,
  id: Text,
  guest_id: GuestId,
  change: Edit<Guest>,
) -> Guest {
  var saved = access.to_replan(db, organizer, id)
  edited = change.over(find(saved.plan, guest_id))
  put(edit saved.plan, guest_id, edited)
  db.save(id, saved)
  edited
}

export mutation remove(
  organizer: Staff,
  edit db: State,
  id: Text,
  guest_id: GuestId,
  seen: Seen<Guest>,
) {
  var saved = access.to_replan(db, organizer, id)
  seen.check_unchanged(find(saved.plan, guest_id))
  forget(edit saved, guest_id)
  db.save(id, saved)
}

fn put(edit plan: Plan, guest_id: GuestId, guest: Guest) {
  claim identical(plan.courses, old plan.courses)
  claim if succeeds and (old plan).is_sound() { plan.is_sound() }

  check_name(plan, :guest(guest_id), guest.name)
  plan.guests[guest_id] = guest
}

fn forget(edit saved: Dinner, guest_id: GuestId) {
  claim identical(saved.hosts, old saved.hosts)
  claim saved.plan.has_courses_of(old saved.plan)
  claim saved.plan.leaves_all_alone(old saved.plan)
  claim if (old saved.plan).is_sound() { saved.plan.is_sound() }

  circles.forget(edit saved.plan, guest_id)
  history.forget(edit saved, guest_id)
  apart.forget(edit saved.plan, guest_id)
  strike_off(edit saved.plan, guest_id)
}

fn strike_off(edit plan: Plan, guest_id: GuestId) {
  claim plan.has_courses_of(old plan)
  claim plan.leaves_all_alone(old plan)
  claim if (old plan).is_sound() { plan.is_sound() }

  plan.pins = plan.pins.without(guest_id)
  plan.courses = plan.courses.map(it => Course {
    ..it,
    seating: it.seating.without(guest_id),
    away: it.away.filter(other => other != guest_id),
  })

  plan.guests.retain((other, _) => other != guest_id)

  proof stays_sound(old plan, plan)
}

pub fn find(plan: Plan, guest_id: GuestId) -> Guest {
  plan.guests.get(guest_id) else fail calls.not_found("That guest is no longer on the list.")
}
