// Who may see and do what. Queries and mutations get their dinners from these functions, and don't
// test the user themselves.
import calls
import server/backend { Staff, User }
import server/private_rows { Private }
import ./dinner { Dinner }
import ./roles { Role }
import ./state { State }

pub fn is_organizer(user: User) -> Bool { user.role >= Role.organizer.rank() }

// Returns none if the user may not see this dinner.
pub fn open(user: User, stored: Private<Dinner>) -> Dinner? {
  claim if result is some(shown) {
    user.role >= Role.organizer.rank() or shown.hosts.has(user.id)
  }

  found = try stored.read(private_rows.read_as(stored.owner))
  if is_organizer(user) or found.hosts.has(user.id) { found } else { none }
}

// A stranger can't tell a dinner that's hidden from them from one that doesn't exist.
pub fn to_see(db: State, user: User, id: Str) -> Dinner {
  if db.dinners.get(id) is some(stored) and open(user, stored) is some(found) { return found }
  fail calls.not_found("That dinner has been deleted, or you aren't one of its hosts.")
}

pub fn to_organize(db: State, organizer: Staff, id: Str) -> Dinner {
  to_see(db, User.of_staff(organizer), id)
}
