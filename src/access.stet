// Who may see and do what. Queries and mutations get their dinners from these functions, and don't
// test the user themselves.
import server/backend { User }
import server/private_rows { Private }
import ./dinner { Dinner }
import ./roles { Role }

pub fn is_organizer(user: User) -> Bool { user.role >= Role.organizer.rank() }

// Returns none if the user may not see this dinner.
pub fn open(user: User, stored: Private<Dinner>) -> Dinner? {
  claim if result is not none { user.role >= Role.organizer.rank() }

  if is_organizer(user) { stored.read(private_rows.read_as(stored.owner)) } else { none }
}
