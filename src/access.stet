// Who may see and do what. Queries and mutations get their dinners from these functions, and don't
// test the user themselves.
import calls
import server/backend { Staff, User }
import server/private_rows { Private }
import ../share/plan { CourseId }
import ./dinner { Dinner }
import ./roles { Role }
import ./state { dinner_in, State }

pub fn is_organizer(user: User) -> Bool { user.role >= Role.organizer.rank() }

// A row's dinner, if the user may see it.
spec fn shown_of(user: User, id: Str, row: Private<Dinner>?) -> Dinner? {
  saved = try dinner_in(row, id)
  if user.role >= Role.organizer.rank() or saved.hosts.has(user.id) { saved } else { none }
}

// Returns none if the user may not see this dinner.
pub fn open(user: User, id: Str, stored: Private<Dinner>) -> Dinner? {
  claim identical(result, shown_of(user, id, stored))
  claim if result is some(opened) {
    user.role >= Role.organizer.rank() or opened.hosts.has(user.id)
  }

  found = try stored.read(private_rows.read_as(id))
  if is_organizer(user) or found.hosts.has(user.id) { found } else { none }
}

pub data Opened { id: Text, dinner: Dinner }

pub spec fn shown(db: State, user: User, id: Str) -> Dinner? {
  shown_of(user, id, db.dinners.row(id))
}

// Whether these are just the dinners that the user may see, in the order of their ids.
pub spec fn are_all_shown(found: [Opened], db: State, user: User) -> Bool {
  found.map(it => it.id).strictly_sorted((a, b) => a < b)
    and (every it in found { identical(shown(db, user, it.id), some(it.dinner)) })
    and every id: Text { shown(db, user, id) is none or found.any(it => it.id == id) }
}

pub fn all_to_see(db: State, user: User) -> List<Opened> {
  claim are_all_shown(result, db, user)

  var found = List<Opened>()
  ids = db.dinners.all().keys()
  for at, id in ids {
    invariant found.map(it => it.id).strictly_sorted((a, b) => a < b)
    invariant every it in found {
      ids[..at].has(it.id) and identical(shown(db, user, it.id), some(it.dinner))
    }

    invariant every done in ids[..at] {
      shown(db, user, done) is none or found.any(it => it.id == done)
    }

    if db.dinners.get(id) is some(stored) and open(user, id, stored) is some(saved) {
      found.push(Opened { id, dinner: saved })
    }
  }

  found
}

// A stranger can't tell a dinner that's hidden from them from one that doesn't exist.
pub fn to_see(db: State, user: User, id: Str) -> Dinner {
  claim succeeds == (shown(db, user, id) is not none)
  claim if succeeds { identical(dinner_in(db.dinners.row(id), id), some(result)) }

  if db.dinners.get(id) is some(stored) and open(user, id, stored) is some(found) { return found }
  fail calls.not_found("That dinner has been deleted, or you aren't one of its hosts.")
}

pub fn to_organize(db: State, organizer: Staff, id: Str) -> Dinner {
  to_see(db, User.of_staff(organizer), id)
}

// For a change to the plan or to what's brought in, and for deleting the dinner.
pub fn to_replan(db: State, organizer: Staff, id: Str) -> Dinner {
  saved = to_organize(db, organizer, id)
  check_unlocked(saved)
  saved
}

fn check_unlocked(saved: Dinner) {
  if saved.is_locked {
    fail calls.invalid("The plan is locked. An organizer has to unlock it first.")
  }
}

spec fn is_theirs_to_arrange(user: User, saved: Dinner, course_id: CourseId) -> Bool {
  if any _, hosted in saved.hosts { hosted == course_id } {
    saved.hosts.get(user.id) == course_id
  } else {
    user.role >= Role.organizer.rank()
  }
}

// The dinner's screen asks this too, so the page offers only what the server would allow.
pub fn may_arrange(user: User, saved: Dinner, course_id: CourseId) -> Bool {
  claim result == is_theirs_to_arrange(user, saved, course_id)

  saved.hosts.get(user.id) == course_id or (is_organizer(user) and saved.host_of(course_id) is none)
}

pub fn to_arrange(db: State, user: User, id: Str, course_id: CourseId) -> Dinner {
  claim if succeeds { identical(dinner_in(db.dinners.row(id), id), some(result)) }
  claim succeeds
    == (dinner_in(db.dinners.row(id), id) is some(it)
      and not it.is_locked
      and is_theirs_to_arrange(user, it, course_id))

  saved = to_see(db, user, id)
  if not may_arrange(user, saved, course_id) {
    fail calls.forbidden("You can only change your own course.")
  }

  check_unlocked(saved)
  saved
}
