// The club's dinners.
import calls { Edit, Seen }
import time
import server/backend { Staff, Tx, User }
import ../share/plan { CourseId, Plan }
import ./access
import ./account
import ./courses
import ./dinner { Dinner }
import ./state { Names, State }

pub type Details = dinner.Details

// `own_course` is the name of the one that the user hosts.
pub data Summary {
  key id: Text,
  details: Details,
  guest_count: Int,
  course_count: Int,
  own_course: Text?,
}

pub data Host { id: Text, name: Text }

// All that a dinner's screen shows.
pub data Board {
  id: Text,
  details: Details,
  plan: Plan,
  hosts: Map<CourseId, Host>,
  own_course: CourseId?,
  arrangeable: List<CourseId>,
  is_locked: Bool,
  is_organizer: Bool,
}

// Gives the dinners that the user may see, earliest first.
export query list(user: User, db: State) -> List<Summary> {
  summarize(access.all_to_see(db, user), user)
}

fn summarize(visible: [access.Opened], user: User) -> List<Summary> {
  summaries = visible.map(opened => {
    saved = opened.dinner
    Summary {
      id: opened.id,
      details: saved.details,
      guest_count: saved.plan.guests.size,
      course_count: saved.plan.courses.size,
      own_course: saved.plan.courses.first_where(it => it.id == saved.hosts.get(user.id))?.name,
    }
  })

  summaries.sorted_by(summary => summary.details.date)
}

export query board(user: User, db: State, id: Text) -> Board {
  board_of(id, access.to_see(db, user, id), user, db.names)
}

// This isn't given the other dinners, so it can't tell anything about them.
fn board_of(id: Str, saved: Dinner, user: User, names: Names) -> Board {
  var hosts = Map<CourseId, Host>()
  for host_id, course_id in saved.hosts {
    hosts[course_id] = Host { id: host_id, name: account.name_of(names, host_id) }
  }

  Board {
    id,
    details: saved.details,
    plan: saved.plan,
    hosts,
    own_course: saved.hosts.get(user.id),
    arrangeable: saved.plan.courses
      .map(it => it.id)
      .filter(it => not saved.is_locked and access.may_arrange(user, saved, it)),
    is_locked: saved.is_locked,
    is_organizer: access.is_organizer(user),
  }
}

// Nor does it tell of those that were brought in, beyond the plan's pairs who have met before.
pub proof fn board_hides_what_was_brought_in(
  id: Str,
  saved: Dinner,
  other: Dinner,
  user: User,
  names: Names,
) {
  require identical(other, Dinner { ..saved, brought_in: other.brought_in })
  claim if board_of(id, saved, user, names) returns one
      and board_of(id, other, user, names) returns another {
    identical(one, another)
  }
}

export mutation add(_: Staff, edit db: State, edit tx: Tx, details: Details) -> Text {
  check_not_past(details.date, tx.now)
  var planned = Dinner { details }
  courses.append(edit planned, "Starter")
  courses.append(edit planned, "Main")
  courses.append(edit planned, "Dessert")
  id = tx.new_id()
  db.add(id, planned)
  id
}

export mutation update(
  organizer: Staff,
  edit db: State,
  edit tx: Tx,
  id: Text,
  change: Edit<Details>,
) -> Details {
  var saved = access.to_organize(db, organizer, id)
  details = change.over(saved.details)
  if details.date != saved.details.date { check_not_past(details.date, tx.now) }
  saved.details = details
  db.save(id, saved)
  details
}

export mutation set_locked(organizer: Staff, edit db: State, id: Text, is_locked: Bool) {
  db.save(id, Dinner { ..access.to_organize(db, organizer, id), is_locked })
}

export mutation delete(organizer: Staff, edit db: State, id: Text, seen: Seen<Details>) {
  seen.check_unchanged(access.to_replan(db, organizer, id).details)
  db.dinners.remove(id)
}

// The server doesn't know the club's time zone, so a day has passed once it's over everywhere.
fn check_not_past(date: time.Date, now: Moment) {
  if date < time.date(now - 12h) {
    fail calls.invalid("That date has already passed.", field: "date")
  }
}
