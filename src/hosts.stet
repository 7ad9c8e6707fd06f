// Who hosts each course.
import calls { Edit }
import server/backend { Staff, Tx }
import ../share/plan { CourseId }
import ./access
import ./account
import ./courses
import ./dinner { Dinner }
import ./state { Names, State }

// Gives a course to the member with this account id, or to nobody. Its seating stays as it is.
export mutation choose(
  organizer: Staff,
  edit db: State,
  edit tx: Tx,
  id: Text,
  course_id: CourseId,
  change: Edit<Text?>,
) -> Text? {
  var saved = access.to_organize(db, organizer, id)
  _ = courses.find(saved.plan, course_id)
  chosen = change.over(saved.host_of(course_id))
  saved.dismiss_host(course_id)
  if chosen is some(host_id) {
    if tx.members.get(host_id)?.disabled != false {
      fail calls.invalid("That person's account has been disabled or removed.")
    }

    if saved.hosts.has(host_id) {
      fail calls.invalid(
        "{account.name_of(db.names, host_id)} already hosts a course of this dinner."
      )
    }

    saved.hosts[host_id] = course_id
  }

  db.save(id, saved)
  chosen
}

pub fn names_by_course(saved: Dinner, names: Names) -> Map<CourseId, Text> {
  Map.of_pairs(
    saved.hosts.map((host_id, hosted) => (hosted, Text(account.name_of(names, host_id))))
  )
}
