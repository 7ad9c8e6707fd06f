// The dinner that most scenes start from.
import calls { Edit }
import test_tabs { BrowserTab }
import server/scenarios { TestClient }
import ../share/plan { Course, Plan }
import ../share/seating { TableId }
import ./account { signed_in }
import ./dinners { details }
import ./people { invited }
import ./hosts

pub data Party { organizer: TestClient, id: Text }

pub fn empty_party() -> Party {
  organizer = signed_in("admin")
  id = organizer.send(Server.dinners.add(details("Spring Supper")))
  Party { organizer, id }
}

pub fn Party.plan(self) -> Plan { @organizer.send(Server.dinners.board(@id)).plan }

pub fn Party.course(self, name: Str) -> Course {
  @plan().courses.first_where(it => it.name == name) else panic("no such course")
}

pub fn Party.table_id(self, number: Int) -> TableId { @plan().tables.keys()[number - 1] }

pub fn Party.open(self, person: TestClient, section: Str) -> BrowserTab {
  person.open_tab("/dinners/{@id}?show={section}")
}

// Invites a new member, and gives them a course.
pub fn Party.host(self, name: Str, course_name: Str) -> TestClient {
  (member, member_id) = invited(name)
  @give(course_name, member_id)
  member
}

pub fn Party.give(self, course_name: Str, host_id: Text?) {
  course_id = @course(course_name).id
  was = @organizer.send(Server.dinners.board(@id)).hosts.get(course_id).map(it => Text(it.id))
  _ = @organizer.send(Server.hosts.choose(@id, course_id, Edit.of(was, host_id)))
}
