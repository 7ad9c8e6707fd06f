// The dinner that most scenes start from.
import test_tabs { BrowserTab }
import server/scenarios { TestClient }
import ../share/plan { Course, Plan }
import ../share/seating { TableId }
import ./account { signed_in }
import ./dinners { details }

pub data Party { organizer: TestClient, id: Text }

pub fn empty_party() -> Party {
  organizer = signed_in("admin")
  id = organizer.send(Server.dinners.add(details("Spring Supper")))
  Party { organizer, id }
}

pub fn Party.plan(self) -> Plan { @organizer.send(Server.dinners.board(@id)).plan }

pub fn Party.course(self, name: Str) -> Course {
  @plan().courses.first_where(it => it.name == name) else panic("no such course")
}

pub fn Party.table_id(self, number: Int) -> TableId { @plan().tables.keys()[number - 1] }

pub fn Party.open(self, person: TestClient, section: Str) -> BrowserTab {
  person.open_tab("/dinners/{@id}?show={section}")
}
