// Where the organizer chooses a course's host from the club's members.
import editing { Draft }
import text_search
import widgets/combobox { Option }
import ../../share/plan { Course }
import ../../src/dinners { Host }
import ../../src/hosts
import ../../src/people { Person }
import ./layout { FormButtons, TitledDialog }

pub view HostDialog(id: Text, course: Course, host: Host?, on.close) {
  live everyone = Server.people.list()
  var search = ""
  var draft = Draft.of(host?.id)

  <TitledDialog title="Who hosts {course.name}?" on.close={on.close()}>
    <form
      edits={edit @draft}
      key={Int(course.id)}
      on.submit={
        await Server.hosts.choose(id, course.id, form)
        on.close()
      }
    >
      <label>
        "Host"
        <combobox.SelectField
          value={edit @draft}
          options={@everyone.map(members => candidates(members, @search))}
          saved={host.map(it => Option { value: it.id, label: it.name })}
          placeholder="Type a member's name"
          on.search={@search = value}
        />
      </label>
      <p class="muted">
        "Leave it blank to arrange this course yourself. If your host has no account, "
        <a href="/people">"invite them"</a>
        " first."
      </p>
      <FormButtons submit="Save" on.cancel={on.close()}/>
    </form>
  </TitledDialog>
}

// Anyone can join under any name, so each is shown with their confirmed address.
fn candidates(members: [Person], search: Str) -> List<Option> {
  members
    .filter(member => not member.is_disabled)
    .map(member => Option { value: member.id, label: "{member.name} ({member.email})" })
    .filter(option => text_search.contains(option.label, search))
}
