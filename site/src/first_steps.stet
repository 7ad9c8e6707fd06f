// Takes the seating plan's place until there's something to arrange.
import icons { Icon }
import ../../src/dinners { Board }

pub fn needs_first_steps(board: Board) -> Bool {
  board.plan.guests.is_empty() or board.plan.tables.is_empty() or board.plan.courses.is_empty()
}

pub view FirstSteps(board: Board) {
  if not board.is_organizer {
    <p class="empty">
      "You can arrange your course once the organizer has entered the guests and tables."
    </p>
    return
  }

  has_hosts = not board.hosts.is_empty() and board.hosts.size == board.plan.courses.size

  <div class="columns">
    <Step
      icon={icons.users}
      heading="Enter the guests"
      is_done={not board.plan.guests.is_empty()}
      href="/dinners/{board.id}?show=guests"
    >
      "Paste their names, and pin anyone who needs to stay in one seat."
    </Step>
    <Step
      icon={icons.armchair}
      heading="Set out the tables"
      is_done={not board.plan.tables.is_empty()}
      href="/dinners/{board.id}?show=tables"
    >
      "Say how many there are, and how many can sit at each."
    </Step>
    <Step
      icon={icons.concierge_bell}
      heading="Choose the hosts"
      is_done={has_hosts}
      href="/dinners/{board.id}?show=courses"
    >
      "Each arranges one course, and sees whom the others have brought together."
    </Step>
  </div>
}

view Step(icon: icons.Drawing, heading: Str, is_done: Bool, children: view(), ...a) {
  <a class="card step" aria-label={heading} ...>
    <Icon name={icon}/>
    <h2>
      {heading} if is_done { " " <span class="badge success">"Done"</span> }
    </h2>
    <p class="muted">children()</p>
  </a>
}
