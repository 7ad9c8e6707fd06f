// Whom one guest sits with, course by course.
import icons { Icon }
import ../../share/plan { Plan }
import ../../share/seating { GuestId }
import ../../share/tally
import ./layout { TitledDialog }

pub view EveningDialog(plan: Plan, guest: GuestId, on.close) {
  live people = tally.of_guest(plan, guest).meetings.with_noun("person", "people")

  <TitledDialog
    title="{plan.guest_name(guest)} meets {@people}"
    is_printable={true}
    on.close={on.close()}
  >
    for at, course in plan.courses {
      seat = plan.whereabouts(course, guest) else "No seat yet"
      <section class="sitting">
        <h3>"{course.name} " <small class="muted">{seat}</small></h3>
        <div class="row">
          for other in tally.companions(course.seating, guest) {
            is_repeat = plan.courses[..at].any(it => tally.are_together(it.seating, guest, other))
            <span class="badge" class.danger={is_repeat}>
              {plan.guest_name(other)}
              if is_repeat { " again" <Icon name={icons.repeat}/> }
            </span>
          }
        </div>
      </section>
    }
    <button on.click={on.close()}>"Close"</button>
  </TitledDialog>
}
