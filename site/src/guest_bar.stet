// Says who the chosen guest is, and whom the other courses seat them with.
import icons
import ../../share/seating { GuestId }
import ../../share/tally { Tally }
import ./away_form { AwayButton }
import ./layout { IconButton }
import ./pin_forms { PinButton }
import ./room { room }

pub view GuestBar(here: room, guest: GuestId) {
  live counts = here.tallies.get(guest) else Tally {}
  live note = here.plan.guests.get(guest)?.note else ""
  live kept_from = here.plan.guests.keys().filter(it => here.plan.are_kept_apart(guest, it))
  live seat = here.course.seating.seat_of(guest)

  <section class="guest-bar" aria-label="The chosen guest">
    <div class="row">
      <div class="who" role="status">
        <h3>{here.plan.guest_name(guest)}</h3>
        <p class="muted">
          "Meets {@counts.meetings.with_noun("person", "people")}"
          " · {@counts.repeats.with_noun("repeat", "repeats")}"
          if here.plan.some_know_each_other() {
            <span class="secret">" · {@counts.reunions.with_noun("reunion", "reunions")}"</span>
          }
          if not @kept_from.is_empty() {
            <span class="secret">
              " · Kept from {@kept_from.map(it => here.plan.guest_name(it)).join(", ")}"
            </span>
          }
          if here.plan.is_pinned(guest) { " · Pinned for the evening" }
          if here.course.away.has(guest) { " · Away for {here.course.name}" }
          if not @note.is_blank() { " · {@note}" }
        </p>
      </div>
      if @seat is not none and here.may_move(guest) {
        <button class="small" on.click={here.arrange(here.course.seating.without(guest))}>
          "Unseat"
        </button>
      }
      if here.board.is_organizer {
        <PinButton board={here.board} guest={guest} offered={@seat}/>
        <AwayButton board={here.board} guest={guest}/>
      }
      <IconButton icon={icons.x} label="Done" on.click={here.choose(none)}/>
    </div>
    <dl>
      for course in here.plan.courses if course.id != here.course.id {
        company = tally.companions(course.seating, guest).map(id => here.plan.guest_name(id))
        <div>
          <dt>{course.name}</dt>
          <dd>
            if course.away.has(guest) {
              "Away"
            } else if company.is_empty() {
              "Nobody yet"
            } else {
              {company.join(", ")}
            }
          </dd>
        </div>
      }
    </dl>
  </section>
}
