// The seats round a table, and the guests who are waiting for one.
import icons { Icon }
import ../../share/seating { GuestId, Seat }
import ./room { room }

pub view SeatButton(here: room, seat: Seat) {
  if here.course.seating.guest_in(seat) is some(guest) {
    <GuestButton here={here} guest={guest}/>
  } else {
    <button class="plain seat vacant" aria-label="{here.plan.seat_name(seat)}, empty" disabled>"Empty"</button>
  }
}

pub view GuestButton(here: room, guest: GuestId) {
  live name = here.plan.guest_name(guest)
  live seat = here.course.seating.seat_of(guest)
  live known_here = @seat.map(it => here.outlook.known(guest, it.table_id)) else 0
  live knows_chosen = here.chosen is some(chosen) and here.outlook.meet_elsewhere(chosen, guest)

  <button
    class="plain seat"
    class.repeated={@known_here > 0}
    class.acquainted={@knows_chosen}
    aria-label={@name}
    aria-describedby="about-{Int(guest)}"
    aria-pressed={here.chosen == guest}
    on.click={here.choose(if here.chosen == guest { none } else { guest })}
  >
    <span class="name">{@name}</span>
    <span class="about" id="about-{Int(guest)}">
      "meets {here.tallies.get(guest)?.meetings else 0}"
      if @known_here > 0 {
        <span class="again"><Icon name={icons.repeat}/>"{@known_here}"<span class="sr-only">" repeated here"</span></span>
      }
      if here.plan.is_pinned(guest) {
        <span class="pinned"><Icon name={icons.pin}/><span class="sr-only">"pinned"</span></span>
      }
    </span>
  </button>
}
