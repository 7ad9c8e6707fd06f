// The swap that would do a host's course the most good.
import icons { Icon }
import ../../share/seating { GuestId }
import ./room { room }

pub view SuggestionCard(here: room, has_repeats: Bool) {
  if here.suggestion is some(swap) {
    (first, second) = (swap.pair.first, swap.pair.second)
    <section class="card stack suggestion offered" tabindex="-1">
      <h3><Icon name={icons.arrow_left_right}/>"Suggested swap"</h3>
      <div class="pair">
        <Swapper here={here} guest={first}/><Swapper here={here} guest={second}/>
      </div>
      <button class="primary" on.click={await here.accept(swap)}>
        "Swap to save {swap.repeats_saved.with_noun("repeat", "repeats")}"
      </button>
    </section>
  } else if has_repeats {
    <p class="alert suggestion">"No single swap in this course would lower the repeats."</p>
  } else if here.waiting.is_empty() {
    <p class="alert success suggestion">"Everyone has new neighbors for this course."</p>
  }
}

view Swapper(here: room, guest: GuestId) {
  seat = here.course.seating.seat_of(guest) else return

  <p>
    <strong>{here.plan.guest_name(guest)}</strong>
    <small class="muted">{here.plan.table_name(seat.table_id)}</small>
  </p>
}
