// The swap that would do a host's course the most good.
import icons { Icon }
import ../../share/seating { GuestId }
import ./room { room }

pub view SuggestionCard(here: room, has_repeats: Bool, has_reunions: Bool) {
  if here.suggestion is some(swap) {
    (first, second) = (swap.pair.first, swap.pair.second)
    repeats = swap.repeats_saved.with_noun("repeat", "repeats")
    reunions = swap.reunions_saved.abs().with_noun("reunion", "reunions")
    <section
      class="card stack suggestion offered"
      class.secret={swap.reunions_saved != 0}
      tabindex="-1"
    >
      <h3><Icon name={icons.arrow_left_right}/>"Suggested swap"</h3>
      <div class="pair">
        <Swapper here={here} guest={first}/><Swapper here={here} guest={second}/>
      </div>
      if swap.aim() is :reunions {
        <small class="muted">"No swap here would save a repeat, and this one adds none."</small>
      } else if swap.reunions_saved > 0 {
        <small class="muted">"It also saves {reunions}."</small>
      } else if swap.reunions_saved < 0 {
        <small class="muted">"It adds {reunions}, but repeats come first."</small>
      }
      <button class="primary" on.click={await here.accept(swap)}>
        "Swap to save {if swap.aim() is :repeats { repeats } else { reunions }}"
      </button>
    </section>
  } else if has_repeats {
    <p class="alert suggestion">"No single swap in this course would lower the repeats."</p>
  } else if has_reunions {
    <p class="alert suggestion secret">
      "No single swap in this course would save a reunion without adding a repeat."
    </p>
  } else if here.waiting.is_empty() {
    <p class="alert success suggestion">"Everyone has new neighbors for this course."</p>
  }
}

view Swapper(here: room, guest: GuestId) {
  seat = here.course.seating.seat_of(guest) else return

  <p>
    <strong>{here.plan.guest_name(guest)}</strong>
    <small class="muted">{here.plan.table_name(seat.table_id)}</small>
  </p>
}
