// The seats round a table, and the guests who are waiting for one or are away.
import icons { Icon }
import ../../share/seating { GuestId, Seat }
import ./room { room }

pub view SeatButton(here: room, seat: Seat) {
  if here.course.seating.guest_in(seat) is some(guest) {
    <GuestButton here={here} guest={guest}/>
  } else {
    <button
      class="plain seat vacant"
      aria-label="{here.plan.seat_name(seat)}, empty"
      aria-describedby="effect-{Int(seat.table_id)}-{seat.number}"
      disabled={not here.may_arrange}
      on.click={here.move_to(seat)}
    >
      "Empty"
      <Effect here={here} seat={seat}/>
    </button>
  }
}

pub view GuestButton(here: room, guest: GuestId) {
  live name = here.plan.guest_name(guest)
  live seat = here.course.seating.seat_of(guest)
  live repeats_here = @seat.map(it => here.outlook.repeats.count_at(guest, it.table_id)) else 0
  live reunions_here = here.reunions_at_table(guest)
  live is_staying = @seat is some(seat) and here.outlook.stays_at(guest, seat.table_id) > 0
  live meets_chosen = here.chosen is some(chosen) and here.outlook.repeats.counts(chosen, guest)
  live is_suggested =
    here.suggestion is some(swap) and (swap.pair.first == guest or swap.pair.second == guest)

  fn press() {
    if here.chosen == guest {
      here.choose(none)
    } else if here.mover is not none and @seat is some(seat) {
      here.move_to(seat)
    } else {
      here.choose(guest)
    }
  }

  <button
    id="guest-{Int(guest)}"
    class="plain seat"
    class.repeated={@repeats_here > 0}
    class.staying={@is_staying}
    class.meets-chosen={@meets_chosen}
    class.suggested={@is_suggested and here.chosen is none}
    aria-label={@name}
    aria-describedby="about-{Int(guest)}"
    aria-pressed={here.chosen == guest}
    on.click={press()}
    on.pointerdown={if here.may_move(guest) { here.drag.begin(guest, event.handle) }}
  >
    <span class="name">{@name}</span>
    <span class="about" id="about-{Int(guest)}">
      "meets {here.tallies.get(guest)?.meetings else 0}"
      if @repeats_here > 0 {
        <span class="again">
          <Icon name={icons.repeat}/>"{@repeats_here}"<span class="sr-only">" repeated here"</span>
        </span>
      }
      if @reunions_here > 0 {
        <span class="reunion secret">
          <Icon name={icons.handshake}/>
          "{@reunions_here}"
          <span class="sr-only">" already known here"</span>
        </span>
      }
      if @is_staying {
        <span class="stay">
          <Icon name={icons.armchair}/><span class="sr-only">"stays at this table"</span>
        </span>
      }
      if here.plan.is_pinned(guest) {
        <span class="pinned"><Icon name={icons.pin}/><span class="sr-only">"pinned"</span></span>
      }
      if @seat is some(seat) { <Effect here={here} seat={seat}/> }
    </span>
  </button>
}

// What moving the chosen guest to this seat would do to the repeats, and to the reunions, if it's
// allowed.
view Effect(here: room, seat: Seat) {
  mover = here.mover else return

  if here.course.away.has(mover) { return }

  is_same_table = here.course.seating.seat_of(mover)?.table_id == seat.table_id

  if is_same_table or here.plan.pins.guest_in(seat) is not none { return }

  id: HtmlName = "effect-{Int(seat.table_id)}-{seat.number}"

  if not here.plan.apart.is_empty() and not here.outlook.allows(mover, seat) {
    <span id={id} class="effects secret">
      <span class="kept-apart"><Icon name={icons.ban}/>"Not here"</span>
    </span>
    return
  }

  change = here.outlook.effect_of(:repeats, mover, seat)
  reunions = if here.plan.some_know_each_other() {
    here.outlook.effect_of(:reunions, mover, seat)
  } else {
    0
  }

  <span id={id} class="effects screen-only">
    if reunions != 0 {
      <span class="on-reunions secret" class.better={reunions < 0}>
        <Icon name={icons.handshake}/>{signed(reunions)}<span class="sr-only">" in reunions"</span>
      </span>
    }
    <span class="effect" class.better={change < 0} class.worse={change > 0}>{signed(change)}</span>
  </span>
}

fn signed(change: Int) -> Text {
  if change < 0 { "−{-change}" } else if change > 0 { "+{change}" } else { "±0" }
}
