// One course's tables, with the evening's figures beside them.
import icons { Icon }
import locale
import ../../share/filling
import ../../share/making_room { why_waiting }
import ../../share/plan { Course, Plan }
import ../../share/seating { Pair, Seating }
import ../../share/tally
import ../../src/dinners { Board }
import ./dragged_guest { DraggedGuest }
import ./floor_toolbar { FloorToolbar }
import ./guest_bar { GuestBar }
import ./room { room }
import ./seat_buttons { GuestButton }
import ./suggestion_card { SuggestionCard }
import ./table_drawing { TableDrawing }

pub view CourseFloor(board: Board, course: Course, repeated: [Pair]) {
  live here = room(board, course)
  live pairs = repeated.filter(it => tally.are_together(course.seating, it.first, it.second))
  live reunited = tally.pairs_together(board.plan, course.seating)
    .filter(it => @here.know_each_other(it.first, it.second))

  <div
    class="with-aside"
    on.keydown.escape={@here.choose(none)}
    on.touchmove={if @here.drag.is_lifted { event.prevent_default() }}
  >
    <div class="room">
      <FloorToolbar here={@here}/>
      <div class="floor">
        for table_id, _ in board.plan.tables { <TableDrawing here={@here} table_id={table_id}/> }
      </div>
      <Legend here={@here}/>
      if @here.drag.is_lifted {
        <DraggedGuest here={@here}/>
      } else if @here.chosen is some(guest) {
        <GuestBar here={@here} guest={guest}/>
      }
    </div>
    <aside class="stack">
      <Figures here={@here}/>
      if @here.may_arrange {
        <SuggestionCard
          here={@here}
          has_repeats={not @pairs.is_empty()}
          has_reunions={not @reunited.is_empty()}
        />
      }
      if not @here.waiting.is_empty() { <WaitingList here={@here}/> }
      if not course.away.is_empty() { <AwayList here={@here}/> }
      if not @pairs.is_empty() {
        <section class="card stack pairs repeats">
          <h3>"Together more than once"</h3>
          <PairList here={@here} pairs={@pairs} label="Repeated pairs"/>
        </section>
      }
      if not @reunited.is_empty() {
        <section class="card stack pairs reunions secret">
          <h3>"Already know each other"</h3>
          <PairList here={@here} pairs={@reunited} label="Reunited pairs"/>
        </section>
      }
    </aside>
  </div>
}

view Legend(here: room) {
  <ul class="legend" aria-label="Key">
    <li><i class="line"></i>"Together in another course too"</li>
    if here.plan.some_know_each_other() {
      <li class="secret">
        <i class="line dotted"></i><span class="reunion"><Icon name={icons.handshake}/></span>
        "Already know each other"
      </li>
    }
    <li>
      <span class="stay"><Icon name={icons.armchair}/></span>
      "Stays at one table for two courses in a row"
    </li>
    <li><Icon name={icons.pin}/>"Pinned"</li>
    <li><i class="swatch"></i>"Meets the chosen guest elsewhere"</li>
    if here.may_arrange { <li><b class="success">"−1"</b>"Change in repeats"</li> }
    if here.may_arrange and not here.plan.apart.is_empty() {
      <li class="secret">
        <Icon name={icons.ban}/>"Would join two guests who are kept apart"
      </li>
    }
    if here.may_arrange and here.plan.some_know_each_other() {
      <li class="secret">
        <b class="reunion"><Icon name={icons.handshake}/>"−1"</b>"Change in reunions"
      </li>
    }
  </ul>
}

view Figures(here: room) {
  live total = tally.of_dinner(here.plan)
  live meetings = here.tallies.map((_, guest) => guest.meetings)
  live fewest = @meetings.min() else 0
  live most = @meetings.max() else 0

  <dl class="figures card" aria-label="The whole evening">
    <div><dt>"Meetings"</dt><dd>{@total.meetings.with_commas()}</dd></div>
    <div>
      <dt>"Repeats"</dt><dd class.danger={@total.repeats > 0}>{@total.repeats.with_commas()}</dd>
    </div>
    if here.plan.some_know_each_other() {
      <div class="secret">
        <dt>"Reunions"</dt>
        <dd class.reunion={@total.reunions > 0}>{@total.reunions.with_commas()}</dd>
      </div>
    }
    <div>
      <dt>"Each meets"</dt>
      <dd>
        if @fewest == @most { "{@most}" } else { "{@fewest}–{@most}" }
      </dd>
    </div>
  </dl>
}

view WaitingList(here: room) {
  live free_seats = here.plan.seats().size - here.course.seating.seats.size
  live shortfall = here.waiting.size - @free_seats

  // What "Seat them for me" last came to. It's explained for as long as the course stays that way.
  var filled: Seating? = none
  live reasons = if @filled == here.course.seating {
    why_waiting(here.plan, here.course)
  } else {
    []
  }

  fn fill() {
    wanted = filling.seat_the_rest(here.plan, here.course)
    @filled = wanted
    here.arrange(wanted)
  }

  <section class="card stack waiting">
    <h3>"Waiting for a seat ({here.waiting.size})"</h3>
    if @shortfall > 0 {
      <p class="alert warning">"The room is {@shortfall.with_noun("seat", "seats")} short."</p>
    }
    if here.may_arrange and @free_seats > 0 {
      <button class.primary={here.suggestion is none} on.click={fill()}>
        <Icon name={icons.wand_sparkles}/>"Seat them for me"
      </button>
    }
    if not @reasons.is_empty() {
      <div class="alert warning reasons secret" role="alert" tabindex="0">
        for at, reason in @reasons key at { <p>{reason}</p> }
      </div>
    }
    <div class="queue">
      for guest in here.waiting { <GuestButton here={here} guest={guest}/> }
    </div>
  </section>
}

view AwayList(here: room) {
  live guests = here.plan.guests.keys().filter(it => here.course.away.has(it))

  <section class="card stack away">
    <h3>"Away ({@guests.size})"</h3>
    <div class="queue">
      for guest in @guests { <GuestButton here={here} guest={guest}/> }
    </div>
  </section>
}

view PairList(here: room, pairs: [Pair], label: Str) {
  <ul class="list" tabindex="0" aria-label={label}>
    for pair in pairs key (pair.first, pair.second) row_height 52 {
      <li>
        <div>
          "{here.plan.guest_name(pair.first)} & {here.plan.guest_name(pair.second)}"
          <small>{locale.list(tally.courses_together(here.plan, pair.first, pair.second))}</small>
        </div>
      </li>
    }
  </ul>
}
