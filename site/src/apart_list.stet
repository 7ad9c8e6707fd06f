// The guests who are kept apart, and how the organizer enters them.
import icons
import widgets/dialog
import ../../share/plan { CourseId }
import ../../share/seating { GuestId, Pair }
import ../../src/apart { Question }
import ../../src/dinners { Board }
import ./apart_question { ApartQuestion }
import ./guest_picker { GuestPicker }
import ./layout { IconButton }
import ./questions { asking }

pub view ApartList(board: Board) {
  action lift(pair: Pair, names: Text) {
    skip if running

    if await dialog.confirm("Let {names} share a table?", accept: "Let them") {
      await Server.apart.lift(board.id, pair)
    }
  }

  <ul class="list apart" tabindex="0" aria-label="Guests who are kept apart">
    for pair in board.plan.apart.reversed() key (pair.first, pair.second) {
      names = "{board.plan.guest_name(pair.first)} and {board.plan.guest_name(pair.second)}"
      <li>
        <div>{names}</div>
        if board.is_organizer {
          <IconButton
            icon={icons.trash_2}
            label="Stop keeping {names} apart"
            on.click={lift(pair, names)}
          />
        }
      </li>
    }
  </ul>
}

pub view KeepApartForm(board: Board) {
  var chosen = List<GuestId>()
  live asked = asking<Question>()

  fn keep(staying: GuestId, yielding: GuestId, agreed: List<CourseId>) {
    reply = await Server.apart.keep(board.id, staying, yielding, agreed)
    @asked.hear(reply)
    if reply is none { @chosen.retain(it => it != staying and it != yielding) }
  }

  fn agree(asked: Question, yielding: GuestId) {
    staying = if yielding == asked.first.id { asked.second.id } else { asked.first.id }
    await keep(staying, yielding, asked.courses.map(it => it.id))
  }

  <form on.submit={if @chosen.size == 2 { await keep(@chosen[0], @chosen[1], []) }}>
    <GuestPicker
      id="new-apart"
      label="Two guests to keep apart"
      plan={board.plan}
      chosen={@chosen}
      on.change={@chosen = value}
    />
    if @chosen.size > 2 { <small class="danger">"Choose just two at a time."</small> }
    <button disabled={@chosen.size != 2}>"Keep them apart"</button>
  </form>
  if @asked.question is some(question) {
    <ApartQuestion
      key={@asked.times_asked}
      question={question}
      is_asked_again={@asked.is_asked_again}
      on.agree={await agree(question, value)}
      on.decline={@asked.decline()}
    />
  }
}
