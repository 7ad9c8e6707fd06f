// How the organizer pins a guest, from the list of guests or from the seating plan.
import calls
import icons { Icon }
import ../../share/pinning { Move, Question }
import ../../share/seating { GuestId, Seat, TableId }
import ../../src/dinners { Board }
import ../../src/pins
import ./layout { IconButton, TitledDialog }
import ./pin_question { PinQuestion }
import ./questions { asking }

// `offered` is the seat that the form starts at, if the guest isn't pinned yet.
pub view PinButton(board: Board, guest: GuestId, offered: Seat? = none) {
  live name = board.plan.guest_name(guest)
  var is_open = false

  label = if board.plan.is_pinned(guest) { "Change {@name}'s pin" } else { "Pin {@name}" }

  <IconButton icon={icons.pin} label={label} on.click={@is_open = true}/>
  if @is_open {
    first_choice = board.plan.pins.seat_of(guest) else offered else board.plan.seats().first()
    <TitledDialog title="Keep {@name} in one seat" on.close={@is_open = false}>
      if first_choice is some(start) {
        <PinForm board={board} guest={guest} start={start} on.close={@is_open = false}/>
      } else {
        <p>"There are no seats yet. Add the tables first."</p>
        <button on.click={@is_open = false}>"Close"</button>
      }
    </TitledDialog>
  }
}

view PinForm(board: Board, guest: GuestId, start: Seat, on.close) {
  live plan = board.plan
  live decision = calls.deciding_on(@plan.pins.seat_of(guest))
  var table_id = Int(start.table_id)
  var number = start.number
  live asked = asking<Question>()

  fn pin(seat: Seat, agreed: List<Move>) {
    reply = await Server.pins.pin(board.id, guest, @decision.seen, seat, agreed)
    @asked.hear(reply)
    if reply is none { await on.close() }
  }

  action unpin() {
    skip if running

    await Server.pins.unpin(board.id, guest, @decision.seen)
    await on.close()
  }

  <form on.submit={await pin(Seat { table_id: TableId(@table_id), number: @number }, [])}>
    <label>
      "Table"
      <select value={edit @table_id} on.change={@number = 1}>
        for id, listed in @plan.tables { <option value={Int(id)}>{listed.name}</option> }
      </select>
    </label>
    <label>
      "Seat"
      <select value={edit @number}>
        for seat in @plan.seats_at(TableId(@table_id)) key seat.number {
          holder = @plan.pins.guest_in(seat).map(id => " (pinned: {@plan.guest_name(id)})") else ""
          <option value={seat.number}>"Seat {seat.number}{holder}"</option>
        }
      </select>
    </label>
    <p class="muted">
      "They get this seat in every course, and no host can move them. "
      "Anyone who has it now trades places with them, and you'll be asked first."
    </p>
    <footer>
      if @plan.is_pinned(guest) {
        <button type="button" on.click={unpin()}><Icon name={icons.pin_off}/>"Unpin"</button>
      }
      <button type="button" on.click={on.close()}>"Cancel"</button>
      <button class="primary">"Pin"</button>
    </footer>
  </form>
  if @asked.question is some(question) {
    <PinQuestion
      key={@asked.times_asked}
      name={@plan.guest_name(guest)}
      question={question}
      is_asked_again={@asked.is_asked_again}
      on.agree={await pin(question.seat, question.moves())}
      on.decline={@asked.decline()}
    />
  }
}
