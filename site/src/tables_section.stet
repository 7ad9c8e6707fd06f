// Where the organizer enters the tables.
import calls
import editing { Draft }
import icons
import widgets/dialog
import ../../share/plan { Table }
import ../../share/seating { TableId }
import ../../src/dinners { Board }
import ../../src/tables
import ./layout { Field, FormButtons, IconButton, TitledDialog }

pub view TablesSection(board: Board) {
  live seats = board.plan.seats().size.with_noun("seat", "seats")
  live guests = board.plan.guests.size.with_noun("guest", "guests")

  <div class="with-aside">
    <section class="stack">
      <h2>"{@seats} for {@guests}"</h2>
      if board.plan.tables.is_empty() {
        <p class="empty">"Add the room's tables. The same ones are used for every course."</p>
      }
      <ul class="list" tabindex="-1">
        for table_id, saved in board.plan.tables {
          <TableRow id={board.id} table_id={table_id} saved={saved}/>
        }
      </ul>
    </section>
    <form class="card" on.submit={await Server.tables.add(board.id, form)}>
      <Field label="Tables to add" name="count" type="number" value="1" required/>
      <Field label="Seats at each" name="seat_count" type="number" value="6" required/>
      <button class="primary">"Add tables"</button>
    </form>
  </div>
}

view TableRow(id: Text, table_id: TableId, saved: Table) {
  live decision = calls.deciding_on(saved)
  var is_editing = false

  action remove() {
    skip if running

    detail = "Anyone who sits there, in any course, will need a new seat."
    if await dialog.confirm(
      "Remove {saved.name}?",
      detail: detail,
      accept: "Remove",
      is_destructive: true,
    ) {
      await Server.tables.remove(id, table_id, @decision.seen)
    }
  }

  <li>
    <div>{saved.name}<small>"{saved.seat_count} seats"</small></div>
    <span class="chairs" aria-hidden="true">
      for _ in 0..saved.seat_count { <i></i> }
    </span>
    <IconButton icon={icons.pencil} label="Edit {saved.name}" on.click={@is_editing = true}/>
    <IconButton icon={icons.trash_2} label="Remove {saved.name}" on.click={remove()}/>
    if @is_editing {
      <TableDialog id={id} table_id={table_id} saved={saved} on.close={@is_editing = false}/>
    }
  </li>
}

view TableDialog(id: Text, table_id: TableId, saved: Table, on.close) {
  var draft = Draft.of(saved)

  <TitledDialog title="Edit a table" on.close={on.close()}>
    <form
      edits={edit @draft}
      key={Int(table_id)}
      on.submit={
        await Server.tables.update(id, table_id, form)
        on.close()
      }
    >
      <Field label="Name" value={edit @draft.name} required autofocus/>
      <Field label="Seats" type="number" value={edit @draft.seat_count} required/>
      <p class="muted">"If you take seats away, whoever has them will need new ones."</p>
      <FormButtons submit="Save" on.cancel={on.close()}/>
    </form>
  </TitledDialog>
}
