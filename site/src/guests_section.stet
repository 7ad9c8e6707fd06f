// The list of guests.
import fields
import extra/data_table { DataTable }
import ../../share/plan { Guest }
import ../../share/seating { GuestId }
import ../../src/dinners { Board }
import ./guest_forms { GuestButtons, NewGuestsForm }
import ./pin_forms { PinButton }

pub data Row { id: GuestId, guest: Guest }

pub Row is fields.Fields

pub view GuestsSection(board: Board) {
  <div class.with-aside={board.is_organizer}>
    if board.plan.guests.is_empty() {
      <p class="empty">"Nobody is on the list yet."</p>
    } else {
      <div class="stack"><GuestTable board={board}/></div>
    }
    if board.is_organizer { <NewGuestsForm id={board.id}/> }
  </div>
}

view GuestTable(board: Board) {
  live rows = board.plan.guests.map((id, guest) => Row { id, guest })
  live columns = columns_for(board)
  live table = data_table.table(
    @rows,
    row => "{Int(row.id)}",
    @columns,
    default_sort: "guest.name",
    is_paged: false,
  )

  <DataTable table={@table} label="Guests">
    view cell(row, field) {
      match field {
        "guest.name" => {
          <span class="guest-name">{row.guest.name}</span>
          <small class="muted">{row.guest.note}</small>
        }
        "actions" => {
          <PinButton board={board} guest={row.id}/>
          <GuestButtons id={board.id} guest_id={row.id} saved={row.guest}/>
        }
        else => "{@table.cell_text(row, field)}"
      }
    }
  </DataTable>
}

fn columns_for(board: Board) -> List<data_table.Column> {
  var columns: List<data_table.Column> = [
    data_table.column("guest.name", "Guest", cell_class: "wrap", also_shows: ["guest.note"]),
  ]
  if board.is_organizer {
    columns.push(data_table.actions_column("Changes", width: 128))
  }

  columns
}
