// The list of guests, with how many different people each will meet.
import fields
import icons { Icon }
import extra/data_table
import ../../share/plan { Guest, Plan }
import ../../share/seating { GuestId }
import ../../share/tally { Tally }
import ../../src/dinners { Board }
import ./away_form { AwayButton }
import ./guest_evening { EveningDialog }
import ./guest_forms { GuestButtons, NewGuestsForm }
import ./pin_forms { PinButton }

pub data Row { id: GuestId, guest: Guest, route: Text, counts: Tally }

pub Row is fields.Fields

pub view GuestsSection(board: Board) {
  <div class.with-aside={board.is_organizer}>
    if board.plan.guests.is_empty() {
      <p class="empty">"Nobody is on the list yet."</p>
    } else {
      <div class="stack"><GuestTable board={board}/></div>
    }
    if board.is_organizer { <NewGuestsForm id={board.id}/> }
  </div>
}

view GuestTable(board: Board) {
  live plan = board.plan
  live rows = @plan.guests.map((id, guest) => Row {
    id,
    guest,
    route: route_of(@plan, id),
    counts: tally.of_guest(@plan, id),
  })

  live columns = columns_for(board)
  live table = data_table.table(@rows, row => "{Int(row.id)}", @columns, default_sort: "guest.name")
  var opened: GuestId? = none

  <data_table.Toolbar table={@table}/>
  <data_table.Table table={@table} label="Guests">
    view header(index, column) {
      is_secret = column.field == "counts.reunions"
      <data_table.Header table={@table} index={index} column={column} class.secret={is_secret}/>
    }
    view cell(row, field) {
      match field {
        "guest.name" => {
          <button class="link guest-name" on.click={@opened = row.id}>{row.guest.name}</button>
          <small class="muted">{row.guest.note}</small>
        }
        "route" if @plan.is_pinned(row.id) => <span class="badge primary">
          <Icon name={icons.pin}/>{row.route}
        </span>
        "counts.repeats" => <span class={if row.counts.repeats > 0 { "danger" } else { "muted" }}>
          "{row.counts.repeats}"
        </span>
        "counts.reunions" => <span
          class={if row.counts.reunions > 0 { "reunion" } else { "muted" }}
        >
          "{row.counts.reunions}"
        </span>
        "actions" => {
          <div class="changes">
            <PinButton board={board} guest={row.id}/>
            <AwayButton board={board} guest={row.id}/>
            <GuestButtons id={board.id} guest_id={row.id} saved={row.guest}/>
          </div>
        }
        else => "{@table.cell_text(row, field)}"
      }
    }
  </data_table.Table>
  <data_table.Footer table={@table}/>
  if @opened is some(guest) {
    <EveningDialog plan={@plan} guest={guest} on.close={@opened = none}/>
  }
}

fn route_of(plan: Plan, guest: GuestId) -> Text {
  if plan.pins.seat_of(guest) is some(seat) { return plan.seat_name(seat) }
  stops: List<Text?> = plan.courses.map(course => {
    if course.away.has(guest) { return some(Text("Away")) }
    course.seating.table_of(guest).map(it => plan.table_name(it))
  })

  if stops.all(stop => stop is none) { return "Not seated yet" }
  stops.map(stop => stop else "no seat").join(" → ")
}

fn columns_for(board: Board) -> List<data_table.Column> {
  var columns: List<data_table.Column> = [
    data_table.column("guest.name", "Guest", cell_class: "wrap", also_shows: ["guest.note"]),
    data_table.column("route", "Tables", cell_class: "wrap"),
    data_table.column("counts.meetings", "Meets"),
    data_table.column("counts.repeats", "Repeats"),
  ]

  if board.plan.some_know_each_other() {
    columns.push(data_table.column("counts.reunions", "Reunions", cell_class: "secret"))
  }

  if board.is_organizer {
    columns.push(data_table.actions_column("Changes", width: 164))
  }

  columns
}
