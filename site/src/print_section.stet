// What's printed for the night: a card for each guest, or a list for each table.
import browser { File }
import csv
import icons { Icon }
import locale
import ../../share/plan { Plan }
import ../../share/seating { GuestId, TableId }
import ../../src/dinners { Board }
import ./guest_picker { by_name }

pub view PrintSection(board: Board) {
  live plan = board.plan
  live unfinished =
    @plan.courses.filter(it => not @plan.waiting(it).is_empty()).map(it => Text(it.name))
  var is_by_table = false

  <div class="stack">
    <div class="row screen-only">
      <div class="segmented" role="group" aria-label="What to print">
        <button aria-pressed={not @is_by_table} on.click={@is_by_table = false}>
          "Guest cards"
        </button>
        <button aria-pressed={@is_by_table} on.click={@is_by_table = true}>"Table lists"</button>
      </div>
      <button
        class="ghost end"
        on.click={Files.download(File([spreadsheet(@plan)], "seating.csv"))}
      >
        <Icon name={icons.download}/>"Spreadsheet"
      </button>
      <button class="primary" on.click={Window.print()}>
        <Icon name={icons.printer}/>"Print these"
      </button>
    </div>
    if @plan.guests.is_empty() {
      <p class="empty">
        "Each guest will get a card here, which says where to go for every course."
      </p>
    } else if not @unfinished.is_empty() {
      <p class="alert warning screen-only">
        "Some guests have no seat yet for {locale.list(@unfinished)}."
      </p>
    } else if not board.is_locked {
      <p class="alert screen-only">
        "The plan isn't locked, so the hosts can still change it after you print."
      </p>
    }
    <div class="sheets" class.by-table={@is_by_table}>
      if @is_by_table {
        for table_id, _ in @plan.tables { <TableList plan={@plan} table_id={table_id}/> }
      } else {
        for guest in by_name(@plan, @plan.guests.keys()) {
          <GuestCard board={board} guest={guest}/>
        }
      }
    </div>
  </div>
}

view GuestCard(board: Board, guest: GuestId) {
  <article class="sheet">
    <p class="occasion">{board.details.title}</p>
    <h3>{board.plan.guest_name(guest)}</h3>
    <dl>
      for course in board.plan.courses {
        <div>
          <dt>{course.name}</dt>
          <dd>{board.plan.whereabouts(course, guest) else "No seat yet"}</dd>
        </div>
      }
    </dl>
  </article>
}

view TableList(plan: Plan, table_id: TableId) {
  <article class="sheet">
    <h3>{plan.table_name(table_id)}</h3>
    <div class="sittings">
      for course in plan.courses {
        <section>
          <h4>{course.name}</h4>
          <ol>
            for seat in plan.seats_at(table_id) key seat.number {
              <li>{course.seating.guest_in(seat).map(it => plan.guest_name(it)) else "—"}</li>
            }
          </ol>
        </section>
      }
    </div>
  </article>
}

fn spreadsheet(plan: Plan) -> Text {
  var sheet = csv.Writer.for_people(',')
  sheet.write_cell("Guest")
  for course in plan.courses { sheet.write_cell(course.name) }
  sheet.end_row()
  for guest in by_name(plan, plan.guests.keys()) {
    sheet.write_cell(plan.guest_name(guest))
    for course in plan.courses { sheet.write_cell(plan.whereabouts(course, guest) else "") }

    sheet.end_row()
  }

  "\u{feff}{sheet.take_text()}"  // Without this mark, Excel garbles accented names.
}
