// The dinners that are brought in, which only organizers see, and the pairs who met at them.
import fields
import icons
import locale
import time
import extra/data_table { DataTable }
import widgets/dialog
import widgets/toasts
import ../../share/plan { Plan }
import ../../share/seating { GuestId }
import ../../src/dinners
import ../../src/history { Source }
import ./layout { IconButton }

fn label_of(title: Str, date: time.Date) -> Text { "{title}, {locale.date(date)}" }

pub view BringInForm(id: Text) {
  live summaries = Server.dinners.list()
  live others = @summaries.map(all => all.filter(it => it.id != id).reversed())

  if @others is some(others) and others.is_empty() {
    <p class="muted">"The club has no other dinner to bring in."</p>
    return
  }

  <form
    on.submit={
      count = await Server.history.bring_in(id, form)
      toasts.show("{count.with_noun("guest", "guests")} matched.")
    }
  >
    <label>
      "Another dinner"
      <select name="source_id" required>
        <option value="">"Choose one"</option>
        for other in @others else [] {
          <option value={other.id}>{label_of(other.details.title, other.details.date)}</option>
        }
      </select>
    </label>
    <small class="muted">
      "Guests are matched by name. It's a copy, so bring it in again after adding guests here or "
      "changing its seating. Hosts see who has met, but not where."
    </small>
    <button>"Bring it in"</button>
  </form>
}

pub view SourceList(id: Text) {
  live listed = Server.history.list(id)
  live sources = @listed else []

  action drop(source: Source) {
    skip if running

    detail = "If it has been changed or deleted since, this copy can't be brought back."
    if await dialog.confirm(
      "Drop {source.title}?",
      detail: detail,
      accept: "Drop",
      is_destructive: true,
    ) {
      await Server.history.drop(id, source.id)
    }
  }

  if @sources.is_empty() { return }

  <ul class="list sources" tabindex="0" aria-label="Dinners that are brought in">
    for source in @sources {
      <li>
        <div>
          {label_of(source.title, source.date)}
          <small>"{source.matched_count.with_noun("guest", "guests")} matched"</small>
        </div>
        <IconButton icon={icons.trash_2} label="Drop {source.title}" on.click={drop(source)}/>
      </li>
    }
  </ul>
}

pub data Row { id: GuestId, name: Text, has_met: Text }

pub Row is fields.Fields

pub view WhoHasMet(plan: Plan) {
  live rows = plan.guests.keys().filter_map(guest => row_of(plan, guest))
  live columns = [
    data_table.column("name", "Guest", cell_class: "wrap"),
    data_table.column("has_met", "Has met", sortable: false, cell_class: "wrap"),
  ]

  live table = data_table.table(@rows, row => "{Int(row.id)}", @columns, default_sort: "name")

  <DataTable table={@table} label="Who has met before"/>
}

fn row_of(plan: Plan, guest: GuestId) -> Row? {
  others = plan.guests.keys().filter(other => plan.have_met_before(guest, other))
  if others.is_empty() { return none }
  Row {
    id: guest,
    name: plan.guest_name(guest),
    has_met: locale.list(others.map(it => plan.guest_name(it))),
  }
}
