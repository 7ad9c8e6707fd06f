// How the organizer adds, edits and removes guests.
import calls
import editing { Draft }
import icons
import widgets/dialog
import ../../share/plan { Guest }
import ../../share/seating { GuestId }
import ../../src/guests
import ./layout { Field, FormButtons, IconButton, TitledDialog }

pub view NewGuestsForm(id: Text) {
  <form
    class="card"
    on.submit={
      await Server.guests.add(id, form)
      form.reset()
    }
  >
    <label>"Names, one on each line" <textarea name="names" rows="5" required></textarea></label>
    <small class="muted">
      "You can paste a column from a spreadsheet. Add the hosts too, if they'll be eating."
    </small>
    <button class="primary">"Add guests"</button>
  </form>
}

pub view GuestButtons(id: Text, guest_id: GuestId, saved: Guest) {
  live decision = calls.deciding_on(saved)
  var is_editing = false

  action remove() {
    skip if running

    question = "Remove {saved.name}?"
    detail = "Their seat in each course will be empty."
    if await dialog.confirm(question, detail: detail, accept: "Remove", is_destructive: true) {
      await Server.guests.remove(id, guest_id, @decision.seen)
    }
  }

  <IconButton icon={icons.pencil} label="Edit {saved.name}" on.click={@is_editing = true}/>
  <IconButton icon={icons.trash_2} label="Remove {saved.name}" on.click={remove()}/>
  if @is_editing {
    <GuestDialog id={id} guest_id={guest_id} saved={saved} on.close={@is_editing = false}/>
  }
}

view GuestDialog(id: Text, guest_id: GuestId, saved: Guest, on.close) {
  var draft = Draft.of(saved)

  <TitledDialog title="Edit a guest" on.close={on.close()}>
    <form
      edits={edit @draft}
      key={Int(guest_id)}
      on.submit={
        await Server.guests.update(id, guest_id, form)
        on.close()
      }
    >
      <Field label="Name" value={edit @draft.name} required autofocus/>
      <Field label="Note for the hosts" value={edit @draft.note}/>
      <FormButtons submit="Save" on.cancel={on.close()}/>
    </form>
  </TitledDialog>
}
