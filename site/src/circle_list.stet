// The circles of guests who know each other, and how the organizer enters them.
import calls
import editing { Draft }
import icons
import locale
import widgets/dialog
import ../../share/plan { Circle, CircleId, Plan }
import ../../share/seating { GuestId }
import ../../src/circles
import ../../src/dinners { Board }
import ./guest_picker { GuestPicker }
import ./layout { FormButtons, IconButton, TitledDialog }

pub view CircleList(board: Board) {
  <ul class="list circles" tabindex="0" aria-label="Circles">
    // The newest is first, where it's seen as it's added.
    for circle_id in board.plan.circles.keys().reversed() {
      circle = board.plan.circles[circle_id]
      <li>
        <div>{names_in(board.plan, circle)}</div>
        if board.is_organizer {
          <CircleButtons board={board} circle_id={circle_id} saved={circle}/>
        }
      </li>
    }
  </ul>
}

fn names_in(plan: Plan, circle: Circle) -> Text {
  locale.list(circle.guests.map(guest => plan.guest_name(guest)))
}

pub view NewCircleForms(board: Board) {
  var chosen = List<GuestId>()

  <form
    on.submit={
      sent = copy @chosen
      Window.focus("new-circle")
      await Server.circles.add(board.id, Circle { guests: Set.of(sent) })
      @chosen.retain(guest => not sent.has(guest))
    }
  >
    <GuestPicker
      id="new-circle"
      label="Guests who know each other"
      plan={board.plan}
      chosen={@chosen}
      on.change={@chosen = value}
    />
    <button class="primary">"Add the circle"</button>
  </form>
  <details>
    <summary>"Paste many at once"</summary>
    <form
      on.submit={
        await Server.circles.add_pasted(board.id, form)
        form.reset()
      }
    >
      <label>
        "Circles, one on each line"
        <textarea name="lines" rows="5" placeholder="Ada, Ben" required></textarea>
      </label>
      <small class="muted">
        "Put a comma or “&” between names, or paste columns from a spreadsheet."
      </small>
      <button>"Add the circles"</button>
    </form>
  </details>
}

view CircleButtons(board: Board, circle_id: CircleId, saved: Circle) {
  live decision = calls.deciding_on(saved)
  live title = {
    first_two = saved.guests.keys()[..2].map(guest => board.plan.guest_name(guest))
    rest = saved.guests.size - 2
    locale.list(if rest > 0 { first_two + [rest.with_noun("other", "others")] } else { first_two })
  }

  var is_editing = false

  action remove() {
    skip if running

    if await dialog.confirm(
      "Remove the circle of {@title}?",
      accept: "Remove",
      is_destructive: true,
    ) {
      await Server.circles.remove(board.id, circle_id, @decision.seen)
    }
  }

  <IconButton
    icon={icons.pencil}
    label="Change the circle of {@title}"
    on.click={@is_editing = true}
  />
  <IconButton icon={icons.trash_2} label="Remove the circle of {@title}" on.click={remove()}/>
  if @is_editing {
    <CircleDialog board={board} circle_id={circle_id} saved={saved} on.close={@is_editing = false}/>
  }
}

view CircleDialog(board: Board, circle_id: CircleId, saved: Circle, on.close) {
  var draft = Draft.of(saved)

  <TitledDialog title="Change a circle" on.close={on.close()}>
    <form
      edits={edit @draft}
      key={Int(circle_id)}
      on.submit={
        await Server.circles.update(board.id, circle_id, form)
        on.close()
      }
    >
      <GuestPicker
        id="changed-circle"
        label="Guests in the circle"
        plan={board.plan}
        chosen={@draft.value()?.guests.keys() else []}
        on.change={@draft.set(Circle { guests: Set.of(value) })}
      />
      <FormButtons submit="Save" on.cancel={on.close()}/>
    </form>
  </TitledDialog>
}
