// A dinner's name, date and place.
import editing { Draft }
import locale
import router
import ../../src/dinners { Board, Details }
import ./layout { Field, FormButtons, TitledDialog }

pub fn when_and_where(details: Details) -> Text {
  day = locale.date(details.date, :full)
  if details.place.is_blank() { day } else { "{day} · {details.place}" }
}

pub view NewDinnerDialog(on.close) {
  var draft = Draft<Details>.blank()

  <TitledDialog title="Plan a dinner" on.close={on.close()}>
    <form
      edits={edit @draft}
      key="new"
      on.submit={
        id = await Server.dinners.add(form)
        router.push("/dinners/{id}")
      }
    >
      <DetailsFields details={edit @draft}/>
      <FormButtons submit="Create the dinner" on.cancel={on.close()}/>
    </form>
  </TitledDialog>
}

pub view DetailsDialog(board: Board, on.close) {
  var draft = Draft.of(board.details)

  <TitledDialog title="Edit the details" on.close={on.close()}>
    <form
      edits={edit @draft}
      key={board.id}
      on.submit={
        await Server.dinners.update(board.id, form)
        on.close()
      }
    >
      <DetailsFields details={edit @draft}/>
      <FormButtons submit="Save" on.cancel={on.close()}/>
    </form>
  </TitledDialog>
}

view DetailsFields(edit details: Draft<Details>) {
  <Field label="Name" value={edit @details.title} placeholder="Spring Supper" required autofocus/>
  <Field label="Date" type="date" value={edit @details.date} required/>
  <Field label="Place (optional)" value={edit @details.place}/>
}
