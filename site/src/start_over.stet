// Clears a course of all but its pinned guests. Undo is gone after a reload, so this asks first.
import icons { Icon }
import widgets/toasts
import ../../share/seating { Seating }
import ./questions { QuestionDialog }
import ./room { room }

// The course when the question was put. The pins decide who would lose their seats.
data Asked { seating: Seating, pins: Seating }

pub view StartOverButton(here: room) {
  live current = Asked { seating: here.course.seating, pins: here.plan.pins }

  // A handler that awaited dialog.confirm would only see the course as it was before it waited.
  var asked: Asked? = none

  // If there's a change that this screen hasn't had yet, the server refuses the save.
  fn agree() {
    if @asked == @current {
      here.arrange(here.plan.pins)
    } else {
      notice = "{here.course.name} has changed since you were asked, so nothing was cleared."
      toasts.show(notice, kind: :warning)
    }

    @asked = none
  }

  <button
    class="ghost"
    disabled={here.course.seating == here.plan.pins}
    on.click={@asked = @current}
  >
    <Icon name={icons.eraser}/>"Start over"
  </button>
  if @asked is some(asked) {
    count = asked.seating.seats.count((guest, _) => not asked.pins.seats.has(guest))
    <QuestionDialog
      title="Start {here.course.name} over?"
      is_short={true}
      on.submit={agree()}
      on.decline={@asked = none}
    >
      view agree_button() { <button class="danger">"Clear the seats"</button> }
      <p>
        "{count.with_noun("guest would lose their seat", "guests would lose their seats")}."
        if not asked.pins.seats.is_empty() { " Pinned guests keep theirs." }
      </p>
    </QuestionDialog>
  }
}
