// Dragging a guest to a seat, which does the same as choosing the one and then the other.
import browser { document }
import page
import extra/sortable/dragging { Point }
import ../../share/plan { Plan }
import ../../share/seating { Seat }
import ./room { room }

pub view DraggedGuest(here: room) {
  task scroll {
    var last_frame = await Window.next_frame()
    loop {
      now = await Window.next_frame()
      here.drag.scroll_near_edges(document.body, now - last_frame)
      last_frame = now
    }
  }

  guest = here.mover else return

  <div
    class="dragged"
    aria-hidden="true"
    style.left="{here.drag.pointer.x}px"
    style.top="{here.drag.pointer.y}px"
  >
    {here.plan.guest_name(guest)}
  </div>
}

// table_drawing.stet gives the tables and the places these ids.
pub fn seat_under(plan: Plan, pointer: Point) -> Seat? {
  table_id = try plan.tables.keys().first_where(id => shows_at("#table-{Int(id)}", pointer))
  plan.seats_at(table_id)
    .first_where(seat => shows_at("#place-{Int(table_id)}-{seat.number}", pointer))
}

// An element keeps its box while it's under a bar or a notice, or outside the window. So the
// browser is also asked what's on top.
fn shows_at(selector: Str, pointer: Point) -> Bool {
  box = page.rect(selector) else return false
  box.x <= pointer.x <= box.x + box.width
    and box.y <= pointer.y <= box.y + box.height
    and document.element_from_point(pointer.x, pointer.y)?.closest(selector) is not none
}
