// A table from above, with a red thread between each pair who also meet in another course, and a
// dotted one between each who knew each other already.
import ../../share/seating { GuestId, TableId }
import ../../share/tally { pairs_at }
import ./room { room }
import ./seat_buttons { SeatButton }

// The drawing is 100 units wide. table_drawing.css has the same proportions.
const row_height = 60

data Spot { row: Int, is_right: Bool }

// Seats are numbered clockwise, down the right side and up the left.
fn spot_of(number: Int, rows: Int) -> Spot {
  if number <= rows {
    Spot { row: number, is_right: true }
  } else {
    Spot { row: 2 * rows + 1 - number, is_right: false }
  }
}

fn Spot.x(self) -> Int {
  if @is_right { 79 } else { 21 }
}

fn Spot.y(self) -> Int { @row * row_height - row_height / 2 }

pub view TableDrawing(here: room, table_id: TableId) {
  live name = here.plan.table_name(table_id)
  live seats = here.plan.seats_at(table_id)
  live rows = @seats.size.ceil_div(2)
  live height = @rows * row_height
  live pairs = pairs_at(here.course.seating, table_id)
  live repeated = @pairs.filter(pair => here.outlook.repeats.counts(pair.first, pair.second))
  live reunited = @pairs.filter(pair => here.know_each_other(pair.first, pair.second))

  fn spot_of_guest(guest: GuestId) -> Spot {
    spot_of(here.course.seating.seats[guest].number, @rows)
  }

  <section id="table-{Int(table_id)}" class="dinner-table" role="group" aria-label={@name}>
    <h3>{@name}</h3>
    <div class="setting">
      <svg viewBox="0 0 100 {@height}" style.grid-row="1 / span {@rows}" aria-hidden="true">
        <rect class="cloth" x="1" y="1" width="98" height={@height - 2} rx="36"/>
        for pair in @repeated key (pair.first, pair.second) {
          (from, to) = (spot_of_guest(pair.first), spot_of_guest(pair.second))
          <path
            class="thread"
            d="M {from.x()} {from.y()} Q 50 {(from.y() + to.y()) / 2} {to.x()} {to.y()}"
          />
        }
        for pair in @reunited key (pair.first, pair.second) {
          (from, to) = (spot_of_guest(pair.first), spot_of_guest(pair.second))

          // This curves another way, so that a pair's two threads don't hide each other.
          <path
            class="reunion-thread secret"
            d="M {from.x()} {from.y()} Q 38 {(from.y() + to.y()) / 2 + 12} {to.x()} {to.y()}"
          />
        }
        for seat in @seats key seat.number {
          spot = spot_of(seat.number, @rows)
          <circle class="plate" cx={spot.x()} cy={spot.y()} r="11"/>
          <text x={spot.x()} y={spot.y()}>"{seat.number}"</text>
        }
      </svg>
      for seat in @seats key seat.number {
        spot = spot_of(seat.number, @rows)
        <div
          id="place-{Int(table_id)}-{seat.number}"
          class="place"
          class.right={spot.is_right}
          style.grid-row="{spot.row}"
        >
          <SeatButton here={here} seat={seat}/>
        </div>
      }
    </div>
  </section>
}
