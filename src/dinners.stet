// The club's dinners.
import calls
import time
import server/backend { Staff, Tx, User }
import server/private_rows { Private }
import ./access
import ./dinner { Dinner }
import ./state { State }

pub type Details = dinner.Details

pub data Summary { key id: Text, details: Details }

// Gives the dinners that the user may see, earliest first.
export query list(user: User, db: State) -> List<Summary> {
  var summaries = List<Summary>()
  for row in db.dinners.all() {
    saved = access.open(user, row.value()) else continue
    summaries.push(Summary { id: row.key(), details: saved.details })
  }

  summaries.sorted_by(summary => summary.details.date)
}

export mutation add(_: Staff, edit db: State, edit tx: Tx, details: Details) -> Text {
  check_not_past(details.date, tx.now)
  id = tx.new_id()
  db.dinners.insert(id, Private(id, Dinner { details }))
  id
}

// The server doesn't know the club's time zone, so a day has passed once it's over everywhere.
fn check_not_past(date: time.Date, now: Moment) {
  if date < time.date(now - 12h) {
    fail calls.invalid("That date has already passed.", field: "date")
  }
}
