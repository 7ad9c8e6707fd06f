// A dinner, as it's saved.
import time
import ../share/plan { Plan }

// A form shows the message that follows each `where`.
pub type Title = Text
  where not it.is_blank() and it.char_count() <= 80, "Enter a name of up to 80 characters."

pub type Place = Text where it.char_count() <= 80, "Keep the place to 80 characters."

pub data Details { title: Title, date: time.Date, place: Place }

pub data Dinner { details: Details, plan: Plan = Plan {} }
