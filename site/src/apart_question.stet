// Asks the organizer who gives way, when two guests who are to be kept apart share a table.
import ../../share/seating { GuestId }
import ../../src/apart { Candidate, Question }
import ./questions { QuestionDialog }

// `on.agree` is given the guest who gives way.
pub view ApartQuestion(question: Question, is_asked_again: Bool, on.agree: GuestId, on.decline) {
  var picked: Candidate? = none

  // There's nothing to choose if one of them is pinned, or if they share no table.
  live yielding: Candidate? = if question.first.is_pinned or question.courses.is_empty() {
    question.second
  } else if question.second.is_pinned {
    question.first
  } else {
    @picked
  }

  <QuestionDialog
    class="apart-question"
    title="Keep {question.first.name} and {question.second.name} apart?"
    is_asked_again={is_asked_again}
    on.submit={if @yielding is some(guest) { await on.agree(guest.id) }}
    on.decline={on.decline()}
  >
    view agree_button() {
      <button class="primary" disabled={@yielding is none}>"Agree and keep apart"</button>
    }
    if question.courses.is_empty() {
      <p>"They no longer share a table, so nobody would lose a seat."</p>
    } else {
      <fieldset>
        <legend>"Who gives way?"</legend>
        for guest in [question.first, question.second] {
          <label>
            <input
              type="radio"
              name="yielding"
              checked={@yielding?.id == guest.id}
              disabled={guest.is_pinned}
              on.change={@picked = guest}
            />
            if guest.is_pinned { "{guest.name} (pinned)" } else { {guest.name} }
          </label>
        }
      </fieldset>
      <div>
        <p class="loss">"{@yielding?.name else "Whoever gives way"} would lose their seat in:"</p>
        <ul>
          for course in question.courses {
            <li>
              <strong>{course.name}</strong>
              if course.host_name is some(host) { ", hosted by {host}" }
            </li>
          }
        </ul>
      </div>
    }
  </QuestionDialog>
}
