// Asks the organizer before a pin moves guests who already have seats.
import ../../share/pinning { Disturbance, Question }
import ./questions { QuestionDialog }

pub view PinQuestion(name: Str, question: Question, is_asked_again: Bool, on.agree, on.decline) {
  <QuestionDialog
    class="pin-question"
    title="Pin {name} to {question.seat_name}?"
    is_asked_again={is_asked_again}
    not_saved="the pin wasn't saved"
    decline="Choose another seat"
    on.submit={await on.agree()}
    on.decline={on.decline()}
  >
    view agree_button() { <button class="primary">"Agree and pin"</button> }
    if question.courses.is_empty() {
      <p>"It would disturb nobody."</p>
    } else {
      <p class="muted">"These guests would have to move, and unpinning won't put them back."</p>
    }
    for at, course in question.courses key at { <CourseMoves course={course}/> }
    <p class="repeats" class.danger={question.repeats_after > question.repeats_now}>
      "Repeats: {question.repeats_now.with_commas()} now, "
      "{question.repeats_after.with_commas()} afterwards"
    </p>
    if question.reunions_now > 0 or question.reunions_after > 0 {
      <p class="reunions">
        "Reunions: {question.reunions_now.with_commas()} now, "
        "{question.reunions_after.with_commas()} afterwards"
      </p>
    }
  </QuestionDialog>
}

view CourseMoves(course: Disturbance) {
  <div>
    <h3>
      {course.course_name}
      if course.host_name is some(host) { " " <small class="muted">"hosted by {host}"</small> }
    </h3>
    <ul>
      for named in course.moves key named.move.guest_id {
        if named.seat_name is some(seat_name) {
          <li><strong>{named.guest_name}</strong>" goes to {seat_name}"</li>
        } else {
          <li class="danger"><strong>{named.guest_name}</strong>" is left with no seat"</li>
        }
      }
    </ul>
  </div>
}
