// Who knows whom. Hosts can read it, and it's left off the paper.
import ../../src/dinners { Board }
import ./circle_list { CircleList, NewCircleForms }

pub view RelationsSection(board: Board) {
  <div class="stack relations screen-only">
    <Topic
      heading="Circles"
      about="Everyone in a circle knows each other, as a couple or a family does. Two of them at one table are a reunion."
      may_change={board.is_organizer}
    >
      view forms() { <NewCircleForms board={board}/> }
      if board.plan.circles.is_empty() {
        <p class="empty">"There are no circles."</p>
      } else {
        <CircleList board={board}/>
      }
    </Topic>
  </div>
}

view Topic(heading: Str, about: Str, may_change: Bool, forms: view(), children: view()) {
  <section class="stack topic" aria-label={heading}>
    <hgroup><h2>{heading}</h2><p>{about}</p></hgroup>
    <div class.with-aside={may_change}>
      <div class="stack">children()</div>
      if may_change { <div class="card stack forms">forms()</div> }
    </div>
  </section>
}
