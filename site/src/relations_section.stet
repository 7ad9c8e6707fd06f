// Who knows whom, and who is kept apart. Hosts can read it, and it's left off the paper.
import ../../src/dinners { Board }
import ./apart_list { ApartList, KeepApartForm }
import ./circle_list { CircleList, NewCircleForms }
import ./met_before { BringInForm, SourceList, WhoHasMet }

pub view RelationsSection(board: Board) {
  <div class="stack relations secret">
    <Topic
      heading="Circles"
      about="Everyone in a circle knows each other, as a couple or a family does. Two of them at one table are a reunion."
      may_change={board.is_organizer}
    >
      view forms() { <NewCircleForms board={board}/> }
      if board.plan.circles.is_empty() {
        <p class="empty">"There are no circles."</p>
      } else {
        <CircleList board={board}/>
      }
    </Topic>
    <Topic
      heading="Kept apart"
      about="These guests never share a table, in any course."
      may_change={board.is_organizer}
    >
      view forms() { <KeepApartForm board={board}/> }
      if board.plan.apart.is_empty() {
        <p class="empty">"Nobody is kept apart."</p>
      } else {
        <ApartList board={board}/>
      }
    </Topic>
    <Topic
      heading="Met before"
      about="Guests who shared a table at another dinner know each other too."
      may_change={board.is_organizer}
    >
      view forms() { <BringInForm id={board.id}/> }
      if board.is_organizer { <SourceList id={board.id}/> }
      if board.plan.met_before.is_empty() {
        <p class="empty">"Nobody is known to have met before."</p>
      } else {
        <WhoHasMet plan={board.plan}/>
      }
    </Topic>
  </div>
}

view Topic(heading: Str, about: Str, may_change: Bool, forms: view(), children: view()) {
  <section class="stack topic" aria-label={heading}>
    <hgroup><h2>{heading}</h2><p>{about}</p></hgroup>
    <div class.with-aside={may_change}>
      <div class="stack">children()</div>
      if may_change { <div class="card stack forms">forms()</div> }
    </div>
  </section>
}
