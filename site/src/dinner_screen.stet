// One dinner, with a tab for each part of the work.
import calls
import icons { Icon }
import router
import widgets/dialog
import widgets/menus
import widgets/tabs
import ../../src/dinners { Board }
import ./courses_section { CoursesSection }
import ./dinner_details { DetailsDialog, when_and_where }
import ./first_steps { FirstSteps, needs_first_steps }
import ./guests_section { GuestsSection }
import ./layout { Shell }
import ./print_section { PrintSection }
import ./relations_section { RelationsSection }
import ./seating_section { SeatingSection }
import ./tables_section { TablesSection }

table Section | label: Str  | is_for_hosts: Bool {
  seating     | "Seating"   | true
  guests      | "Guests"    | true
  relations   | "Relations" | true
  tables      | "Tables"    | false
  courses     | "Courses"   | false
  print       | "Print"     | true
}

fn Section.is_on(self, board: Board) -> Bool {
  if board.is_organizer { return true }
  @is_for_hosts
    and (self != :relations or board.plan.some_know_each_other() or not board.plan.apart.is_empty())
}

view DinnerScreen(
  id: Text,
  edit show: Section = :seating,
  edit course: Int? = none,
) at "/dinners/{id}" in Shell {
  live board = await Server.dinners.board(id)
  live sections = Section.all.filter(it => it.is_on(@board))
  live section = if @sections.has(@show) { @show } else { Section.seating }

  <title>{@board.details.title}</title>
  <main class="flow">
    <header class="screen-only">
      <hgroup><h1>{@board.details.title}</h1><p>{when_and_where(@board.details)}</p></hgroup>
      if @board.is_locked {
        <span class="badge warning"><Icon name={icons.lock}/>"Locked"</span>
      }
      if @board.is_organizer {
        <button
          key={@board.is_locked}
          on.click={await Server.dinners.set_locked(id, not @board.is_locked)}
        >
          if @board.is_locked { "Unlock" } else { <Icon name={icons.lock}/>"Lock the plan" }
        </button>
        <DinnerMenu board={@board}/>
      }
    </header>
    <tabs.Tabs
      id="sections"
      class="sections screen-only"
      aria-label="Sections"
      items={@sections}
      selected={@section}
      on.select={@show = value}
    >
      view label(item) { {item.label} }
    </tabs.Tabs>
    <tabs.Panel id="sections">
      match @section {
        :seating if needs_first_steps(@board) => <FirstSteps board={@board}/>
        :seating => <SeatingSection board={@board} asked_for={edit @course}/>
        :guests => <GuestsSection board={@board}/>
        :relations => <RelationsSection board={@board}/>
        :tables => <TablesSection board={@board}/>
        :courses => <CoursesSection board={@board}/>
        :print => <PrintSection board={@board}/>
      }
    </tabs.Panel>
  </main>
}

view DinnerMenu(board: Board) {
  live decision = calls.deciding_on(board.details)
  var is_editing = false

  action delete() {
    skip if running

    question = "Delete {board.details.title}?"
    detail = "Its guests and all of the hosts' seating go with it. This can't be undone."
    if await dialog.confirm(question, detail: detail, accept: "Delete", is_destructive: true) {
      await Server.dinners.delete(board.id, @decision.seen)
      router.replace("/")
    }
  }

  <menus.Menu class="icon" aria-label="Manage the dinner">
    view label() { <Icon name={icons.ellipsis}/> }
    <menus.MenuItem on.click={@is_editing = true}>"Edit the details"</menus.MenuItem>
    <menus.MenuItem on.click={delete()}>"Delete the dinner"</menus.MenuItem>
  </menus.Menu>
  if @is_editing {
    <DetailsDialog board={board} on.close={@is_editing = false}/>
  }
}
